// Finds the move that raises a plan's score the most.
import ./day { Day, Move }
import ./outlook
import ./share { Share, whole }
import ./split { Channel, People }

// `score` is what the plan would earn after the move.
pub data Advice { move: Move, score: Share }

// One person may be too few to end an overload or to catch up with the inbox, and then gains
// nothing. So groups are tried next, in sizes that grow quickly to keep the search short.
const group_sizes: List<People> = [2, 3, 4, 6, 9, 14, 21, 32, 48]

// The best move of one person, or if none helps, that of the smallest group that does.
pub fn best(day: Day) -> Advice? {
  // Following advice never leaves a plan worse off.
  claim if result is some(advice) { is_helpful(day, advice) }

  claim if best_of_size(day, 1) is some(single) { result == single }

  if best_of_size(day, 1) is some(single) { return single }
  for people in group_sizes {
    if best_of_size(day, people) is some(group) { return group }
  }

  none
}

// Of two moves that help equally, the earlier one wins.
fn best_of_size(day: Day, people: People) -> Advice? {
  spec score_to_beat = result?.score else outlook.of(day).score()
  claim every move: Move {
    if day.desk.opens <= move.hour < day.desk.closes and move.people == people {
      (score_after(day, move) else 0) <= score_to_beat
    }
  }

  claim if result is some(advice) { is_helpful(day, advice) }

  var found: Advice? = none, top_score = outlook.of(day).score()
  moves = all_moves(day, people)
  for at, move in moves {
    invariant top_score == (found?.score else outlook.of(day).score())
    invariant if found is some(advice) { is_helpful(day, advice) }
    invariant every tried in moves[..at] { (score_after(day, tried) else 0) <= top_score }

    if top_score == whole { break }
    score = score_after(day, move) else continue
    if score > top_score { (found, top_score) = (Advice { move, score }, score) }
  }

  found
}

// Some of these take more people from a channel than it has.
fn all_moves(day: Day, people: People) -> List<Move> {
  claim every move: Move {
    if is_one_of(move, people, day.desk.opens, day.desk.closes) { result.has(move) }
  }

  var moves = List<Move>()
  for hour in day.desk.opens..day.desk.closes {
    invariant every move: Move {
      if is_one_of(move, people, day.desk.opens, hour) { moves.has(move) }
    }

    moves.extend([
      Move { hour, from: :email, to: :phones, people },
      Move { hour, from: :email, to: :chat, people },
      Move { hour, from: :chat, to: :phones, people },
      Move { hour, from: :chat, to: :email, people },
      Move { hour, from: :phones, to: :chat, people },
      Move { hour, from: :phones, to: :email, people },
    ])
  }

  moves
}

spec fn is_one_of(move: Move, people: People, from_hour: Int, to_hour: Int) -> Bool {
  from_hour <= move.hour < to_hour and move.from != move.to and move.people == people
}

spec fn is_helpful(day: Day, advice: Advice) -> Bool {
  score_after(day, advice.move) == advice.score and advice.score > outlook.of(day).score()
}

// Returns none if the move can't be made.
pub fn score_after(day: Day, move: Move) -> Share? { outlook.of(try day.after(move)).score() }
