// Finds the move that raises a plan's score the most.
import ./day { Day, Move }
import ./outlook
import ./queue
import ./scoring
import ./share { Share, whole }
import ./split { max_crew }

// `score` is what the plan would earn after the move.
pub data Advice { move: Move, score: Share }

// The best move of one person, or if none helps, the best that's found for a group.
pub fn best(day: Day) -> Advice? {
  spec score_now = outlook.of(day).score()

  // Following advice never leaves a plan worse off, and no move of one person would do better.
  claim if result is some(advice) { is_helpful(day, advice) }
  claim every move: Move {
    if is_single(move, day.desk.opens, day.desk.closes) {
      (score_after(day, move) else 0) <= (result?.score else score_now)
    }
  }

  // The advice is for an hour when the desk is open, and is for a group only if one person won't
  // do.
  claim if result is some(advice) { day.desk.opens <= advice.move.hour < day.desk.closes }
  claim if result is some(advice) and advice.move.people != 1 {
    every move: Move {
      if is_single(move, day.desk.opens, day.desk.closes) {
        (score_after(day, move) else 0) <= score_now
      }
    }
  }

  // If there's no advice, no move of any size helps. If it's for a group, none would do better.
  claim if result is none or result?.move.people != 1 {
    every move: Move {
      (score_after(day, move) else 0) <= (result?.score else score_now)
    }
  }

  singles = single_moves(day)
  if best_of(day, singles) is some(single) { return single }
  best_of(day, singles.flat_map(move => group_moves(day, move)))
}

// Of two moves that help equally, the one that's listed first wins.
fn best_of(day: Day, moves: [Move]) -> Advice? {
  spec score_to_beat = result?.score else outlook.of(day).score()
  claim every move in moves { (score_after(day, move) else 0) <= score_to_beat }
  claim if result is some(advice) { is_helpful(day, advice) and moves.has(advice.move) }

  var found: Advice? = none, top_score = outlook.of(day).score()
  for at, move in moves {
    // The top score is that of the move found so far, and no move that's been tried beats it.
    invariant top_score == (found?.score else outlook.of(day).score())
    invariant every tried in moves[..at] { (score_after(day, tried) else 0) <= top_score }

    if top_score == whole { break }
    score = score_after(day, move) else continue
    if score > top_score { (found, top_score) = (Advice { move, score }, score) }
  }

  found
}

// Some of these take a person from a channel that has nobody.
fn single_moves(day: Day) -> List<Move> {
  claim every move: Move {
    is_single(move, day.desk.opens, day.desk.closes) == result.has(move)
  }

  var moves = List<Move>()
  for hour in day.desk.opens..day.desk.closes {
    moves.extend([
      Move { hour, from: :email, to: :phones },
      Move { hour, from: :email, to: :chat },
      Move { hour, from: :chat, to: :phones },
      Move { hour, from: :chat, to: :email },
      Move { hour, from: :phones, to: :chat },
      Move { hour, from: :phones, to: :email },
    ])
  }

  moves
}

// One person may be too few to end an overload or to catch up with the inbox, and then gains
// nothing. Trying every size of group would be slow, so this picks a few that go the same way.
fn group_moves(day: Day, single: Move) -> List<Move> {
  claim every move in result { move.hour == single.hour }

  (forecast, split) = (day.desk.forecast[single.hour], day.plan[single.hour])
  available = split.on(single.from)
  needed = match single.to {
    :phones => queue.fewest_for_target(day.desk.phones, forecast.calls)
    :chat => queue.fewest_for_target(day.desk.chat, forecast.chats)
    :email => none
  }

  shortfall = min((needed else max_crew) - split.on(single.to), available)
  sizes = [2, 3, 5, 8, shortfall].filter(size => 2 <= size <= available).sorted()
  sizes.map(people => Move { ..single, people })
}

spec fn is_single(move: Move, from_hour: Int, to_hour: Int) -> Bool {
  from_hour <= move.hour < to_hour and move.from != move.to and move.people == 1
}

spec fn is_helpful(day: Day, advice: Advice) -> Bool {
  score_after(day, advice.move) == advice.score and advice.score > outlook.of(day).score()
}

// Returns none if the move can't be made.
pub fn score_after(day: Day, move: Move) -> Share? {
  claim (result is none)
    == (move.from == move.to or day.plan[move.hour].on(move.from) < move.people)
  claim if day.after(move) is some(moved) { (result else -1) == scoring.score(outlook.of(moved)) }

  outlook.of(try day.after(move)).score()
}
