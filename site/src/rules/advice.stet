// Finds the move that raises a plan's score the most, of those that keep its cover and locks.
import ./cover
import ./day { Day, Move }
import ./desk { hours_a_day }
import ./outlook { LiveHour }
import ./scoring
import ./share { Share, whole }
import ./split { Channel }

part proofs/advice

// `score` is what the plan would earn after the move.
pub data Advice { move: Move, score: Share }

// The best move of one person, or if none helps, the best move of a group of any size.
pub fn best(day: Day) -> Advice? {
  spec score_now = outlook.of(day).score()

  // Following advice never leaves a plan worse off, and no allowed move of one person would do
  // better.
  claim if result is some(advice) { is_helpful(day, advice) }
  claim every move: Move {
    if is_single(day, move) {
      (allowed_score(day, move) else 0) <= (result?.score else score_now)
    }
  }

  // The advice is for an hour when the desk is open, and is for a group only if one person won't
  // do.
  claim if result is some(advice) { day.desk.opens <= advice.move.hour < day.desk.closes }
  claim if result is some(advice) and advice.move.people != 1 {
    every move: Move {
      if is_single(day, move) { (allowed_score(day, move) else 0) <= score_now }
    }
  }

  // If there's no advice, no allowed move of any size helps. If it's for a group, none would do
  // better.
  claim if result is none or result?.move.people != 1 {
    every move: Move {
      (allowed_score(day, move) else 0) <= (result?.score else score_now)
    }
  }

  // Following advice takes no channel below its cover, or further below it.
  claim if result is some(advice) and day.after(advice.move) is some(moved) {
    every hour in day.desk.opens..day.desk.closes {
      every channel: Channel {
        moved.plan[hour].on(channel)
          >= min(day.plan[hour].on(channel), cover.of(moved.desk, hour).on(channel))
      }
    }
  }

  // So once Keep improving has restored cover, it stays restored.
  claim if result is some(advice) and day.after(advice.move) is some(moved) {
    day.can_restore_cover() or not moved.can_restore_cover()
  }

  claim if result is some(advice) { not day.desk.locks[advice.move.hour] }

  // A move of nobody, or in a closed hour, needn't be tried.
  prove every move: Move {
    if is_idle(day, move) { (score_after(day, move) else 0) <= score_now }
  } by {
    idle_moves_gain_nothing(day, move)
  }

  if best_of(day, single_moves(day)) is some(single) { return single }
  best_of(day, group_moves(day))
}

// Of two moves that help equally, the one that's listed first wins.
fn best_of(day: Day, moves: [Move]) -> Advice? {
  spec score_to_beat = result?.score else outlook.of(day).score()
  claim every move in moves { (allowed_score(day, move) else 0) <= score_to_beat }
  claim if result is some(advice) { is_helpful(day, advice) and moves.has(advice.move) }

  before = outlook.live_hours(day)
  var found: Advice? = none, top_score = outlook.of(day).score()
  for at, move in moves {
    // The top score is that of the move found so far, and no move that's been tried beats it.
    invariant top_score == (found?.score else outlook.of(day).score())
    invariant every tried in moves[..at] { (allowed_score(day, tried) else 0) <= top_score }

    if top_score == whole { break }
    if not keeps_cover(day, move) { continue }
    score = quick_score_after(day, before, move) else continue
    if score > top_score { (found, top_score) = (Advice { move, score }, score) }
  }

  found
}

fn keeps_cover(day: Day, move: Move) -> Bool {
  day.plan[move.hour].on(move.from) - move.people >= cover.of(day.desk, move.hour).on(move.from)
}

// Whether the people are there for some move that advice may not consider.
pub fn is_restricted(day: Day) -> Bool {
  claim result == any move: Move { is_ruled_out(day, move) }

  // If any move from a channel is ruled out, so is the move of all its people.
  singles = single_moves(day)
  for at, single in singles {
    invariant every move: Move {
      if singles[..at].has(Move { ..move, people: 1 }) { not is_ruled_out(day, move) }
    }

    everyone = Move { ..single, people: day.plan[single.hour].on(single.from) }
    if everyone.people > 0 and (day.desk.locks[single.hour] or not keeps_cover(day, everyone)) {
      return true
    }
  }

  false
}

// Some of these take a person from a channel that has nobody.
fn single_moves(day: Day) -> List<Move> {
  claim every move: Move { is_single(day, move) == result.has(move) }

  var moves = List<Move>()
  for hour in day.desk.opens..day.desk.closes {
    moves.extend([
      Move { hour, from: :email, to: :phones },
      Move { hour, from: :email, to: :chat },
      Move { hour, from: :chat, to: :phones },
      Move { hour, from: :chat, to: :email },
      Move { hour, from: :phones, to: :chat },
      Move { hour, from: :phones, to: :email },
    ])
  }

  moves
}

// One person may be too few to end an overload or to catch up with the inbox, and then gains
// nothing. The groups go in the order of the single moves, and then from the smallest up.
fn group_moves(day: Day) -> List<Move> {
  claim every move: Move { is_group(day, move) == result.has(move) }

  singles = single_moves(day)
  var moves = List<Move>()
  for at, single in singles {
    invariant every move: Move {
      moves.has(move) == (is_group(day, move) and singles[..at].has(Move { ..move, people: 1 }))
    }

    for people in 2..=day.plan[single.hour].on(single.from) {
      invariant every move: Move {
        moves.has(move)
          == (is_group(day, move)
            and (singles[..at].has(Move { ..move, people: 1 })
              or (Move { ..move, people: 1 } == single and move.people < people)))
      }

      moves.push(Move { ..single, people })
    }
  }

  moves
}

// Returns none if the move can't be made.
pub fn score_after(day: Day, move: Move) -> Share? {
  claim (result is none)
    == (day.desk.locks[move.hour]
      or move.from == move.to
      or day.plan[move.hour].on(move.from) < move.people)
  claim if day.after(move) is some(moved) { (result else -1) == scoring.score(outlook.of(moved)) }

  outlook.of(try day.after(move)).score()
}

// There may be thousands of groups to try, so they share the hours that they don't change.
fn quick_score_after(day: Day, before: [LiveHour], move: Move) -> Share? {
  proved require identical(before, outlook.live_hours(day))
  claim result == score_after(day, move)

  outlook.after(day, before, move)?.score()
}
