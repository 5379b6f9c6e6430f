// The terms that the claims about advice use, and their lemmas. None of this is ever run, and it
// calls none of the search, so that one slip can't change both.
part of advice

// A move from one channel to another, in an hour when the desk is open.
spec fn is_open_move(day: Day, move: Move) -> Bool {
  day.desk.opens <= move.hour < day.desk.closes and move.from != move.to
}

// The channel that it's from may have nobody.
spec fn is_single(day: Day, move: Move) -> Bool { is_open_move(day, move) and move.people == 1 }

spec fn is_group(day: Day, move: Move) -> Bool {
  is_open_move(day, move) and 2 <= move.people <= day.plan[move.hour].on(move.from)
}

// It changes no open hour.
spec fn is_idle(day: Day, move: Move) -> Bool { move.people == 0 or not is_open_move(day, move) }

// Advice considers a move only if it can be made, and leaves the giving channel with at least its
// cover.
spec fn is_allowed(day: Day, move: Move) -> Bool {
  day.after(move) is some(moved)
    and moved.plan[move.hour].on(move.from) >= cover.of(day.desk, move.hour).on(move.from)
}

// The people are there for it, but cover or a lock is in the way.
spec fn is_ruled_out(day: Day, move: Move) -> Bool {
  is_open_move(day, move)
    and 1 <= move.people <= day.plan[move.hour].on(move.from)
    and not is_allowed(day, move)
}

spec fn allowed_score(day: Day, move: Move) -> Share? {
  if is_allowed(day, move) { score_after(day, move) } else { none }
}

spec fn is_helpful(day: Day, advice: Advice) -> Bool {
  allowed_score(day, advice.move) == advice.score and advice.score > outlook.of(day).score()
}

proof fn idle_moves_gain_nothing(day: Day, move: Move) {
  require is_idle(day, move)
  claim (score_after(day, move) else 0) <= outlook.of(day).score()

  if day.after(move) is some(moved) { outlook.closed_hours_make_no_difference(day, moved) }
}

// With no minimum, switch or lock, advice considers every move, and there's no cover to restore.
pub proof fn no_settings_rule_nothing_out(day: Day, move: Move) {
  require day.desk.phones.minimum == 0
    and day.desk.chat.minimum == 0
    and day.desk.email.minimum == 0
  require not day.desk.phones.avoids_overloads and not day.desk.chat.avoids_overloads
  require every hour in 0..hours_a_day { not day.desk.locks[hour] }
  claim is_allowed(day, move)
    == (move.from != move.to and move.people <= day.plan[move.hour].on(move.from))
  claim not day.can_restore_cover() and cover.short_by(day.desk, move.hour) == 0
}
