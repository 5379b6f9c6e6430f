// Email waits in one inbox, and is answered oldest first.
import ./desk { Arrivals, Mailbox, Seconds, seconds_an_hour }
import ./split { People }

pub data Shift { arrivals: Arrivals, people: People }

// What became of the inbox in one hour. Every email is answered or carried forward.
pub data Tally { carried_in: Size, arrived: Size, answered: Size, carried_out: Size }
  where carried_in + arrived == answered + carried_out

// The seconds that a run of hours puts into finished replies, and the seconds that its people have.
pub spec fn seconds_used(mailbox: Mailbox, tallies: [Tally]) -> Int {
  tallies.sum(tally => tally.answered) * mailbox.handling
}

pub spec fn seconds_staffed(shifts: [Shift]) -> Int {
  shifts.sum(shift => shift.people) * seconds_an_hour
}

// From opening, or from any hour that starts with an empty inbox, the replies up to any later time
// fit in the time that was staffed. So no hour borrows from a later one, and idle time isn't saved.
pub spec fn never_runs_ahead(mailbox: Mailbox, shifts: [Shift], tallies: [Tally]) -> Bool {
  every to in 0..=tallies.size {
    every from in 0..to {
      if from == 0 or tallies[from].carried_in == 0 {
        seconds_used(mailbox, tallies[from..to]) <= seconds_staffed(shifts[from..to])
      }
    }
  }
}

// Over any run of hours that all carry email forward, there wasn't time for one more reply.
pub spec fn never_falls_behind(mailbox: Mailbox, shifts: [Shift], tallies: [Tally]) -> Bool {
  every to in 0..=tallies.size {
    every from in 0..to {
      if every i in from..to { tallies[i].carried_out > 0 } {
        seconds_used(mailbox, tallies[from..to]) + mailbox.handling
          > seconds_staffed(shifts[from..to])
      }
    }
  }
}

pub fn work_through(mailbox: Mailbox, shifts: [Shift]) -> List<Tally> {
  claim result.size == shifts.size
  claim every i, tally in result { tally.arrived == shifts[i].arrivals }
  claim every i, tally in result {
    tally.carried_in == if i == 0 { mailbox.at_opening } else { result[i - 1].carried_out }
  }

  // Over the whole day, no email is lost or made up.
  claim if result.last() is some(last) {
    mailbox.at_opening + shifts.sum(shift => shift.arrivals)
      == result.sum(tally => tally.answered) + last.carried_out
  }

  // In no part of the day does anybody answer more than they have time for, or sit idle while email
  // is carried forward. That settles how many each hour answers.
  claim never_runs_ahead(mailbox, shifts, result) and never_falls_behind(mailbox, shifts, result)

  // All that an hour gains from earlier ones is part of one reply, which somebody has to finish.
  claim every i, tally in result {
    (tally.answered - 1) * mailbox.handling < shifts[i].people * seconds_an_hour
  }

  var tallies = List<Tally>(), waiting: Size = mailbox.at_opening

  // A reply that's half written when the hour ends is finished in a later one.
  var seconds_started: Size = 0
  for at, shift in shifts {
    invariant seconds_started < mailbox.handling and (waiting > 0 or seconds_started == 0)
    invariant tallies.size == at
    invariant every from in 0..at {
      if from == 0 or tallies[from].carried_in == 0 {
        seconds_used(mailbox, tallies[from..at]) + seconds_started
          <= seconds_staffed(shifts[from..at])
      }
    }

    invariant every from in 0..at {
      if every i in from..at { tallies[i].carried_out > 0 } {
        seconds_used(mailbox, tallies[from..at]) + seconds_started
          >= seconds_staffed(shifts[from..at])
      }
    }

    invariant never_runs_ahead(mailbox, shifts, tallies)
    invariant never_falls_behind(mailbox, shifts, tallies)

    seconds = seconds_started + shift.people * seconds_an_hour
    (answered, seconds_left) = answer(waiting + shift.arrivals, seconds, mailbox.handling)
    carried_out = waiting + shift.arrivals - answered
    tallies.push(Tally { carried_in: waiting, arrived: shift.arrivals, answered, carried_out })
    seconds_started = seconds_left
    waiting = carried_out
  }

  tallies
}

// Returns how many are answered in that time, and the seconds that go into the next one, if any.
fn answer(waiting: Size, seconds: Size, handling: Seconds) -> (Size, Size) {
  claim result.0 <= waiting and result.0 * handling + result.1 <= seconds
  claim result.0 == waiting or (result.0 + 1) * handling > seconds
  claim result.1 == if result.0 == waiting { 0 } else { seconds - result.0 * handling }

  if waiting <= seconds / handling {
    (waiting, 0)
  } else {
    (seconds / handling, seconds % handling)
  }
}

// Each hour starts with what the one before it left.
pub spec fn is_unbroken(mailbox: Mailbox, tallies: [Tally]) -> Bool {
  every i, tally in tallies {
    tally.carried_in == if i == 0 { mailbox.at_opening } else { tallies[i - 1].carried_out }
  }
}

// How many emails have come before an hour. Those from overnight count with the opening hour's.
pub spec fn came_before(mailbox: Mailbox, tallies: [Tally], index: Int) -> Int {
  if index == 0 {
    0
  } else {
    mailbox.at_opening + tallies[..index].sum(tally => tally.arrived)
  }
}

// Number the emails as they come, which is the order in which they're answered. This counts those
// of one hour whose numbers have been reached by their deadline, or by closing if that's sooner.
pub spec fn reached_in_time(mailbox: Mailbox, tallies: [Tally], index: Int) -> Int {
  reached = tallies[..min(index + mailbox.within, tallies.size)].sum(tally => tally.answered)
  min(reached, came_before(mailbox, tallies, index + 1))
    - min(reached, came_before(mailbox, tallies, index))
}

// The emails whose clock starts in this hour. Those from overnight start when the desk opens.
pub fn starting_in(tallies: [Tally], index: Size) -> Size {
  tallies[index].arrived + if index == 0 { tallies[0].carried_in } else { 0 }
}

// How many of those are answered within the target's hours, counting their own as the first. Any
// that are left at closing are missed, or a plan could score well by leaving them for tomorrow.
pub fn answered_in_time(mailbox: Mailbox, tallies: [Tally], index: Size) -> Size {
  proved require index < tallies.size and is_unbroken(mailbox, tallies)
  claim result <= starting_in(tallies, index)
  claim result == reached_in_time(mailbox, tallies, index)

  proof all_are_accounted_for(mailbox, tallies, index)

  ahead = if index == 0 { 0 } else { tallies[index].carried_in }
  in_time = tallies[index..min(index + mailbox.within, tallies.size)].sum(tally => tally.answered)
  (in_time - ahead).clamp(0, starting_in(tallies, index))
}

// What an hour starts with is all that has come, less all that has been answered.
proof fn all_are_accounted_for(mailbox: Mailbox, tallies: [Tally], index: Size) {
  require index < tallies.size and is_unbroken(mailbox, tallies)
  claim mailbox.at_opening + tallies[..index].sum(tally => tally.arrived)
    == tallies[..index].sum(tally => tally.answered) + tallies[index].carried_in

  if index > 0 { all_are_accounted_for(mailbox, tallies, index - 1) }
}
