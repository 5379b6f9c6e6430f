import ./desk { Hours, Target }

// One person answers 6 an hour.
const mailbox = Mailbox {
  handling: 600,
  at_opening: 4,
  within: 2,
  target: Target { percent: 90, weight: 1 },
}

fn shifts_of(rows: [(Int, Int)]) -> List<Shift> {
  rows.map(((arrivals, people)) => Shift { arrivals, people })
}

test "unanswered email piles up into later hours" {
  tallies = work_through(mailbox, shifts_of([(10, 1), (5, 0), (3, 2), (9, 1)]))
  expect tallies.map(tally => tally.answered) == [6, 0, 12, 6]
  expect tallies.map(tally => tally.carried_out) == [8, 13, 4, 7]
  expect [0, 1, 2, 3].map(i => answered_in_time(mailbox, tallies, i)) == [6, 4, 3, 2]
}

test "a long reply is finished in a later hour, but idle time isn't saved up" {
  slow = Mailbox { ..mailbox, handling: 5400, at_opening: 0 }
  busy = work_through(slow, shifts_of([(5, 1), (0, 1), (0, 1)]))
  expect busy.map(tally => tally.answered) == [0, 1, 1]
  idle = work_through(slow, shifts_of([(0, 1), (0, 1), (5, 1)]))
  expect idle.map(tally => tally.answered) == [0, 0, 0]
}

type Few = Int where 0 <= it <= 20

test "the counts match following each email through the inbox" (
  rows: List<(Few, Few)>,
  within: Hours,
) {
  shifts = rows.map(((arrivals, people)) => Shift { arrivals, people: people / 5 })
  tallies = work_through(Mailbox { ..mailbox, within }, shifts)

  // Each email is the hour in which it came.
  var waiting = List.filled(4, 0), in_time = List.filled(shifts.size, 0)
  for hour, shift in shifts {
    waiting.grow_by(shift.arrivals, hour)
    for _ in 0..min(waiting.size, shift.people * 6) {
      came = waiting.remove(0)
      if hour - came < within { in_time[came] += 1 }
    }

    expect tallies[hour].carried_out == waiting.size
  }

  for hour, count in in_time {
    expect answered_in_time(Mailbox { ..mailbox, within }, tallies, hour) == count
  }
}

type Handling = Int where 100 <= it <= 7200

test "the counts still match when replies run on from one hour into another" (
  rows: List<(Few, Few)>,
  handling: Handling,
  at_opening: Few,
  within: Few,
) {
  box = Mailbox { ..mailbox, handling, at_opening, within: 1 + within % 4 }
  shifts = rows.map(((arrivals, people)) => Shift { arrivals, people: people % 4 })
  tallies = work_through(box, shifts)

  // Each email is the hour in which it came, and the seconds of work that it still needs.
  var waiting = List.filled(at_opening, (0, Int(handling))), in_time = List.filled(shifts.size, 0)
  for hour, shift in shifts {
    waiting.grow_by(shift.arrivals, (hour, Int(handling)))
    var seconds = shift.people * 3600, answered = 0
    while seconds > 0 and not waiting.is_empty() {
      (came, needed) = waiting.remove(0)
      if needed > seconds {
        waiting.insert(0, (came, needed - seconds))
        break
      }

      seconds -= needed
      answered += 1
      if hour - came < box.within { in_time[came] += 1 }
    }

    expect tallies[hour].answered == answered and tallies[hour].carried_out == waiting.size
  }

  for hour, count in in_time { expect answered_in_time(box, tallies, hour) == count }
}
