import ./samples { day_of, staff }

fn phones_after(stroke: Stroke) -> List<Int> {
  day = day_of(List.filled(5, (staff(2, 3, 4), (0, 0, 0))))
  stroke.applied_to(day).plan[9..14].map(split => Int(split.phones))
}

test "a sweep fills in the hours that it jumps over, in either direction" {
  var rightward = Stroke(:lower, 9, 2), leftward = Stroke(:lower, 13, 2)
  rightward.reach(12, 7)
  leftward.reach(10, -1)
  expect phones_after(rightward) == [2, 4, 5, 7, 2]
  expect phones_after(leftward) == [2, 0, 0, 1, 2]
}

test "a sweep passes over a locked hour, and sets the others as it would have" {
  day = day_of(List.filled(5, (staff(2, 3, 4), (0, 0, 0))))
  var desk = day.desk, stroke = Stroke(:lower, 9, 2)
  desk.locks[10] = true
  stroke.reach(12, 7)
  expect stroke.applied_to(Day(desk, day.plan)).plan[9..14].map(split => Int(split.phones))
    == [2, 2, 5, 7, 2]
}

test "a boundary that was pushed comes back" {
  day = day_of([(staff(2, 3, 4), (0, 0, 0))])
  var stroke = Stroke(:lower, 9, 2)
  stroke.reach(9, 8)
  expect stroke.applied_to(day).plan[9] == staff(8, 0, 1)
  stroke.reach(9, 2)
  expect stroke.applied_to(day) == day
}

type Level = Int where -2 <= it <= 11

test "a whole sweep, however it doubles back, changes only the hours that it crossed" (
  boundary: Boundary,
  start: Hour,
  path: List<(Hour, Level)>,
) {
  var desk = day_of([(staff(0, 0, 0), (0, 0, 0))]).desk
  for edit forecast in desk.forecast { forecast.on_duty = 9 }

  before = Day(desk, List.filled(hours_a_day, staff(2, 3, 4)))
  var stroke = Stroke(boundary, start, before.plan[start].level(boundary))
  var first = start, last = start
  for (hour, level) in path {
    stroke.reach(hour, level)
    (first, last) = (min(first, hour), max(last, hour))
    after = stroke.applied_to(before)
    expect after.plan[hour].level(boundary) == level.clamp(0, 9)
    expect after.plan[..first] == before.plan[..first]
    expect after.plan[last + 1..] == before.plan[last + 1..]
  }
}
