import ./samples { day_of, staff }

fn phones_after(stroke: Stroke) -> List<Int> {
  day = day_of(List.filled(5, (staff(2, 3, 4), (0, 0, 0))))
  stroke.applied_to(day).plan[9..14].map(split => Int(split.phones))
}

test "a sweep fills in the hours that it jumps over, in either direction" {
  var rightward = Stroke(:lower, 9, 2), leftward = Stroke(:lower, 13, 2)
  rightward.reach(12, 7)
  leftward.reach(10, -1)
  expect phones_after(rightward) == [2, 4, 5, 7, 2]
  expect phones_after(leftward) == [2, 0, 0, 1, 2]
}

test "a boundary that was pushed comes back" {
  day = day_of([(staff(2, 3, 4), (0, 0, 0))])
  var stroke = Stroke(:lower, 9, 2)
  stroke.reach(9, 8)
  expect stroke.applied_to(day).plan[9] == staff(8, 0, 1)
  stroke.reach(9, 2)
  expect stroke.applied_to(day) == day
}
