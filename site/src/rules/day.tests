import json
import ./samples { day_of, staff }

fn two_hours() -> Day {
  day_of([(staff(2, 1, 1), (10, 4, 9)), (staff(3, 2, 0), (20, 4, 9))])
}

test "a move changes its own hour and no other" {
  day = two_hours().after(Move { hour: 10, from: :chat, to: :email }) else panic("refused")
  expect day.plan[9..11] == [staff(2, 1, 1), staff(3, 1, 1)]
  expect two_hours().after(Move { hour: 10, from: :email, to: :chat }) is none
}

test "a plan follows a change of crew" {
  var desk = two_hours().desk
  desk.forecast[9].on_duty = 6
  desk.forecast[10].on_duty = 4
  expect Day(desk, two_hours().plan).plan[9..11] == [staff(2, 1, 3), staff(3, 1, 0)]
}

test "a saved day whose assignments don't add up isn't read" {
  text = json.encode(two_hours())
  expect json.try_decode<Day>(text) == two_hours()
  expect json.try_decode<Day>(text.replace(`"on_duty":5`, `"on_duty":6`)) is none
}

test "a saved day isn't read if a person on the phones takes more than one call at a time" {
  for at_once in 1..=6 {
    text = json.encode(two_hours()).replace(`"at_once":1`, "\"at_once\":{at_once}")
    expect (json.try_decode<Day>(text) is none) == (at_once > 1)
  }
}

test "a closed hour isn't counted as below cover, and isn't restored" {
  var desk = two_hours().desk
  (desk.closes, desk.email.minimum) = (10, 2)
  var day = Day(desk, two_hours().plan)
  expect day.hours_below_cover() == 1
  day.restore_cover()
  expect day.plan[9..11] == [staff(2, 0, 2), staff(3, 2, 0)] and not day.can_restore_cover()
}

test "a locked hour changes only with its crew" {
  var desk = two_hours().desk
  (desk.locks[10], desk.email.minimum) = (true, 2)
  var day = Day(desk, two_hours().plan)
  expect day.after(Move { hour: 10, from: :chat, to: :email }) is none
  day.set_level(10, :lower, 0)
  day.restore_cover()
  expect day.plan[9..11] == [staff(2, 0, 2), staff(3, 2, 0)]
  expect day.hours_below_cover() == 1 and not day.can_restore_cover()
  desk.forecast[10].on_duty = 4
  expect Day(desk, day.plan).plan[10] == staff(3, 1, 0)
}

test "a saved day isn't read unless it has a lock for each hour of the clock" {
  text = json.encode(two_hours())
  expect json.try_decode<Day>(text.replace(`"locks":[false,`, `"locks":[true,`))?.desk.locks[0]
    == true
  expect json.try_decode<Day>(text.replace(`"locks":[false,`, `"locks":[`)) is none
}

fn day_with(splits: [Split]) -> Day { day_of(splits.map(split => (split, (0, 0, 0)))) }

test "a copy reaches its last hour and no other, and counts only the hours that it changed" {
  (wanted, other) = (staff(3, 2, 1), staff(1, 1, 4))
  var day = day_with([other, wanted, other, wanted, other, other])
  expect day.copy_split(10, 13) == 2
  expect day == day_with([other, wanted, wanted, wanted, wanted, other])
  expect day.copy_split(10, 13) == 0
}

test "a copy fits each crew from the first hour's split, and not from the hour before" {
  var day = day_with([staff(3, 2, 1)] + [5, 4, 2, 0, 100].map(crew => staff(0, 0, crew)))
  expect day.copy_split(9, 14) == 4
  expect day.plan[10..15]
    == [staff(3, 2, 0), staff(3, 1, 0), staff(2, 0, 0), staff(0, 0, 0), staff(3, 2, 95)]
}

test "a copy can start from a locked hour, and passes over one" {
  (wanted, other) = (staff(3, 2, 1), staff(1, 1, 4))
  unlocked = day_with([wanted, other, other])
  var desk = unlocked.desk
  (desk.locks[9], desk.locks[10]) = (true, true)
  var day = Day(desk, unlocked.plan)
  expect day.copy_split(9, 10) == 0 and day.copy_split(9, 11) == 1
  expect day.plan[9..12] == [wanted, other, wanted]
}
