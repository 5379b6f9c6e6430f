import ./samples { day_of, staff }

// One person with 5 calls of 6 minutes is busy half the time, and 1 - 0.5 exp(-0.05) of the calls,
// or 52.44%, are answered in 36 seconds. With 4 chats it's 1 - (2/7) exp(-1/15), or 73.27%.
fn hard_morning() -> Outlook {
  of(day_of([(staff(1, 1, 1), (5, 4, 15)), (staff(1, 1, 0), (15, 0, 5))]))
}

test "each channel's service counts its hours by their customers" {
  expect hard_morning().served(:phones) == Served { customers: 20, on_time: 131_096 }
  expect hard_morning().served(:chat) == Served { customers: 4, on_time: 732_712 }
  expect hard_morning().served(:email) == Served { customers: 20, on_time: 300_000 }
  expect hard_morning().left_at_close() == 14
  expect hard_morning().overloaded_hours() == 1
}

// That's (3 × 13.11/80 + 2 × 73.27/80 + 1 × 30/100) / 6.
test "the score weighs how much of each target is reached" {
  expect hard_morning().score() / 100 == 4372
}

test "a lavish hour doesn't make up for an abandoned one" {
  expect of(day_of([(staff(9, 0, 0), (5, 0, 0)), (staff(0, 9, 0), (5, 0, 0))])).score() == whole / 2
}

test "a day with no customers meets every target" {
  expect of(day_of([(staff(0, 0, 0), (0, 0, 0))])).score() == whole
}

test "each hour's email is answered by that hour's people on email, and by nobody else" {
  expected = of(day_of([
    (staff(4, 5, 1), (0, 0, 40)),
    (staff(2, 3, 0), (0, 0, 0)),
    (staff(1, 1, 3), (0, 0, 0)),
    (staff(0, 0, 9), (0, 0, 1)),
  ]))
  expect expected.hours.map(hour => hour.email.answered) == [6, 0, 18, 17]
}

test "9 emails in time out of 10 is 90%, however they're divided among the hours" {
  expected = of(day_of([(staff(0, 0, 1), (0, 0, 3)), (staff(0, 0, 1), (0, 0, 7))]))
  expect expected.served(:email).on_time == 900_000
  expect expected.score() == 900_000
}
