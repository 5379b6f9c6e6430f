import ./samples { day_of, staff }

type Level = Int where 0 <= it <= 6

test "each plan is listed with the score that the board has once it's opened" (
  saved: List<(Level, Level)>,
  on_duty: Level,
) {
  var book = Workbook(day_of([(staff(2, 2, 2), (12, 5, 9)), (staff(2, 2, 2), (25, 9, 14))]))
  for (lower, upper) in saved {
    book.day.set_level(9, :lower, lower)
    book.day.set_level(10, :upper, upper)
    book.save("{lower} and {upper}")
  }

  var desk = book.day.desk
  desk.forecast[10].on_duty = on_duty
  book.day = Day(desk, book.day.plan)
  expect entries(book).any(it => it.is_on_board)
  for listed in entries(book) {
    var opened = copy book
    if listed.is_saved { opened.open(listed.name) }
    expect listed.score == outlook.of(opened.day).score()
    expect listed.is_on_board == (opened.day == book.day)
    expect listed.is_fitted == (listed.is_saved and on_duty != 6)
  }
}

test "a plan that differs only while the desk is closed is on the board, with the same figures" {
  var book = Workbook(day_of([(staff(2, 2, 2), (12, 5, 9)), (staff(2, 2, 2), (25, 9, 14))]))
  book.save("Long day")
  book.day.set_level(10, :lower, 6)
  var desk = book.day.desk
  desk.closes = 10
  book.day = Day(desk, book.day.plan)
  expect entries(book).map(it => (it.is_on_board, it.score))
    == [(true, outlook.of(book.day).score())]
}

test "two plans that are each late with 3 emails of 24 tie, so neither is best" {
  day = day_of([(staff(0, 0, 2), (0, 0, 9)), (staff(0, 0, 3), (0, 0, 15))])
  var desk = day.desk
  desk.email.within = 1
  var book = Workbook(Day(desk, day.plan))
  book.day.set_level(9, :upper, 1)
  book.save("Late in the first hour")
  book.day.set_level(9, :upper, 0)
  book.day.set_level(10, :upper, 1)
  book.save("Late in the second")
  all = entries(book)
  expect all.map(it => (it.score, it.is_best_of(all))) == [(875_000, false), (875_000, false)]
}

test "a plan is listed as it would open round a locked hour, and is on the board only if that matches too" (
  saved: (Level, Level),
  on_board: (Level, Level),
  on_duty: Level,
) {
  var book = Workbook(day_of([(staff(2, 2, 2), (12, 5, 9)), (staff(2, 2, 2), (25, 9, 14))]))
  book.day.set_level(9, :lower, saved.0)
  book.day.set_level(10, :lower, saved.1)
  book.save("Monday")
  plan = copy book.day.plan
  book.day.set_level(9, :lower, on_board.0)
  book.day.set_level(10, :lower, on_board.1)
  var desk = book.day.desk
  (desk.locks[10], desk.forecast[10].on_duty, desk.phones.minimum) = (true, on_duty, 2)
  book.day = Day(desk, book.day.plan)
  (listed, promised) = (entries(book)[0], copy book.day.plan[10])

  book.open("Monday")
  expect book.day.plan[9..11] == [plan[9], promised] and book.saved[0].plan == plan
  expect listed.splits == [plan[9], promised] and not listed.is_fitted
  expect listed.score == outlook.of(book.day).score()
  expect listed.hours_below_cover
    == [saved.0 < 2, promised.phones < min(2, on_duty)].count(it => it)
  expect entries(book).all(it => it.is_saved) == (promised == plan[10].fitted(on_duty))
}

test "opening a plan keeps a locked hour that's closed" {
  var book = Workbook(day_of([(staff(2, 2, 2), (12, 5, 9)), (staff(2, 2, 2), (25, 9, 14))]))
  book.save("Long day")
  book.day.set_level(10, :lower, 6)
  var desk = book.day.desk
  (desk.closes, desk.locks[10]) = (10, true)
  book.day = Day(desk, book.day.plan)
  book.open("Long day")
  expect book.day.plan[10] == staff(6, 0, 0)
}
