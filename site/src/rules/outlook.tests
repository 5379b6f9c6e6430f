import ./desk { Forecast, Line, Mailbox, Target }
import ./samples { day_of, staff }

// One person with 5 calls of 6 minutes is busy half the time, and 1 - 0.5 exp(-0.05) of the calls,
// or 52.44%, are answered in 36 seconds. With 4 chats it's 1 - (2/7) exp(-1/15), or 73.27%.
fn hard_morning() -> Outlook {
  of(day_of([(staff(1, 1, 1), (5, 4, 15)), (staff(1, 1, 0), (15, 0, 5))]))
}

test "each channel's service counts its hours by their customers" {
  served = Channel.all.map(channel => hard_morning().served(channel))
  expect served.map(it => (it.customers, it.on_time()))
    == [(20, 131_096), (4, 732_712), (20, 300_000)]
  expect hard_morning().left_at_close() == 14
  expect hard_morning().overloaded_hours() == 1
}

// That's (3 × 13.11/80 + 2 × 73.27/80 + 1 × 30/100) / 6.
test "the score weighs how much of each target is reached" {
  expect hard_morning().score() / 100 == 4372
}

test "a lavish hour doesn't make up for an abandoned one" {
  expect of(day_of([(staff(9, 0, 0), (5, 0, 0)), (staff(0, 9, 0), (5, 0, 0))])).score() == whole / 2
}

test "a day with no customers meets every target" {
  expect of(day_of([(staff(0, 0, 0), (0, 0, 0))])).score() == whole
}

test "each hour's email is answered by that hour's people on email, and by nobody else" {
  expected = of(day_of([
    (staff(4, 5, 1), (0, 0, 40)),
    (staff(2, 3, 0), (0, 0, 0)),
    (staff(1, 1, 3), (0, 0, 0)),
    (staff(0, 0, 9), (0, 0, 1)),
  ]))
  expect expected.hours.map(hour => hour.email.answered) == [6, 0, 18, 17]
}

test "9 emails in time out of 10 is 90%, however they're divided among the hours" {
  expected = of(day_of([(staff(0, 0, 1), (0, 0, 3)), (staff(0, 0, 1), (0, 0, 7))]))
  expect expected.served(:email).on_time() == 900_000
  expect expected.score() == 900_000
}

// All the calls and chats are in time, as are 3,600 of the 9,999 emails that wait at opening.
test "the largest day that's allowed is scored exactly" {
  target = Target { percent: 100, weight: 10 }
  line = Line { handling: 1, within: 7200, target }
  desk = Desk {
    opens: 0,
    closes: 24,
    forecast: List.filled(24, Forecast { on_duty: 100, calls: 9999, chats: 9999, emails: 9999 }),
    phones: line,
    chat: line,
    email: Mailbox { handling: 2, at_opening: 9999, within: 1, target },
  }

  score = of(Day(desk, List.filled(24, staff(49, 49, 2)))).score()
  expect score == (2 * whole + whole * 3600 / (25 * 9999)) / 3
}

type Few = Int where 0 <= it <= 3
type Several = Int where 0 <= it <= 20

test "the day's shares and score are the exact fractions, rounded down once" (
  rows: List<((Few, Few, Few), (Several, Several, Several))>,
  targets: (Target, Target, Target),
) {
  if rows.is_empty() { return }
  day = day_of(
    rows[..min(rows.size, 15)].map(
      ((people, arrivals)) => (
        staff(people.0, people.1, people.2),
        (Int(arrivals.0), Int(arrivals.1), Int(arrivals.2)),
      )
    )
  )
  var desk = day.desk
  (desk.phones.target, desk.chat.target, desk.email.target) = targets
  expected = of(Day(desk, day.plan))
  tallies = expected.hours.map(hour => hour.email)

  // The weighted sum of the channels' scores so far is `above / below`.
  var above: i128 = 0, below: i128 = 1, weight = 0
  for channel in Channel.all {
    target = desk.target(channel)
    var customers = 0, in_time = 0, earned = 0
    for i, hour in expected.hours {
      (came, millionths) = match channel {
        :phones => (Int(hour.calls), hour.phones.on_time() * hour.calls)
        :chat => (Int(hour.chats), hour.chat.on_time() * hour.chats)
        :email => (Int(hour.email.arrived), inbox.answered_in_time(desk.email, tallies, i) * whole)
      }

      customers += came
      in_time += millionths
      earned += min(millionths * 100, came * target.percent * whole)
    }

    if customers == 0 { continue }
    expect expected.served(channel).on_time() == in_time / customers
    above = above * customers * target.percent + below * earned * target.weight
    below *= customers * target.percent
    weight += target.weight
  }

  if weight > 0 { expect i128(expected.score()) == above / (below * weight) }
}
