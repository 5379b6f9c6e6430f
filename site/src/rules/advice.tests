import ./desk { Desk, Forecast, Line, Mailbox, hours_a_day }
import ./split { Channel, People }
import ./samples { day_of, staff }

test "a spare person goes where the score gains most" {
  day = day_of([(staff(2, 1, 0), (10, 1, 0)), (staff(2, 1, 1), (18, 6, 0))])
  expect best(day)?.move == Move { hour: 10, from: :email, to: :phones }

  var desk = day.desk
  desk.chat.target.weight = 10
  expect best(Day(desk, day.plan))?.move == Move { hour: 10, from: :email, to: :chat }
}

test "email left in one hour is made up for in the next" {
  day = day_of([(staff(0, 0, 0), (0, 0, 6)), (staff(1, 0, 0), (0, 0, 0))])
  expect best(day) == Advice { move: Move { hour: 10, from: :phones, to: :email }, score: whole }
}

test "a group is moved when one person can't end an overload" {
  day = day_of([(staff(1, 0, 5), (35, 0, 0))])
  expect best(day)?.move == Move { hour: 9, from: :email, to: :phones, people: 5 }
}

// These 600 calls are work for 60 people. By Erlang C's closed formula, 66 answer 81.0% in time
// and 65 answer 74.5%.
test "a group is as large as the target needs, and no larger" {
  day = day_of([(staff(0, 0, 100), (600, 0, 0))])
  expect best(day)?.move == Move { hour: 9, from: :email, to: :phones, people: 66 }
}

test "one person is advised whenever one helps, even if a group would help more" {
  day = day_of([(staff(1, 0, 9), (9, 0, 0))])
  expect best(day)?.move == Move { hour: 9, from: :email, to: :phones }
}

test "there's no advice when every target is met, or nobody can be spared" {
  expect best(day_of([(staff(3, 2, 1), (5, 4, 6))])) is none
  expect best(day_of([(staff(1, 0, 0), (35, 0, 0))])) is none
}

test "a group is no larger than its channel can spare above its cover" {
  day = day_of([(staff(0, 0, 100), (600, 0, 0))])
  var desk = day.desk
  desk.email.minimum = 37
  expect best(Day(desk, day.plan))?.move == Move { hour: 9, from: :email, to: :phones, people: 63 }
  desk.email.minimum = 40
  expect best(Day(desk, day.plan)) is none
  expect is_restricted(Day(desk, day.plan)) and not is_restricted(day)
}

test "a lock restricts the advice only in an open hour with someone to move" {
  day = day_of([(staff(1, 0, 5), (35, 0, 0)), (staff(0, 0, 0), (0, 0, 0))])
  var desk = day.desk
  desk.forecast[8].on_duty = 3
  (desk.locks[8], desk.locks[10]) = (true, true)
  expect best(Day(desk, day.plan)) == best(day) and not is_restricted(Day(desk, day.plan))
  desk.locks[9] = true
  expect best(Day(desk, day.plan)) is none and is_restricted(Day(desk, day.plan))
}

// Ties go to the earliest hour, then to the first of these, and then to the smallest group.
const directions: List<(Channel, Channel)> = [
  (:email, :phones),
  (:email, :chat),
  (:chat, :phones),
  (:chat, :email),
  (:phones, :chat),
  (:phones, :email),
]

// Scores each allowed move of `fewest` to `most` people from scratch, and takes the first of the
// best.
fn plain_best(day: Day, fewest: Int, most: Int) -> Advice? {
  var helpful = List<Advice>()
  for hour in day.desk.open_hours() {
    if day.desk.locks[hour] { continue }
    for (from, to) in directions {
      for people in fewest..=most {
        move = Move { hour, from, to, people }
        moved = day.after(move) else continue
        if moved.plan[hour].on(from) < cover.of(day.desk, hour).on(from) { continue }
        score = outlook.of(moved).score()
        if score > outlook.of(day).score() { helpful.push(Advice { move, score }) }
      }
    }
  }

  helpful.sorted_by(advice => -advice.score).first()
}

type Team = Int where 0 <= it <= 7
type Tens = Int where 0 <= it <= 8
type Few = Int where 0 <= it <= 3
type DrawnHour = ((Team, Team, Team), (Tens, Tens, Tens))

test "each piece of advice is the first of the best moves, of one person or else of any number" (
  first: DrawnHour,
  second: DrawnHour,
) {
  follow_advice(drawn_day(first, second))
}

test "with cover and locks, each piece of advice is the first of the best moves that keep them" (
  first: DrawnHour,
  second: DrawnHour,
  minimums: (Few, Few, Few),
  switches: (Bool, Bool),
  locks: (Bool, Bool),
) {
  day = drawn_day(first, second)
  var desk = day.desk
  (desk.phones.minimum, desk.chat.minimum, desk.email.minimum) = minimums
  (desk.phones.avoids_overloads, desk.chat.avoids_overloads) = switches
  (desk.locks[9], desk.locks[10]) = locks
  follow_advice(Day(desk, day.plan))
}

// The first hour comes again at the end, so that some moves tie.
fn drawn_day(first: DrawnHour, second: DrawnHour) -> Day {
  day_of(
    [first, second, first].map(
      ((people, tens)) => (
        staff(people.0, people.1, people.2),
        (tens.0 * 10, tens.1 * 10, tens.2 * 10),
      )
    )
  )
}

// One person usually helps a drawn day, so the advice is followed until groups have had their turn.
fn follow_advice(start: Day) {
  var day = start
  loop {
    advice = best(day)
    expect advice
      == if plain_best(day, 1, 1) is some(single) { single } else { plain_best(day, 2, 21) }
    move = advice?.move else return
    day = day.after(move) else panic("the advised move can't be made")
  }
}

// The proofs are about calls that return, so this looks for a day on which one doesn't.
test "any day that the page accepts can be scored and advised on" (
  hours: List<(Forecast, People, People)>,
  phones: Line,
  chat: Line,
  email: Mailbox,
) {
  var forecast = List.filled(hours_a_day, Forecast { on_duty: 0, calls: 0, chats: 0, emails: 0 })
  closes = hours.size.clamp(1, hours_a_day)
  for i in 0..min(hours.size, closes) { forecast[i] = hours[i].0 }

  desk = Desk { opens: 0, closes, forecast, phones: Line { ..phones, at_once: 1 }, chat, email }
  var day = Day(desk, List.filled(hours_a_day, staff(0, 0, 0)))
  for i in 0..min(hours.size, closes) {
    day.set_level(i, :upper, hours[i].1)
    day.set_level(i, :lower, hours[i].2)
  }

  advice = best(day) else return
  moved = day.after(advice.move) else panic("the advised move can't be made")
  expect outlook.of(moved).score() == advice.score and advice.score > outlook.of(day).score()
}
