import ../example
import ../roster
import ./day { Day }
import ./desk { Forecast }
import ./outlook
import ./split { People }
import ./samples { staff }

test "a switch asks for one person more than the work would fill, and nobody for no customers" {
  (calls, chats, expected) =
    each((95, 44, staff(8, 3, 0)), (96, 45, staff(9, 4, 0)), (0, 0, staff(0, 0, 0)))
  var desk = example.first_day().desk
  desk.forecast[11].calls = calls
  desk.forecast[11].chats = chats
  expect of(desk, 11) == expected and short_by(desk, 11) == 0
}

test "a small crew goes to the minimums, and then to the switches" {
  (on_duty, expected, short) = each(
    (12, staff(8, 3, 1), 0),
    (11, staff(8, 2, 1), 1),
    (8, staff(5, 2, 1), 4),
    (3, staff(2, 1, 0), 9),
    (0, staff(0, 0, 0), 12),
  )
  var desk = example.first_day().desk
  (desk.phones.minimum, desk.chat.minimum, desk.email.minimum) = (2, 2, 1)
  desk.forecast[11].on_duty = on_duty
  expect of(desk, 11) == expected and short_by(desk, 11) == short
}

// The calls are work for 19,998 people, and so are the chats.
test "an hour can be short of far more people than a crew can have" {
  var desk = example.first_day().desk
  desk.forecast[11] = Forecast { on_duty: 100, calls: 9999, chats: 9999, emails: 0 }
  (desk.phones.handling, desk.chat.handling, desk.chat.slowdown) = (7200, 7200, 100)
  desk.email.minimum = 100
  expect of(desk, 11) == staff(0, 0, 100) and short_by(desk, 11) == 39_998
}

type Crew = Int where 0 <= it <= 30
type Minimum = Int where 0 <= it <= 8
type Customers = Int where 0 <= it <= 120

// Lists the places that the settings ask for, one at a time and most pressing first.
fn places(desk: Desk, hour: Hour) -> List<Channel> {
  var wanted = List.filled(desk.phones.minimum, Channel.phones)
  wanted.extend(List.filled(desk.chat.minimum, Channel.chat))
  wanted.extend(List.filled(desk.email.minimum, Channel.email))
  for (channel, line, arrivals) in [
    (Channel.phones, desk.phones, desk.forecast[hour].calls),
    (Channel.chat, desk.chat, desk.forecast[hour].chats),
  ] {
    while line.avoids_overloads
        and queue.predict(line, arrivals, People(wanted.count(it => it == channel)))
          == :overloaded {
      wanted.push(channel)
    }
  }

  wanted
}

test "cover is the first of the places that are asked for, and the hour is short of the rest" (
  on_duty: Crew,
  customers: (Customers, Customers),
  minimums: (Minimum, Minimum, Minimum),
  switches: (Bool, Bool),
) {
  var desk = example.first_day().desk
  desk.forecast[11] = Forecast { on_duty, calls: customers.0, chats: customers.1, emails: 30 }
  (desk.phones.minimum, desk.chat.minimum, desk.email.minimum) = minimums
  (desk.phones.avoids_overloads, desk.chat.avoids_overloads) = switches
  wanted = places(desk, 11)
  filled = wanted[..min(on_duty, wanted.size)]
  for channel in Channel.all {
    expect of(desk, 11).on(channel) == filled.count(it => it == channel)
  }

  expect short_by(desk, 11) == wanted.size - filled.size
}

test "cover settings and locks change no split, no score and nothing in the CSV" (
  minimums: (People, People, People),
  switches: (Bool, Bool),
  locked: List<Hour>,
) {
  before = example.first_day()
  var desk = before.desk
  (desk.phones.minimum, desk.chat.minimum, desk.email.minimum) = minimums
  (desk.phones.avoids_overloads, desk.chat.avoids_overloads) = switches
  for hour in locked { desk.locks[hour] = true }

  (was, now) = (outlook.of(before), outlook.of(Day(desk, before.plan)))
  expect now.hours == was.hours and now.score() == was.score()
  expect roster.as_csv(now) == roster.as_csv(was)
}
