// The desk that a first visit opens on. Its crew is only just large enough, so every move matters.
import ./rules/day { Day }
import ./rules/desk { Desk, Forecast, Line, Mailbox, Target, hours_a_day }
import ./rules/split { Split }
import ./rules/workbook { Workbook }

const opens = 8

const on_duty = [10, 14, 16, 17, 14, 14, 16, 17, 15, 13, 10, 8]
const calls = [38, 64, 88, 94, 78, 74, 84, 80, 66, 54, 40, 26]
const chats = [14, 24, 34, 40, 44, 48, 42, 36, 34, 38, 30, 20]
const emails = [22, 34, 36, 30, 24, 22, 26, 28, 22, 16, 12, 8]

pub fn first_workbook() -> Workbook {
  steady = day_with(on_phones: List.filled(on_duty.size, 7), on_chat: List.filled(on_duty.size, 3))
  phones_first = day_with(on_phones: [6, 8, 11, 11, 10, 9, 10, 10, 9, 7, 6, 4], on_chat: [
    2, 3, 3, 4, 4, 4, 4, 4, 3, 4, 3, 2,
  ])
  var book = Workbook(steady)
  book.save("Fixed teams")
  book.day = phones_first
  book.save("Email can wait")
  book.day = first_day()
  book
}

pub fn first_day() -> Day {
  day_with(on_phones: [5, 8, 8, 10, 8, 6, 9, 10, 8, 7, 6, 4], on_chat: [
    2, 3, 3, 4, 4, 5, 4, 3, 3, 3, 3, 2,
  ])
}

// Everyone else is on email.
fn day_with(on_phones: [Int], on_chat: [Int]) -> Day {
  var plan = List.filled(hours_a_day, Split { phones: 0, chat: 0, email: 0 })
  for i, phones in on_phones {
    plan[opens + i] = Split { phones, chat: on_chat[i], email: 0 }
  }

  Day(example_desk(), plan)
}

fn example_desk() -> Desk {
  var forecast = List.filled(hours_a_day, Forecast { on_duty: 0, calls: 0, chats: 0, emails: 0 })
  for i, crew in on_duty {
    forecast[opens + i] = Forecast {
      on_duty: crew,
      calls: calls[i],
      chats: chats[i],
      emails: emails[i],
    }
  }

  Desk {
    opens,
    closes: opens + on_duty.size,
    forecast,
    phones: Line {
      handling: 300,
      within: 20,
      target: Target { percent: 80, weight: 5 },
      avoids_overloads: true,
    },
    chat: Line {
      handling: 480,
      at_once: 3,
      slowdown: 25,
      within: 45,
      target: Target { percent: 80, weight: 3 },
      avoids_overloads: true,
    },
    email: Mailbox {
      handling: 360,
      at_opening: 30,
      within: 4,
      target: Target { percent: 90, weight: 2 },
    },
  }
}
