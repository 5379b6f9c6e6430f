// Small desks for the tests, with figures that can be worked out by hand.
import ./day { Day }
import ./desk { Desk, Forecast, Line, Mailbox, Target, hours_a_day }
import ./split { Split }

// Opens at 09:00, with an hour for each row. Its crew is whatever the row's split adds up to.
pub fn day_of(rows: [(Split, (Int, Int, Int))]) -> Day {
  var forecast = List.filled(hours_a_day, Forecast { on_duty: 0, calls: 0, chats: 0, emails: 0 })
  var plan = List.filled(hours_a_day, staff(0, 0, 0))
  for i, (split, (calls, chats, emails)) in rows {
    forecast[9 + i] = Forecast { on_duty: split.total(), calls, chats, emails }
    plan[9 + i] = split
  }

  desk = Desk {
    opens: 9,
    closes: 9 + rows.size,
    forecast,
    phones: Line { handling: 360, within: 36, target: Target { percent: 80, weight: 3 } },
    chat: Line {
      handling: 600,
      at_once: 2,
      slowdown: 50,
      within: 60,
      target: Target { percent: 80, weight: 2 },
    },
    email: Mailbox {
      handling: 600,
      at_opening: 0,
      within: 2,
      target: Target { percent: 100, weight: 1 },
    },
  }

  Day(desk, plan)
}

pub fn staff(phones: Int, chat: Int, email: Int) -> Split { Split { phones, chat, email } }
