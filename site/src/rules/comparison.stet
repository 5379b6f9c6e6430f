// The saved plans beside the one on the board, all tried against the present forecast.
import fields
import ./day { Day, Plan }
import ./outlook
import ./share { Share }
import ./split { Channel, Split }
import ./workbook { Workbook }

// A channel's share is none if it has no customers.
pub data Entry is fields.Fields {
  name: Text,
  is_saved: Bool,
  is_on_board: Bool,
  is_fitted: Bool,
  splits: List<Split>,
  score: Share,
  phones: Share?,
  chat: Share?,
  email: Share?,
  overloaded_hours: Size,
  left_at_close: Size,
}

// The plan on the board gets an entry of its own unless it has been saved.
pub fn entries(workbook: Workbook) -> List<Entry> {
  var found = workbook.saved.map(saved => entry(workbook.day, saved.name, saved.plan))
  if not found.any(it => it.is_on_board) {
    found.push(Entry { ..entry(workbook.day, "Unsaved plan", workbook.day.plan), is_saved: false })
  }

  found
}

fn entry(board: Day, name: Str, plan: Plan) -> Entry {
  expected = outlook.of(Day(board.desk, plan))
  Entry {
    name,
    is_saved: true,
    is_on_board: expected.hours.all(hour => hour.split == board.plan[hour.hour]),
    is_fitted: expected.hours.any(hour => hour.split != plan[hour.hour]),
    splits: expected.hours.map(hour => hour.split),
    score: expected.score(),
    phones: on_time(expected, :phones),
    chat: on_time(expected, :chat),
    email: on_time(expected, :email),
    overloaded_hours: expected.overloaded_hours(),
    left_at_close: expected.left_at_close(),
  }
}

fn on_time(expected: outlook.Outlook, channel: Channel) -> Share? {
  served = expected.served(channel)
  if served.customers > 0 { served.on_time } else { none }
}
