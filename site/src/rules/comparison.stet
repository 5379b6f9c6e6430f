// The saved plans beside the one on the board, all tried against the present forecast.
import fields
import ./day { Day, Plan }
import ./outlook
import ./scoring
import ./share { Share }
import ./split { Channel, Split }
import ./workbook { Workbook }

// A channel's share is none if it has no customers.
pub data Entry is fields.Fields {
  name: Text,
  is_saved: Bool,
  is_on_board: Bool,
  is_fitted: Bool,
  splits: List<Split>,
  score: Share,
  phones: Share?,
  chat: Share?,
  email: Share?,
  overloaded_hours: Size,
  hours_below_cover: Size,
  left_at_close: Size,
}

// The plan on the board gets an entry of its own unless it has been saved.
pub fn entries(workbook: Workbook) -> List<Entry> {
  spec board = workbook.day
  spec is_board_saved = any saved in workbook.saved { is_on_board(board, saved.plan) }
  claim result.size == workbook.saved.size + if is_board_saved { 0 } else { 1 }

  // Each saved plan is listed once, under its own name and with its own figures.
  claim every i, saved in workbook.saved {
    result[i].is_saved and result[i].name == saved.name and describes(result[i], board, saved.plan)
  }

  claim if not is_board_saved {
    result.last() is some(last) and not last.is_saved and describes(last, board, board.plan)
  }

  var found = workbook.saved.map(saved => entry(workbook.day, saved.name, saved.plan))
  if not found.any(it => it.is_on_board) {
    found.push(Entry { ..entry(workbook.day, "Unsaved plan", workbook.day.plan), is_saved: false })
  }

  found
}

// Plans that tie for the top score are all best, unless there's none below them.
pub fn Entry.is_best_of(self, all: [Entry]) -> Bool {
  claim result
    == ((every other in all { other.score <= @score })
      and not (every other in all { other.score == @score }))

  all.all(other => other.score <= @score) and all.any(other => other.score < @score)
}

// Hours when the desk is closed don't count, but locked ones do.
spec fn is_on_board(board: Day, plan: Plan) -> Bool {
  every hour in board.desk.opens..board.desk.closes {
    plan[hour].fitted(board.desk.forecast[hour].on_duty) == board.plan[hour]
  }
}

// A locked hour isn't taken from the plan, so it isn't fitted.
spec fn is_for_another_crew(board: Day, plan: Plan) -> Bool {
  any hour in board.desk.opens..board.desk.closes {
    not board.desk.locks[hour] and plan[hour].total() != board.desk.forecast[hour].on_duty
  }
}

// The figures are those that the board would show if the plan were opened on it.
spec fn describes(found: Entry, board: Day, plan: Plan) -> Bool {
  expected = outlook.of(board.with_plan(plan))
  found.is_on_board == is_on_board(board, plan)
    and found.is_fitted == is_for_another_crew(board, plan)
    and found.splits == expected.hours.map(hour => hour.split)
    and found.score == scoring.score(expected)
    and is_on_time(found.phones, expected, :phones)
    and is_on_time(found.chat, expected, :chat)
    and is_on_time(found.email, expected, :email)
    and found.overloaded_hours == expected.overloaded_hours()
    and found.hours_below_cover == board.with_plan(plan).hours_below_cover()
    and found.left_at_close == expected.hours[expected.hours.size - 1].email.carried_out
}

spec fn is_on_time(share: Share?, expected: outlook.Outlook, channel: Channel) -> Bool {
  (share is none) == (scoring.all_customers(expected, channel) == 0)
    and if share is some(shown) {
      shown == scoring.all_in_time(expected, channel) / scoring.all_customers(expected, channel)
    }
}

fn entry(board: Day, name: Str, plan: Plan) -> Entry {
  claim result.is_saved and result.name == name and describes(result, board, plan)

  opened = board.with_plan(plan)
  expected = outlook.of(opened)
  (hours, fitted) = (board.desk.open_hours(), Day(board.desk, plan).plan)

  // This turns the hours of the clock into places in the list.
  prove every hour in board.desk.opens..board.desk.closes { hours[hour - board.desk.opens] == hour }

  Entry {
    name,
    is_saved: true,
    is_on_board: hours.all(hour => fitted[hour] == board.plan[hour]),
    is_fitted: hours.any(hour => not board.desk.locks[hour] and fitted[hour] != plan[hour]),
    splits: expected.hours.map(hour => hour.split),
    score: expected.score(),
    phones: on_time(expected, :phones),
    chat: on_time(expected, :chat),
    email: on_time(expected, :email),
    overloaded_hours: expected.overloaded_hours(),
    hours_below_cover: opened.hours_below_cover(),
    left_at_close: expected.left_at_close(),
  }
}

fn on_time(expected: outlook.Outlook, channel: Channel) -> Share? {
  served = expected.served(channel)
  if served.customers > 0 { served.on_time() } else { none }
}
