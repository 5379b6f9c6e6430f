// What the supervisor is told when the forecast doesn't take what she entered.
import test_tabs { BrowserTab, css, wait }
import ../words
import ./screen {
  Device, all_figures, begin_entry, calls, cell, desktop, emails, enter, entry_field, figures,
  hour_column, laptop, on_duty, open_desk, open_forecast, paste_at, phone, press_keys, score,
  scroll, work,
}

with test_tabs

// Whether a message that's wholly in the window has all of these words.
fn is_told(tab: BrowserTab, device: Device, wanted: [Str]) -> Bool {
  messages = css(":is([role=alert], [role=status]):not(:empty)")
  for i, text in tab.texts(messages) {
    if not wanted.all(part => text.contains(part)) { continue }
    box = tab.bounding_boxes(messages)[i]
    if 0.0 <= box.x <= F64(device.width) - box.width
        and 0.0 <= box.y <= F64(device.height) - box.height {
      return true
    }
  }

  false
}

test "a refused figure is told of on the next screen" {
  tab = open_desk(desktop)
  tab.click(cell(0, calls))
  press_keys(tab, "1 , 2 0 0")
  tab.click("Plan the day")
  wait(4s)
  expect is_told(tab, desktop, ["08:00", "Calls", "a whole number from 0 to 9999"])
  expect score(tab) == "86.8" and tab.is_disabled("Undo")
  tab.click("Forecast and targets")
  expect figures(tab, 0) == "10 38 14 22"
}

test "a refused figure is told of when the next cell is tapped" {
  tab = open_desk(phone)
  tab.tap(cell(0, on_duty))
  tab.type(entry_field(), "1012")
  tab.tap(cell(1, on_duty))
  expect tab.is_focused(cell(1, on_duty, inside: "input")) and figures(tab, 0) == "10 38 14 22"
  wait(4s)
  expect is_told(tab, phone, ["08:00", "On duty", "a whole number from 0 to 100"])
}

test "a refusal is in a laptop's window, and outlasts the next figure" {
  tab = open_desk(laptop, hours: (7, 22))
  before = (tab.texts(css("td")), tab.bounding_boxes(css("td")))
  paste_at(tab, 3, calls, "120\n130.5\n110")
  expect (tab.texts(css("td")), tab.bounding_boxes(css("td"))) == before
  expect is_told(tab, laptop, ["11:00", "Calls", "a whole number from 0 to 9999"])

  press_keys(tab, "1 2 0 . 5")
  tab.click(cell(4, calls))
  press_keys(tab, "1 3 0 enter")
  expect figures(tab, 3) == "16 88 34 36" and figures(tab, 4) == "17 130 40 30"
  expect is_told(tab, laptop, ["10:00", "Calls"])
  tab.click("Plan the day")
  expect score(tab) == "80.3"
}

const headings = ["Hour", "On duty", "Calls", "Chats", "Emails", "Work"]

// What a message about that cell of the example has to say.
fn about(row: Int, column: Int) -> List<Text> {
  most = if column == on_duty { 100 } else { 9999 }
  [words.clock(8 + row), headings[column], "a whole number from 0 to {most}"]
}

fn press_on(tab: BrowserTab, device: Device, target: Str) {
  if device.has_touch { tab.tap(target) } else { tab.click(target) }
}

type Exit = enter | tab | other_cell | heading | title | setting | other_screen | opening_hours

test "however an entry is left, a refusal is in the window for five seconds" {
  set_time_limit(300s)
  device = each(laptop, phone)
  tab = open_desk(device)
  for exit in Exit.all {
    (row, column) = (Int(exit), on_duty + Int(exit) % 4)
    before = figures(tab, row)
    begin_entry(tab, row, column, ["12.5", "-1", "10000", "ten"][Int(exit) / 2])

    // Leaving it later gets five seconds of its own.
    if Int(exit) % 3 == 0 {
      tab.press("enter")
      wait(8s)
    }

    match exit {
      :enter => tab.press("enter")
      :tab => tab.press("tab")
      :other_cell => press_on(tab, device, cell(row + 1, column))
      :heading => press_on(tab, device, css("th", text: "Calls"))
      :title => press_on(tab, device, css("#forecast-title"))
      :setting => press_on(tab, device, "Minimum on email")
      :other_screen => press_on(tab, device, "Plan the day")
      :opening_hours => tab.focus("Opens")
    }

    wait(5s)
    expect (exit, is_told(tab, device, about(row, column))) == (exit, true)
    tab.click("Plan the day")
    tab.click("Forecast and targets")
    expect figures(tab, row) == before and tab.is_disabled("Undo")
    wait(1m)
  }
}

test "a figure that's typed or pasted goes into its cell, or else its refusal is told of" {
  set_time_limit(300s)
  is_pasted = each(false, true)
  tab = open_desk(laptop)
  for (column, text, kept) in [
    (on_duty, "100", "100"), (on_duty, "101", ""), (calls, "9999", "9999"), (calls, "10000", ""),
    (calls, " +07 ", "7"), (calls, "5.0", ""), (calls, "1e2", ""), (emails, " ", "0"),
    (emails, "1,200", ""), (emails, "-1", ""), (emails, "9".repeat(40)[..], ""),
  ] {
    var expected = all_figures(tab)
    if is_pasted {
      paste_at(tab, 1, column, text)
    } else {
      begin_entry(tab, 1, column, text)
      tab.click(cell(0, hour_column))
    }

    if kept != "" { expected[4 + column - on_duty] = kept }
    expect (text, all_figures(tab)) == (text, expected)
    expect (text, is_told(tab, laptop, about(1, column))) == (text, kept == "")
    wait(1m)
  }
}

test "whatever else the forecast turns away is told of, with where it was going" {
  set_time_limit(120s)
  tab = open_desk(laptop)
  paste_at(tab, 10, calls, "1\n2\n3")
  expect is_told(tab, laptop, about(10, calls) + ["doesn't fit"])
  paste_at(tab, 1, hour_column, "9\t1\n10\t101")
  expect is_told(tab, laptop, about(2, on_duty))
  paste_at(tab, 3, hour_column, "{"noon ".repeat(500)}\t1")
  expect is_told(tab, laptop, ["11:00", "its hour must be 11:00 or 11"])
  for column in [hour_column, work] {
    tab.click(cell(4, column))
    tab.press("7")
    expect is_told(tab, laptop, ["12:00", headings[column], "can't be edited"])
  }

  expect tab.is_disabled("Undo")
  paste_at(tab, 5, emails, "1\t2")
  expect is_told(tab, laptop, ["13:00", "Work", "can't be edited"])
  expect figures(tab, 5) == "14 74 48 1"
}

test "an entry is told of if another tab closes its hour" {
  tab = open_desk(laptop)
  begin_entry(tab, 0, calls, "50")
  open_desk(laptop).type("Opens", "09:00")
  expect is_told(tab, laptop, ["08:00", "Calls", "closed"])
}

test "Escape drops an entry without a message" {
  tab = open_desk(desktop)
  begin_entry(tab, 0, calls, "12.5")
  tab.press("escape")
  tab.click(cell(1, calls))
  expect figures(tab, 0) == "10 38 14 22" and not is_told(tab, desktop, [])
}

test "a message catches no press that's meant for a cell, however the forecast is scrolled" {
  set_time_limit(120s)
  device = each(laptop, phone)
  tab = open_desk(device)
  paste_at(tab, 0, calls, "many")
  scroll(tab, tab.bounding_box(cell(0, calls)).y - 10.0)
  tab.scroll_by(css(".data-grid"), 40.0, 0.0)
  expect tab.bounding_box(css(".refusal")).overlaps(tab.bounding_box(cell(0, calls)))
  dismiss = tab.bounding_box("Dismiss")
  expect dismiss.x + dismiss.width <= tab.bounding_box(css(".data-grid")).x
  for column in on_duty..=emails {
    press_on(tab, device, cell(0, column))
    expect tab.attribute(cell(0, column), "aria-selected") == "true"
  }

  expect tab.count(css(".refusal")) == 1
}

test "an entry has one message at a time, until it's dismissed, corrected or ten seconds old" {
  tab = open_desk(desktop)
  begin_entry(tab, 0, calls, "12.5")
  press_keys(tab, "enter enter 0 enter")
  expect tab.texts(css(".refusal"))
    == ["“12.50” wasn't kept. 08:00's Calls must be a whole number from 0 to 9999."]
  tab.click("Dismiss")
  expect tab.count(css(".refusal")) == 0 and tab.is_focused(entry_field())
  tab.press("enter")
  wait(9s)
  expect tab.count(css(".refusal")) == 1
  wait(1s)
  expect tab.count(css(".refusal")) == 0
  press_keys(tab, "enter backspace backspace backspace enter")
  expect figures(tab, 0) == "10 12 14 22" and tab.count(css(".refusal")) == 0
}

test "the newest message is on top, and a paste withdraws only that of its own cell" {
  tab = open_forecast()
  tab.click(cell(0, calls))
  press_keys(tab, "1 2 . 5")
  tab.click(cell(1, on_duty))
  press_keys(tab, "1 0 1")
  tab.click(cell(2, calls))
  messages: List<Text> = [
    "“101” wasn't kept. 09:00's On duty must be a whole number from 0 to 100.",
    "“12.5” wasn't kept. 08:00's Calls must be a whole number from 0 to 9999.",
  ]
  expect tab.texts(css(".refusal")) == messages
  paste_at(tab, 0, calls, "40")
  expect figures(tab, 0) == "10 40 14 22" and tab.texts(css(".refusal")) == messages[..1]
}
