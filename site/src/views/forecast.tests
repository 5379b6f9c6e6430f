import test_tabs { BrowserTab, css }
import ./screen {
  calls, cell, chats, column_texts, emails, enter, entry_field, figures, grid, hour_column, in_hour,
  on_duty, open_forecast, open_window, paste_at, press_keys, readouts, score, set_hours, show,
  split_at, tablet, work,
}

with test_tabs

test "the grid lists each hour's forecast, and the work that it makes" {
  tab = open_forecast()

  // That's 88 calls of 5 minutes, 34 chats at 15 a person, and 36 emails of 6 minutes.
  expect [hour_column, on_duty, calls, chats, emails, work].flat_map(
    column => tab.texts(cell(2, column))
  ) == ["10:00", "16", "88", "34", "36", "13.2"]
}

test "new arrivals change that hour's wait" {
  tab = open_forecast()
  enter(tab, 2, calls, "96")
  enter(tab, 0, chats, "")
  tab.click("Plan the day")
  expect readouts(tab, "phones").starts_with("46s, 25s, Overloaded, 52s")
  expect readouts(tab, "chat").starts_with("None, 6s")
}

test "an hour whose calls and chats are deleted has no wait on the board, in its panel or in the CSV" {
  tab = open_forecast()
  tab.click(cell(0, calls))
  press_keys(tab, "shift+right delete")
  expect figures(tab, 0) == "10 0 0 22"
  tab.click("Plan the day")
  expect score(tab) == "86.3"
  expect tab.texts(in_hour(8, ".readout:not(.pile) :is(b, small)")) == ["None", "None"]
  show(tab, "08:00")
  expect tab.texts(css(".part p"))[..2] == ["No calls are expected.", "No chats are expected."]
  tab.click("Download CSV")
  roster = tab.downloads()[0]
  expect roster.name == "roster.csv"
  expect roster.text().lines()[..2] == [
    "hour,on_duty,on_phones,on_chat,on_email,phone_wait_seconds,chat_wait_seconds,emails_answered,emails_carried_on",
    "08:00,10,5,2,3,,,30,22",
  ]
}

test "a change of crew is taken up by the plan" {
  tab = open_forecast()
  enter(tab, 2, on_duty, "10")
  enter(tab, 3, on_duty, "0")
  enter(tab, 4, on_duty, "17")
  tab.click("Plan the day")
  expect split_at(tab, 10) == "8/2/0" and split_at(tab, 12) == "8/4/5"
  expect split_at(tab, 11) == "0/0/0"
  expect readouts(tab, "email").starts_with("22, 26, 62, 92, 66")
  tab.press_in("Phones and chat at 10:00", "right")
  expect tab.is_focused("Phones and chat at 12:00")
}

test "a crew that isn't whole people is refused" {
  set_time_limit(120s)
  tab = open_forecast()
  enter(tab, 2, on_duty, each("2.5", "-1", "101", "ten"))
  expect tab.has_text(css(".refusal"), "10:00's On duty must be a whole number from 0 to 100.")
  tab.press("escape")
  expect tab.texts(cell(2, on_duty)) == ["16"] and tab.is_disabled("Undo")
}

test "a block from a spreadsheet is pasted as one step" {
  tab = open_forecast()
  paste_at(tab, 0, calls, "1\t2\t3\n4\t\t6\n")
  expect [calls, chats, emails].flat_map(column => tab.texts(cell(1, column))) == ["4", "0", "6"]
  expect tab.texts(cell(0, emails)) == ["3"]
  tab.click("Undo")
  expect tab.texts(cell(0, emails)) == ["22"] and tab.is_disabled("Undo")
}

// What the page says of the last paste, in the grid's line and the newest refusal.
fn news(tab: BrowserTab) -> List<Text> {
  tab.texts(css(".grid-news, .refusal:first-child")).filter(text => text != "")
}

test "a paste whose hours aren't those of its rows is refused whole" {
  tab = open_forecast()
  paste_at(tab, 0, hour_column, "09:00\t12\t50\t20\t30\n10:00\t15\t70\t25\t35")
  expect figures(tab, 0) == "10 38 14 22" and figures(tab, 1) == "14 64 24 34"
  expect news(tab) == [
    "Nothing was changed. The 08:00 row was given “09:00”, and its hour must be 08:00, 8:00 or 8.",
  ]
  paste_at(tab, 1, hour_column, "09:00\t12\t50\t20\t30\n11:00\t15\t70\t25\t35")
  expect figures(tab, 1) == "14 64 24 34" and tab.is_disabled("Undo")
  expect news(tab)
    == ["Nothing was changed. The 10:00 row was given “11:00”, and its hour must be 10:00 or 10."]
}

test "a paste with its rows' hours goes in as one step, with no complaint" {
  tab = open_forecast()
  paste_at(tab, 1, hour_column, "9:00\t12\t50\t20\t30\n10\t15\t70\t25\t35")
  expect figures(tab, 1) == "12 50 20 30" and figures(tab, 2) == "15 70 25 35"
  expect news(tab) == ["Changed 8 cells"]
  tab.click("Undo")
  expect figures(tab, 1) == "14 64 24 34" and figures(tab, 2) == "16 88 34 36"
  expect tab.is_disabled("Undo")
}

test "a paste is checked from the corner of the selected block, which a lone value fills" {
  tab = open_forecast()
  tab.click(cell(1, hour_column))
  tab.press("shift+right")
  tab.press("shift+down")
  tab.paste(grid(), "9")
  expect news(tab)[0].contains("The 10:00 row was given “9”") and tab.is_disabled("Undo")
  tab.paste(grid(), "9\t1\n10\t2")
  expect figures(tab, 1) == "1 64 24 34" and figures(tab, 2) == "2 88 34 36"
}

test "whole rows can be pasted with their work, and a refusal outlasts the next figure" {
  tab = open_forecast()
  paste_at(tab, 0, hour_column, "8\t1\t2\t\t4\t6.3\r\n9\t5\r\n")
  expect figures(tab, 0) == "1 2 0 4" and figures(tab, 1) == "5 64 24 34"
  expect news(tab) == ["Changed 5 cells"]
  paste_at(tab, 0, hour_column, "8\t7\n\n10\t7")
  expect news(tab) == [
    "Nothing was changed. The 09:00 row was given a blank, and its hour must be 09:00, 9:00 or 9.",
  ]
  enter(tab, 0, on_duty, "9")
  expect tab.count(css(".refusal")) == 1
}

test "a paste with the right hours is still refused for a bad figure, or if it doesn't fit" {
  tab = open_forecast()
  paste_at(tab, 10, hour_column, "18\t5\n19\t-1")
  expect news(tab) == [
    "Nothing was changed. 19:00's On duty must be a whole number from 0 to 100. It was given “-1”.",
  ]
  too_large: List<Text> = [
    "Nothing was pasted, since it doesn't fit here. 19:00's On duty must be a whole number from 0 to 100.",
  ]
  paste_at(tab, 11, hour_column, "19\t5\n20\t5")
  expect news(tab) == too_large
  paste_at(tab, 11, hour_column, "18\t5\n19\t5")
  expect news(tab)[0].contains("The 19:00 row was given “18”")
  paste_at(tab, 11, hour_column, "19\t1\t2\t3\t4\t5\t6")
  expect news(tab) == too_large
  expect tab.is_disabled("Undo")
}

test "a paste into a cell that's being edited goes to its field, even if its hour was selected" {
  tab = open_forecast()
  tab.click(cell(0, hour_column))
  tab.press("shift+right")
  tab.press("f2")
  tab.type(entry_field(), "")
  tab.paste(entry_field(), "12")
  tab.press("enter")
  expect figures(tab, 0) == "12 38 14 22"
}

// Each pasted crew is 50 more than the hour that it's for, so it can be traced wherever it lands.
test "whatever hours a paste names, it fills just those rows or none" {
  set_time_limit(180s)
  opens = each(8, 9)
  tab = open_forecast()
  tab.type("Opens", "{opens.zero_pad(2)}:00")
  crews = column_texts(tab, on_duty)
  for first in 8..=11 {
    for second in 8..=11 {
      written = ["{first.zero_pad(2)}:00", "{first}:00", "{first}"][second % 3]
      paste_at(tab, 1, hour_column, "{written}\t{50 + first}\n{second}\t{50 + second}\n")
      var expected = copy crews
      if (first, second) == (opens + 1, opens + 2) {
        expected[first - opens] = "{50 + first}"
        expected[second - opens] = "{50 + second}"
      }

      expect column_texts(tab, on_duty) == expected
      if expected != crews { tab.click("Undo") }
    }
  }
}

test "shorter opening hours hide the others without losing them" {
  tab = open_forecast()
  set_hours(tab, 10, 12)
  tab.click("Plan the day")
  expect tab.texts(css(".time")) == ["10:00", "11:00"] and readouts(tab, "email") == "16, 16"
  tab.click("Forecast and targets")
  set_hours(tab, 8, 20)
  tab.click("Plan the day")
  expect score(tab) == "86.8"
}

fn score_on_plan_screen(tab: BrowserTab) -> Text {
  tab.click("Plan the day")
  found = score(tab)
  tab.click("Forecast and targets")
  found
}

test "email that's forecast for closed hours isn't counted, and the page says so" {
  tab = open_forecast()
  expect tab.count(css(".uncounted")) == 0
  tab.type("Opens", "10:00")
  expect tab.texts(css(".uncounted")) == [
    "56 emails aren't counted, since they're forecast for closed hours. Any that will be waiting belong in “Waiting at opening”.",
  ]
  expect score_on_plan_screen(tab) == "85.0"
  tab.type("Closes", "18:00")
  expect tab.has_text(css(".uncounted"), "76 emails aren't counted")
    and score_on_plan_screen(tab) == "83.4"
  set_hours(tab, 8, 20)
  expect tab.count(css(".uncounted")) == 0
}

test "a single uncounted email is told of in the singular" {
  tab = open_forecast()
  enter(tab, 11, emails, "1")
  tab.type("Closes", "19:00")
  expect tab.texts(css(".uncounted"))[0]
    .starts_with("1 email isn't counted, since it's forecast for a closed hour.")
  tab.click("Plan the day")
  expect score(tab) == "86.3"
  expect tab.texts(css(".tile[data-channel=email] .note")) == ["Missed in 1 hour · 2 left"]
}

// Each of these hours has its own power of two, so the figure tells which of them were added up.
test "every email that's forecast is either in an open hour's row or said to be uncounted" {
  set_time_limit(120s)
  tab = open_forecast()
  set_hours(tab, 0, 24)
  tab.focus(grid())
  tab.press("ctrl+home")
  arriving = List.filled_by(24, hour => [0, 1, 11, 12, 22, 23].find(hour).map(at => 1 << at) else 0)
  tab.paste(grid(), List.filled_by(24, hour => "{hour}\t1\t5\t5\t{arriving[hour]}").join("\n"))
  for (opens, closes) in [(0, 24), (1, 24), (0, 23), (2, 22), (11, 12), (12, 24), (23, 24)] {
    tab.type("Closes", "24:00")
    set_hours(tab, opens, closes)
    left_out = 63 - arriving[opens..closes].sum()
    expect tab.texts(css(".uncounted")).map(text => Text(text.cut(' ').0))
      == [left_out].filter(count => count > 0).map(count => "{count}")
  }
}

test "the example can be restored, and that can be undone" {
  tab = open_forecast()
  enter(tab, 2, calls, "5")
  tab.click("Restore the example")
  expect tab.texts(cell(2, calls)) == ["88"]
  tab.click("Undo")
  expect tab.texts(cell(2, calls)) == ["5"]
}

test "a tap begins an edit, and a tap on another cell keeps it" {
  tab = open_window(tablet)
  tab.tap("Forecast and targets")
  tab.tap(cell(2, calls))
  tab.type(entry_field(), "70")
  tab.tap(cell(3, chats))
  tab.type(entry_field(), "9")
  tab.press("enter")
  expect tab.texts(cell(2, calls)) == ["70"] and tab.texts(cell(3, chats)) == ["9"]
}

test "the bar is each channel's work, on the same scale as the crew's mark" {
  tab = open_forecast()
  track = tab.bounding_box(cell(2, work, inside: ".track"))
  parts = tab.bounding_boxes(cell(2, work, inside: ".track > div"))
    .map(part => part.width * 17.0 / track.width)
  expect parts.map(part => part.to_fixed(1)) == ["7.3", "2.3", "3.6"]
  expect tab.bounding_box(cell(2, work, inside: ".track > span")).x
    .is_near(track.x + track.width * 16.0 / 17.0, 1.0)
}

test "only an hour with more work than crew is marked" {
  tab = open_forecast()
  enter(tab, 2, on_duty, "13")
  expect tab.texts(css(".workload .danger")) == ["13.2"]
}

// A refused entry keeps its field open, however long the supervisor is away from it.
test "correcting a refused entry keeps what another tab has entered in that hour" {
  (first, second) = (open_forecast(), open_forecast())
  enter(first, 0, calls, "7x")
  enter(second, 0, chats, "99")
  first.type(entry_field(), "7")
  first.press("enter")
  expect [calls, chats].flat_map(column => second.texts(cell(0, column))) == ["7", "99"]
}

type Meanwhile = other_tab | undo

test "an edit changes its own cell alone, whatever became of the row while it was open" {
  set_time_limit(180s)
  (column, meanwhile) = (each(on_duty..=emails), each(Meanwhile.other_tab, :undo))
  tab = open_forecast()
  paste_at(tab, 0, on_duty, "1\t2\t3\t4")
  enter(tab, 0, column, "7x")
  match meanwhile {
    :other_tab => paste_at(open_forecast(), 0, on_duty, "10\t38\t14\t22")
    :undo => tab.click("Undo")
  }

  tab.type(entry_field(), "7")
  tab.press("enter")
  var expected: List<Text> = ["08:00", "10", "38", "14", "22"]
  expected[column] = "7"
  expect [hour_column, on_duty, calls, chats, emails].flat_map(other => tab.texts(cell(0, other)))
    == expected
}
