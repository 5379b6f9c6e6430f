// Locking an hour. Sweeps are in grip.tests, and saved plans in saved_plans.tests.
import test_tabs { BrowserTab, css, open_tab, wait }
import ./screen {
  flip_switches, hours_with, in_hour, open_window, paste_from_crew, phone, score, split_at, splits,
}

with test_tabs

fn locked(tab: BrowserTab) -> Text { hours_with(tab, ".lock[aria-pressed=true]") }

test "advice, Restore cover and Keep improving leave a locked hour alone, though it's below cover" {
  tab = open_tab("/")
  tab.click("Lock 13:00")
  expect locked(tab) == "13:00" and hours_with(tab, ".below") == "13:00"
  expect tab.texts(css(".restore-cover :is(p, button)"))
    == ["1 hour is below cover.", "Cover isn't restored in a locked hour."]
  expect tab.texts(css(".instruction")) == ["At 10:00, move 1 person from email to phones."]
  expect tab.texts(css(".suggestion dd")).last() == "86.8 → 88.9"
  tab.click("Keep improving")
  wait(10s)
  expect score(tab) == "93.7" and split_at(tab, 13) == "6/5/3"
}

test "a locked hour's keys and move buttons change nothing, and the arrows go on through it" {
  tab = open_tab("/")
  before = splits(tab)
  tab.click("Lock 13:00")
  expect tab.count(css(".moves button:disabled")) == 6
  for boundary in ["Phones and chat", "Chat and email"] {
    for key in ["up", "down", "home", "end"] {
      tab.press_in("{boundary} at 13:00", key)
      expect splits(tab) == before
    }
  }

  tab.press("right")
  expect tab.is_focused("Chat and email at 14:00")
  tab.click("Undo")
  expect locked(tab) == "" and tab.is_disabled("Undo")
}

test "a lock outlasts a change of crew, closing its hour and a reload" {
  tab = open_tab("/")
  tab.click("Lock 13:00")
  paste_from_crew(tab, 5, "10")
  expect split_at(tab, 13) == "6/4/0" and locked(tab) == "13:00"
  tab.click("Forecast and targets")
  tab.type("Closes", "13:00")
  tab.type("Closes", "20:00")
  tab.reload()
  expect split_at(tab, 13) == "6/4/0" and locked(tab) == "13:00"
}

test "the keyboard locks and unlocks any hour, even one with nobody on duty" {
  tab = open_tab("/")
  paste_from_crew(tab, 0, "0")
  tab.press_in("08:00", "tab")
  tab.press("enter")
  expect locked(tab) == "08:00"
  tab.press("space")
  expect locked(tab) == ""
}

test "a tap locks its own hour, even one that's mostly off the edge of a phone" {
  tab = open_window(phone)
  (board, lock) = (tab.bounding_box(css("#board")), tab.bounding_box("Lock 16:00"))
  tab.scroll_by(css("#board"), lock.x + 15.0 - board.x - board.width, 0.0)
  before = tab.bounding_box("Lock 16:00").x

  // The finger is aimed at the board, since a step scrolls its own target into sight.
  tab.finger_down(css("#board"), board.width - 7.0, lock.y + 14.0 - board.y)
  wait(100ms)
  expect tab.bounding_box("Lock 16:00").x == before
  tab.finger_up()
  expect locked(tab) == "16:00"
  tab.tap("Lock 16:00")
  expect locked(tab) == ""
}

test "a lock from another tab holds against a drag or Keep improving that's under way" {
  set_time_limit(120s)
  (tab, other) = (open_tab("/"), open_tab("/"))
  if each(true, false) {
    tab.hover("Phones and chat at 10:00")
    tab.pointer_down()
    tab.point_at(in_hour(10, ".crew"), 25.0, 0.0)
    expect split_at(tab, 10) == "16/0/0"
    other.click("Lock 10:00")
    tab.pointer_up()
  } else {
    tab.click("Keep improving")
    other.click("Lock 10:00")
  }

  wait(10s)
  for either in [tab, other] {
    expect locked(either) == "10:00" and split_at(either, 10) == "8/3/5"
  }
}

test "Restore the example takes off the locks, and Undo puts them back" {
  tab = open_tab("/")
  tab.click("Make this move")
  tab.click("Lock 13:00")
  tab.click("Forecast and targets")
  tab.click("Restore the example")
  tab.click("Plan the day")
  expect locked(tab) == "" and split_at(tab, 13) == "6/5/3"
  tab.click("Undo")
  expect locked(tab) == "13:00" and split_at(tab, 13) == "7/5/2"
}

test "with no cover, a lock alone makes the page say what advice keeps within" {
  tab = open_tab("/")
  flip_switches(tab, ["phones", "chat"])
  tab.click("Keep improving")
  wait(10s)
  expect tab.count(css(".restricted")) == 0
  tab.click("Lock 13:00")
  expect tab.count(css(".restricted")) == 1
}
