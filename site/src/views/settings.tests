import test_tabs { css }
import ./screen { cover_settings, open_forecast, readouts, score, set, staff_on }

with test_tabs

test "each channel says what a person gets through" {
  tab = open_forecast()
  set(tab, "Most chats at once", "2")
  set(tab, "Each extra chat adds", "50")
  expect tab.texts(css(".settings p")) == [
    "Count any notes that follow the call. At 5m each, a person finishes 12.0 an hour.",
    "With 2 open, a chat takes 12m, and a person finishes 10.0 an hour.",
    "At 6m each, a person answers 10.0 an hour.",
  ]
}

test "handling times and the overnight inbox change the day" {
  tab = open_forecast()
  set(tab, "A call takes", "360")
  set(tab, "A lone chat takes", "1200")
  set(tab, "An email takes", "720")
  set(tab, "Waiting at opening", "0")
  tab.click("Plan the day")
  expect readouts(tab, "phones").starts_with("2m 24s, 1m 43s, Overloaded")
  expect readouts(tab, "chat").starts_with("Overloaded, Overloaded")
  expect readouts(tab, "email").starts_with("7, 26, 37, 52")
}

test "each target and weight has its own effect on the score" {
  set_time_limit(120s)
  (label, text, expected) = each(
    ("Calls to answer", "60", "90.7"),
    ("Answer calls within", "90", "90.3"),
    ("Weight of phones", "1", "93.8"),
    ("Chats to answer", "99", "83.6"),
    ("Answer chats within", "5", "86.3"),
    ("Weight of chat", "10", "90.4"),
    ("Answer emails within", "1", "81.2"),
    ("Weight of email", "10", "92.6"),
  )
  tab = open_forecast()
  set(tab, label, text)
  tab.click("Plan the day")
  expect score(tab) == expected
}

test "an entry that can't be used is turned down with the reason" {
  set_time_limit(120s)
  tab = open_forecast()
  set(tab, "Most chats at once", each("7", "0", "2.5", "", "three"))
  expect tab.is_visible(
    "“Most chats at once” needs a whole number from 1 to 6, so it wasn't changed."
  )
  expect tab.value("Most chats at once") == "3" and tab.is_disabled("Undo")
}

test "an entry is kept when the other screen is opened without Enter" {
  tab = open_forecast()
  tab.type("Waiting at opening", "40")
  tab.click("Plan the day")
  expect readouts(tab, "email").starts_with("32, 36")
}

test "a minimum is a whole number from 0 to 100" {
  set_time_limit(120s)
  channel = each("phones", "chat", "email")
  tab = open_forecast()
  for text in ["101", "-1", "1.5"] {
    set(tab, "Minimum on {channel}", text)
    expect tab.value("Minimum on {channel}") == "0" and tab.is_disabled("Undo")
  }

  expect tab.has_text(css(".toasts"), "“Minimum on {channel}” needs a whole number from 0 to 100")
  set(tab, "Minimum on {channel}", "100")
  expect tab.value("Minimum on {channel}") == "100" and not tab.is_disabled("Undo")
}

test "cover settings move nobody, reach other tabs, can be undone and outlast a reload" {
  (tab, other) = (open_forecast(), open_forecast())
  expect cover_settings(tab) == "0/0/0, on, on"
  set(tab, "Minimum on phones", "9")
  set(tab, "Minimum on chat", "2")
  set(tab, "Minimum on email", "1")
  tab.click("Avoid overloads on phones")
  expect cover_settings(other) == "9/2/1, off, on"
  tab.click("Avoid overloads on chat")
  expect cover_settings(other) == "9/2/1, off, off"
  tab.click("Undo")
  expect cover_settings(tab) == "9/2/1, off, on"
  tab.reload()
  expect staff_on(tab, "phones") == "5 8 8 10 8 6 9 10 8 7 6 4"

  // They belong to no saved plan.
  tab.click("Open Fixed teams")
  expect cover_settings(other) == "9/2/1, off, on"
  other.click("Restore the example")
  expect cover_settings(other) == "0/0/0, on, on"
}
