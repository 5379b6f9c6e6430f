import test_tabs { css, open_tab }
import ./screen { calls, cell, in_hour, open_forecast, press_keys, score, set }

with test_tabs

test "the summary gives the score, and each channel's service over the day" {
  tab = open_tab("/")
  expect tab.texts(css(".tile .figure"))
    == ["86.8 of 100", "62% within 20s", "84% within 45s", "100% within 4h"]
  expect tab.texts(css(".tile h2 small")) == ["target 80%", "target 80%", "target 90%"]
  expect tab.texts(css(".tile .note"))
    == ["1 hour overloaded", "Missed in 7 hours", "Missed in 4 hours", "Met in every hour"]
}

test "email that's left at closing is counted, and counts as missed" {
  tab = open_tab("/")
  tab.press_in("Chat and email at 19:00", "end")

  // That's 2 of the 12 from 18:00 and all 8 from 19:00, out of 310.
  expect tab.texts(css(".tile[data-channel=email] p"))
    == ["96% within 4h", "Missed in 2 hours · 10 left"]
}

test "a day with no customers scores 100, has no shares in time, and has no best plan" {
  tab = open_forecast()
  tab.click(cell(0, calls))
  press_keys(tab, "shift+right shift+right {"shift+down ".repeat(11)} delete")
  set(tab, "Waiting at opening", "0")
  tab.click("Plan the day")
  expect score(tab) == "100.0" and tab.texts(css(".suggestion h2")) == ["Every target is met"]
  expect tab.texts(css(".tile[data-channel] p"))
    == ["–", "No calls today", "–", "No chats today", "–", "No emails today"]
  plans = tab.texts(css(".saved-plans tbody tr:has(.name)"))
  expect plans.size == 3
  expect plans.all(plan => plan.contains(" 100.0 – – – ") and not plan.contains("Best"))
}

test "a drag shows what it's doing to the score" {
  tab = open_tab("/")
  tab.point_at(in_hour(10, ".crew"), 25.0, 9.0 * 16.0)
  tab.pointer_down()
  tab.point_at(in_hour(10, ".crew"), 25.0, 10.0 * 16.0)
  expect tab.texts(css(".score .change")) == ["−1.9"]
  expect tab.texts(css(".score p")) == ["84.9 of 100", "2 hours overloaded"]
}

test "a meter is filled to its channel's service, and marked at its target" {
  tab = open_tab("/")
  meter = tab.bounding_box(css("[data-channel=phones] .meter"))
  expect tab.bounding_box(css("[data-channel=phones] .meter div")).width
    .is_near(meter.width * 0.623, 1.0)
  expect tab.bounding_box(css("[data-channel=phones] .meter span")).x
    .is_near(meter.x + meter.width * 0.8, 1.0)
}
