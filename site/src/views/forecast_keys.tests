// Filling in the forecast from the keyboard.
import test_tabs { BrowserTab, css }
import ./screen {
  calls, cell, emails, figures, on_duty, open_forecast, press_keys, score, split_at,
}

with test_tabs

fn is_selected(tab: BrowserTab, row: Int, column: Int) -> Bool {
  tab.count(css("td[aria-selected=true]")) == 1
    and tab.attribute(cell(row, column), "aria-selected") == "true"
}

fn is_in_forecast(tab: BrowserTab) -> Bool { tab.count(css("[role=grid]:focus-within")) == 1 }

test "Tab goes from figure to figure, and not into the settings" {
  tab = open_forecast()
  tab.click(cell(0, on_duty))
  press_keys(tab, "1 2 tab tab 2 0 tab tab 1 5 enter")
  expect figures(tab, 0) == "12 38 20 22" and figures(tab, 1) == "15 64 24 34"
  expect tab.value("A call takes") == "300"
  tab.click(cell(1, on_duty))
  tab.press("shift+tab")
  expect is_selected(tab, 0, emails) and is_in_forecast(tab)
  tab.click(cell(11, emails))
  tab.press("tab")
  expect tab.is_focused("A call takes")
  tab.click(cell(4, calls))
  press_keys(tab, "escape tab")
  expect tab.is_focused("A call takes")
  tab.click("Plan the day")
  expect split_at(tab, 8) == ["5", "2", "5"] and split_at(tab, 9) == ["8", "3", "4"]
  expect score(tab) == "86.8"
}
