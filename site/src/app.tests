import test_tabs { BrowserTab, css, open_tab, wait }
import ./views/screen {
  cover_settings, hours_with, in_hour, press_keys, readouts, score, set_opening_crew, shown,
  split_at,
}

with test_tabs

fn raise_phones(tab: BrowserTab) { tab.press_in("Phones and chat at 10:00", "up") }

test "the steps in README.md give the figures that it says" {
  tab = open_tab("/")
  waits = in_hour(13, ".readout:not(.pile) b")
  expect score(tab) == "86.8" and shown(tab) == "13:00" and split_at(tab, 13) == "6/5/3"
  expect tab.texts(waits) == ["Overloaded", "5s"]
  expect tab.has_text(css(".hour-panel"), "74 calls: work for 6.2 people.")
  expect tab.texts(css(".instruction")) == ["At 13:00, move 1 person from email to phones."]
  tab.click("Make this move")
  expect tab.texts(waits) == ["4m 2s", "5s"] and score(tab) == "88.9"
  tab.click(css(".moves button", showing: "Chat → Phones"))
  expect tab.texts(waits) == ["1m 5s", "1m 24s"] and score(tab) == "90.4"
  tab.click("Keep improving")
  wait(10s)
  expect score(tab) == "97.3" and not tab.is_visible("Stop")
  tab.type("Name for this plan", "Monday")
  tab.click("Save plan")
  expect tab.texts(css(".name")) == ["Monday Best On the board", "Email can wait", "Fixed teams"]
}

test "the plan is still there after a reload" {
  tab = open_tab("/")
  raise_phones(tab)
  tab.reload()
  expect split_at(tab, 10) == "9/2/5"
}

test "changes are undone and redone one at a time, by button or key" {
  tab = open_tab("/")
  expect tab.is_disabled("Undo") and tab.is_disabled("Redo")
  raise_phones(tab)
  raise_phones(tab)
  tab.click("Undo")
  expect split_at(tab, 10) == "9/2/5"
  tab.press("ctrl+z")
  expect split_at(tab, 10) == "8/3/5" and tab.is_disabled("Undo")
  tab.press("ctrl+shift+z")
  tab.click("Redo")
  expect split_at(tab, 10) == "10/1/5" and tab.is_disabled("Redo")
}

test "Undo takes back the last 200 changes, and a new change leaves nothing to redo" {
  set_time_limit(180s)
  tab = open_tab("/")
  raise_phones(tab)
  press_keys(tab, "up down ".repeat(100))
  expect split_at(tab, 10) == "9/2/5"
  press_keys(tab, "ctrl+z ".repeat(199))
  expect tab.is_enabled("Undo")
  tab.press("ctrl+z")
  expect split_at(tab, 10) == "9/2/5" and tab.is_disabled("Undo")
  tab.press("ctrl+y")
  expect split_at(tab, 10) == "10/1/5" and score(tab) == "87.7"
  tab.press_in("Phones and chat at 10:00", "down")
  expect split_at(tab, 10) == "9/2/5" and tab.is_disabled("Redo")
}

test "two tabs share the plan, and neither can undo the other's work" {
  (first, second) = (open_tab("/"), open_tab("/"))
  raise_phones(first)
  second.press_in("Phones and chat at 11:00", "down")
  expect split_at(second, 10) == "9/2/5" and split_at(first, 11) == "9/5/3"
  expect first.is_disabled("Undo")
  second.click("Undo")
  expect split_at(first, 10) == "9/2/5" and split_at(first, 11) == "10/4/3"
}

test "a saved plan that doesn't add up is set aside for the example" {
  tab = open_tab("/")
  raise_phones(tab)
  saved = tab.stored(:local, "workbook") else panic("nothing was saved")
  tab.store(:local, "workbook", saved.replace(`"phones":9,"chat":2`, `"phones":9,"chat":7`))
  tab.reload()
  expect split_at(tab, 10) == "8/3/5"
  expect tab.has_text(css(".alert"), "couldn't be read")
  raise_phones(tab)
  expect not tab.is_visible(css(".alert"))
}

test "saved work whose phones take several calls at once is set aside for the example" {
  tab = open_tab("/")
  raise_phones(tab)
  saved = tab.stored(:local, "workbook") else panic("nothing was saved")
  juggling = saved.replace(`"handling":300,"at_once":1`, `"handling":300,"at_once":3`)
  expect juggling != saved
  tab.store(:local, "workbook", juggling)
  tab.reload()
  expect readouts(tab, "phones").starts_with("46s, 25s, 5m 36s, 52s")
  expect tab.has_text(css(".alert"), "couldn't be read")
}

test "saved work with two plans of one name is set aside, and kept" {
  tab = open_tab("/")
  raise_phones(tab)
  saved = tab.stored(:local, "workbook") else panic("nothing was saved")
  twins = saved.replace("Email can wait", "FIXED teams")
  tab.store(:local, "workbook", twins)
  tab.reload()
  expect split_at(tab, 10) == "8/3/5" and tab.has_text(css(".alert"), "couldn't be read")
  raise_phones(tab)
  expect tab.stored(:local, "workbook.unread") == twins
}

// The page wrote this before it had cover or locks, with 2 fewer on duty in each open hour.
const saved_before_cover: Str = embed "saved_before_cover.json"

test "work from before cover and locks opens with neither, and is advised as it was" {
  set_time_limit(120s)
  tab = open_tab("/")
  tab.store(:local, "workbook", saved_before_cover)
  tab.reload()
  expect tab.count(css(".alert")) == 0 and score(tab) == "68.5"
  expect tab.is_visible("Open Fixed teams") and tab.is_visible("Open Email can wait")
  expect hours_with(tab, ".below, .short, .lock[aria-pressed=true]") == ""
  tab.click("Keep improving")
  wait(20s)
  expect score(tab) == "84.1"

  tab.click("Forecast and targets")
  expect cover_settings(tab) == "0/0/0, off, off"
  tab.click("Restore the example")
  expect cover_settings(tab) == "0/0/0, on, on"
  tab.click("Undo")
  expect cover_settings(tab) == "0/0/0, off, off"
}

test "planning goes on when the browser can't save" {
  tab = open_tab("/")
  tab.set_storage_full(true)
  raise_phones(tab)
  raise_phones(tab)
  expect split_at(tab, 10) == "10/1/5"
  expect tab.has_text(css("body"), "save")
}

test "both screens fit a phone, where the board scrolls to the hour that's shown" {
  tab = open_tab("/")
  tab.resize(390, 800)
  tab.reload()
  shown = tab.bounding_box(css("[data-hour='13']"))
  expect 100.0 < shown.x and shown.x + shown.width < 390.0
  expect not tab.overflows_horizontally(css("html"))
  tab.click("Forecast and targets")
  expect not tab.overflows_horizontally(css("html"))
}

test "every tooltip on either screen is on something that the keyboard can reach" {
  tab = open_tab("/")
  set_opening_crew(tab, 4)
  tab.click(each("Plan the day", "Forecast and targets"))
  expect tab.count(css("[data-tip]")) > 0
  expect tab.texts(css("[data-tip]:not(button, a[href], input, select, [tabindex='0'])")) == []
}

test "whatever is clicked and typed, the page doesn't panic" {
  set_time_limit(180s)
  tab = open_tab("/")
  tab.run_random_steps(120)
  expect tab.is_visible("Phones, Chat or Email")
}
