import test_tabs { BrowserTab, css, open_tab, wait }
import ./screen {
  close_at, flip_switches, hours_with, in_hour, open_window, paste_from_crew, phone, press_keys,
  readouts, score, show, shown, split_at, splits,
}

with test_tabs

const level_day = "5/2/7 8/3/3 8/3/3 10/4/0 8/4/2 6/5/3 9/4/1 10/3/1 8/3/3 7/3/4 6/3/5 4/2/8"

fn level_the_crew(tab: BrowserTab) { paste_from_crew(tab, 0, List.filled(12, "14").join("\n")) }

// It's reloaded, so there's nothing to undo and no hour has been chosen.
fn open_level_day() -> BrowserTab {
  tab = open_tab("/")
  level_the_crew(tab)
  tab.reload()
  expect splits(tab) == level_day and score(tab) == "86.8"
  tab
}

fn choose(tab: BrowserTab, time: Str) { tab.type("Last hour", time) }

fn choices(tab: BrowserTab) -> Text { tab.texts(css(".copy-split option")).join(" ") }

fn preview(tab: BrowserTab) -> Text { tab.texts(css("#copy-score b")).join(" ") }

fn exceptions(tab: BrowserTab) -> List<Text> { tab.texts(css(".exception")) }

test "a copy to the next hour gives the score that it showed, and can be undone and redone" {
  tab = open_tab("/")
  before = splits(tab)
  show(tab, "12:00")
  expect choices(tab) == "13:00 14:00 15:00 16:00 17:00 18:00 19:00"
  expect tab.value("Last hour") == "13" and exceptions(tab) == []
  expect tab.texts(css("#copy-score")) == ["Score if copied: 86.8 → 90.4"]
  tab.click("Copy")
  expect splits(tab) == before.replace("6/5/3", "8/4/2") and tab.is_visible("1 hour changed.")
  expect readouts(tab, "phones").split(',').list()[5] == " 1m 5s"
  expect score(tab) == "90.4" and hours_with(tab, ".below") == "" and tab.is_disabled("Copy")
  expect hours_with(tab, ".pointer") == "10:00" and shown(tab) == "12:00"
  tab.click("Undo")
  expect splits(tab) == before and score(tab) == "86.8"
  tab.click("Redo")
  expect score(tab) == "90.4"
}

test "choosing changes only the score that's shown, and a long copy is one step for Undo" {
  tab = open_level_day()
  show(tab, "09:00")
  expect tab.value("Last hour") == "10" and tab.is_disabled("Copy")
  choose(tab, "11:00")
  expect preview(tab) == "81.0"
  choose(tab, "16:00")
  expect preview(tab) == "72.9" and splits(tab) == level_day and tab.is_disabled("Undo")
  tab.click("Copy")
  expect splits(tab) == "5/2/7 {"8/3/3 ".repeat(8)}7/3/4 6/3/5 4/2/8" and score(tab) == "72.9"
  expect tab.is_visible("5 hours changed.") and hours_with(tab, ".below") == "13:00"
  expect hours_with(tab, ".readout.overloaded[data-channel=chat]") == "13:00"
  tab.click("Undo")
  expect splits(tab) == level_day and tab.is_disabled("Undo")
}

test "the choice starts again with each hour that's shown, and the last hour has none" {
  tab = open_level_day()
  show(tab, "09:00")
  choose(tab, "16:00")
  show(tab, "12:00")
  expect tab.value("Last hour") == "13" and preview(tab) == "90.3"
  show(tab, "09:00")
  expect tab.value("Last hour") == "10"
  show(tab, "18:00")
  expect choices(tab) == "19:00" and tab.count(css(".copy-split")) == 1
  show(tab, "19:00")
  expect tab.count(css(".copy-split")) == 0
}

test "a copy stops at closing time, and leaves the closed hours as they were" {
  tab = open_level_day()
  close_at(tab, "16:00")
  expect score(tab) == "78.4"
  show(tab, "12:00")
  expect choices(tab) == "13:00 14:00 15:00"
  choose(tab, "15:00")
  tab.click("Copy")
  expect tab.is_visible("3 hours changed.") and score(tab) == "79.9"
  close_at(tab, "20:00")
  expect score(tab) == "87.2" and splits(tab).ends_with("8/4/2 8/3/3 7/3/4 6/3/5 4/2/8")
}

test "on a phone, a tap copies beyond the edge of the screen, and changes no saved plan" {
  tab = open_window(phone)
  level_the_crew(tab)
  tab.type("Name for this plan", "Level")
  tab.tap("Save plan")
  tab.tap(css(".time", text: "14:00"))
  choose(tab, "19:00")
  expect not tab.overflows_horizontally(css("html, .copy-split"))
  tab.tap("Copy")
  expect tab.is_visible("5 hours changed.") and score(tab) == "80.5"
  expect splits(tab) == "5/2/7 8/3/3 8/3/3 10/4/0 8/4/2 6/5/3{" 9/4/1".repeat(6)}"
  expect readouts(tab, "email").ends_with(", 88")
  expect tab.texts(css("tr:has(.unsaved) .total")) == ["80.5"]
  expect tab.texts(css("tr:has([aria-label='Open Level']) .total")) == ["86.8"]
}

test "hours with other crews are fitted, and the panel says so" {
  tab = open_tab("/")
  show(tab, "12:00")
  choose(tab, "19:00")
  expect exceptions(tab)
    == ["Where the crew differs, email takes the difference, then chat, then phones."]
  promised = preview(tab)
  tab.click("Copy")
  expect splits(tab) == "5/2/3 8/3/3 8/3/5 10/4/3 8/4/2 8/4/2 8/4/4 8/4/5 8/4/3 8/4/1 8/2/0 8/0/0"
  expect tab.is_visible("7 hours changed.") and score(tab) == promised and tab.is_disabled("Copy")
}

test "a locked hour can be copied from, but is passed over and isn't counted" {
  tab = open_level_day()
  tab.click("Lock 13:00")
  tab.click("Lock 12:00")
  expect tab.is_disabled("Copy") and exceptions(tab) == ["Locked hours are kept."]
  choose(tab, "15:00")
  promised = preview(tab)
  tab.click("Copy")
  expect splits(tab) == level_day.replace("9/4/1 10/3/1", "8/4/2 8/4/2")
  expect tab.is_visible("2 hours changed.") and score(tab) == promised
}

test "the panel stays on the hour that was copied, though it was only following the advice" {
  tab = open_tab("/")
  tab.click("Make this move")
  tab.reload()
  expect hours_with(tab, ".pointer") == "10:00" and shown(tab) == "10:00"
  choose(tab, "13:00")
  tab.click("Copy")
  expect hours_with(tab, ".pointer") == "13:00" and shown(tab) == "10:00"
}

test "a copy stops Keep improving, and is undone apart from it" {
  tab = open_tab("/")
  tab.click("Keep improving")
  (improved, promised) = (splits(tab), preview(tab))
  expect tab.is_visible("Stop")
  tab.click("Copy")
  wait(10s)
  expect score(tab) == promised and tab.is_visible("Keep improving")
  tab.click("Undo")
  expect splits(tab) == improved
}

test "the score that's shown follows a drag, and is the one that a copy during the drag gives" {
  tab = open_tab("/")
  show(tab, "12:00")
  tab.hover("Phones and chat at 12:00")
  tab.pointer_down()
  tab.point_at(in_hour(12, ".crew"), 25.0, 0.0)
  (dragged, promised) = (splits(tab), preview(tab))
  expect split_at(tab, 12) == "14/0/0" and promised != "90.4"
  tab.press_in("Copy", "enter")
  tab.pointer_up()
  expect splits(tab) == dragged.replace("6/5/3", "14/0/0") and score(tab) == promised
  tab.click("Undo")
  expect splits(tab) == dragged
}

test "the offer follows another tab's changes, even one that closes the chosen hour" {
  (tab, other) = (open_level_day(), open_tab("/"))
  show(tab, "12:00")
  choose(tab, "15:00")
  expect preview(tab) == "87.2"
  close_at(other, "16:00")
  expect tab.value("Last hour") == "15" and preview(tab) == "79.9"
  close_at(other, "15:00")
  expect tab.value("Last hour") == "13" and choices(tab) == "13:00 14:00"
  other.click("Undo")
  expect tab.value("Last hour") == "15" and preview(tab) == "79.9"
  other.click("Redo")
  tab.click("Copy")
  close_at(other, "20:00")
  expect splits(other) == level_day.replace("6/5/3", "8/4/2")
}

// A day of 12 hours has fewer stops than this.
fn tab_to(tab: BrowserTab, target: Str, key: Str = "tab") {
  for _ in 0..80 {
    tab.press(key)
    if tab.is_focused(target) { return }
  }

  panic("the keys didn't reach {target}")
}

test "the keyboard alone reaches the copy from either end of the page, and it outlasts a reload" {
  set_time_limit(120s)
  tab = open_level_day()
  tab_to(tab, "Copy", key: each("tab", "shift+tab"))
  expect shown(tab) == "13:00"
  tab.press("enter")
  expect splits(tab) == level_day.replace("9/4/1", "6/5/3") and score(tab) == "82.4"
  expect hours_with(tab, ".below") == "13:00 14:00" and tab.is_focused(css(".copy-split"))
  tab.reload()
  expect split_at(tab, 14) == "6/5/3"
}

test "the keyboard alone sets any hour, copies it to a later one, and undoes that" {
  set_time_limit(120s)
  tab = open_level_day()
  tab_to(tab, css(".time", text: "11:00"))
  tab.press("enter")
  tab_to(tab, "Phones and chat at 11:00")
  press_keys(tab, "right up")
  tab_to(tab, "Last hour")
  press_keys(tab, "down down tab space")
  expect splits(tab) == level_day.replace("8/4/2 6/5/3 9/4/1 10/3/1", "9/3/2 9/3/2 9/3/2 9/3/2")
  tab.press("ctrl+z")
  expect splits(tab) == level_day.replace("8/4/2", "9/3/2")
}

// The advice is above the panel, and the move buttons are just above Copy.
test "a double click makes one copy and no move, though the copy brings the advice back" {
  set_time_limit(120s)
  tab = open_tab("/")
  tab.resize(each(390, 1400), 2400)
  flip_switches(tab, ["phones", "chat"])
  tab.click("Keep improving")
  wait(20s)
  show(tab, "12:00")
  choose(tab, "19:00")
  (improved, promised) = (splits(tab), preview(tab))
  expect hours_with(tab, ".pointer") == ""
  tab.hover("Copy")
  for _ in 0..2 {
    tab.pointer_down()
    tab.pointer_up()
    wait(150ms)
  }

  expect score(tab) == promised and hours_with(tab, ".pointer") != ""
  tab.click("Undo")
  expect splits(tab) == improved
}
