import test_tabs { BrowserTab, css, open_tab }
import ./screen { close_at, score, set_opening_crew, split_at, splits }

with test_tabs

fn names(tab: BrowserTab) -> List<Text> { tab.texts(css(".name")) }

fn scores(tab: BrowserTab) -> List<Text> { tab.texts(css(".total")) }

fn save_as(tab: BrowserTab, name: Str) {
  tab.type("Name for this plan", name)
  tab.press("enter")
}

test "plans are listed with their figures, best first" {
  tab = open_tab("/")
  expect tab.texts(css(".saved-plans tbody tr:has(.name)")) == [
    "Unsaved plan Best On the board 86.8 62% 84% 100% 1 hour 1 hour 0",
    "Email can wait 86.6 84% 87% 34% 0 hours 0 hours 80 Open",
    "Fixed teams 57.1 35% 49% 93% 5 hours 5 hours 20 Open",
  ]
  tab.click("Calls")
  expect scores(tab) == ["57.1", "86.8", "86.6"]
}

test "every column and button is in sight in a window 1,024 pixels wide" {
  tab = open_tab("/")
  tab.resize(1024, 768)
  (panel, last) = (tab.bounding_box(css(".saved-plans")), tab.bounding_box("Delete Fixed teams"))
  expect last.x + last.width < panel.x + panel.width
}

test "on a phone, each plan's figures leave room for their labels" {
  tab = open_tab("/")
  tab.resize(390, 800)
  (name, total) = (tab.bounding_boxes(css(".name"))[0], tab.bounding_boxes(css(".total"))[0])
  expect total.y > name.y + name.height and total.x > name.x + 80.0
}

test "a saved plan outlasts later changes and a reload, and can be opened again" {
  tab = open_tab("/")
  save_as(tab, "  Monday ")
  expect names(tab) == ["Monday Best On the board", "Email can wait", "Fixed teams"]
  tab.click("Make this move")
  tab.reload()
  expect names(tab) == ["Unsaved plan Best On the board", "Monday", "Email can wait", "Fixed teams"]
  expect scores(tab) == ["88.9", "86.8", "86.6", "57.1"]
  tab.click("Open Monday")
  expect split_at(tab, 13) == "6/5/3" and tab.is_disabled("Open Monday")
  tab.click("Undo")
  expect split_at(tab, 13) == "7/5/2"
}

test "a blank name gets a number, and a name that's taken replaces that plan" {
  tab = open_tab("/")
  tab.click("Save plan")
  tab.click("Make this move")
  save_as(tab, " ")
  expect names(tab)[..2] == ["Plan 2 Best On the board", "Plan 1"]
  tab.type("Name for this plan", "fixed TEAMS")
  tab.click("Replace plan")
  expect scores(tab) == ["88.9", "88.9", "86.8", "86.6"]
}

test "a deleted plan is gone until Undo brings it back" {
  tab = open_tab("/")
  tab.click("Delete Fixed teams")
  tab.click("Delete Email can wait")
  expect names(tab) == ["Unsaved plan On the board"]
  expect tab.is_visible("Save this plan, and then try another to compare it with.")
  tab.click("Undo")
  expect scores(tab) == ["86.8", "86.6"]
}

test "new weights rank the saved plans afresh" {
  tab = open_tab("/")
  tab.click("Forecast and targets")
  tab.type("Weight of email", "1")
  tab.click("Plan the day")
  expect names(tab) == ["Email can wait Best", "Unsaved plan On the board", "Fixed teams"]
}

test "a plan that was saved for another crew is fitted to this one, and isn't harmed by that" {
  tab = open_tab("/")
  set_opening_crew(tab, 4)
  tab.click("Open Fixed teams")
  expect split_at(tab, 8) == "4/0/0"
  expect names(tab).has("Fixed teams On the board Fitted to this crew")

  set_opening_crew(tab, 10)
  tab.click("Open Fixed teams")
  expect split_at(tab, 8) == "7/3/0" and names(tab).has("Fixed teams On the board")
}

test "what fitting does to a plan can be read without a mouse" {
  note = "A fitted plan was saved for another crew. The difference is taken up by email, then chat, then phones."
  tab = open_tab("/")
  expect not tab.is_visible(note)
  set_opening_crew(tab, 4)
  expect tab.is_visible(note)
}

test "a plan's shape is a small picture of its own splits" {
  tab = open_tab("/")
  bars = tab.bounding_boxes(css("tr:nth-child(3 of :has(.name)) .shape [data-channel=phones]"))
  tallest = tab.bounding_boxes(css(".shape"))[0].height
  expect bars.size == 12 and bars.all(bar => bar.height.is_near(tallest * 7.0 / 17.0, 0.1))
}

test "a percentage is marked when it's under its own channel's target" {
  tab = open_tab("/")
  expect tab.texts(css("td .warning")) == ["62%", "34%", "35%", "49%"]
  tab.click("Forecast and targets")
  tab.type("Calls to answer", "30")
  tab.click("Plan the day")
  expect tab.texts(css("td .warning")).sorted() == ["34%", "49%"]
}

test "a double click saves the plan once" {
  tab = open_tab("/")
  tab.type("Name for this plan", "Monday")
  tab.double_click("Save plan")
  expect names(tab) == ["Monday Best On the board", "Email can wait", "Fixed teams"]
}

test "two tabs that save and delete in turn keep each other's plans" {
  (first, second) = (open_tab("/"), open_tab("/"))
  first.type("Name for this plan", "Monday")
  second.click("Make this move")
  save_as(second, "Tuesday")
  second.click("Delete Fixed teams")
  first.click("Open Email can wait")
  first.click("Delete Email can wait")
  first.click("Save plan")
  for tab in [first, second] {
    expect names(tab) == ["Tuesday Best", "Monday On the board"]
    expect scores(tab) == ["88.9", "86.6"]
  }
}

const locks_note = "Locked hours are kept. Each plan is shown as it would open, with those hours as they are on the board."

test "plans are compared and opened round the locked hours, and stay as they were saved" {
  tab = open_tab("/")
  locks = ["08:00", "09:00", "10:00", "11:00"].map(hour => "Lock {hour}")
  for lock in locks { tab.click(lock) }

  expect tab.is_visible(locks_note)
  expect names(tab) == ["Email can wait Best", "Unsaved plan On the board", "Fixed teams"]
  expect scores(tab) == ["93.0", "86.8", "66.1"]
  expect tab.texts(css(".saved-plans tbody td:nth-child(8)")) == ["0 hours", "1 hour", "3 hours"]

  tab.click("Open Fixed teams")
  opened = splits(tab)
  expect score(tab) == "66.1" and opened.starts_with("5/2/3 8/3/3 8/3/5 10/4/3 7/3/4 ")
  expect names(tab) == ["Email can wait Best", "Fixed teams", "Unsaved plan On the board"]
  expect tab.has_text(css(".toasts"), "is on the board, apart from locked hours")
  tab.click("Open Fixed teams")
  expect tab.has_text(css(".toasts"), "only in locked hours, so nothing changed")

  for lock in locks { tab.click(lock) }

  expect splits(tab) == opened and not tab.is_visible(locks_note)
  expect names(tab) == ["Email can wait Best", "Unsaved plan On the board", "Fixed teams"]
  expect scores(tab) == ["86.6", "66.1", "57.1"]
}

test "a lock on a closed hour isn't mentioned with the plans" {
  tab = open_tab("/")
  tab.click("Lock 19:00")
  expect tab.is_visible(locks_note)
  close_at(tab, "19:00")
  expect not tab.is_visible(locks_note)
}
