import test_tabs { css, open_tab, wait }
import ./screen {
  flip_switches, hours_with, improved_two_off, in_hour, on_duty, open_forecast, open_largest_desk,
  open_two_off, paste_at, plan_one_hour_on_chat, score, set, set_hours, set_minimum, show, split_at,
  splits, staff_on,
}

with test_tabs

test "the best move is named with its gain and its cost, and does what it says" {
  tab = open_tab("/")
  expect tab.texts(css(".instruction")) == ["At 13:00, move 1 person from email to phones."]
  expect tab.texts(css(".suggestion dt"))
    == ["Phone wait", "Emails left at 14:00", "Emails left at closing", "Score"]
  expect tab.texts(css(".suggestion dd"))
    == ["Overloaded → 4m 2s", "8 → 18", "0 → 0", "86.8 → 88.9"]
  expect tab.count(in_hour(13, ".pointer")) == 1 and tab.count(css(".pointer")) == 1

  tab.click("Make this move")
  expect split_at(tab, 13) == "7/5/2"
  expect tab.texts(css(".score p")) == ["88.9 of 100", "No hour is overloaded"]
  expect tab.texts(css(".instruction")) == ["At 10:00, move 1 person from email to phones."]
}

test "following the advice to its end says that no single move helps" {
  tab = open_tab("/")
  for _ in 0..12 { tab.click("Make this move") }

  expect tab.texts(css(".suggestion h2")) == ["No single move helps"]
  expect score(tab) == "97.3" and tab.count(css(".pointer")) == 0
}

test "Keep improving makes every helpful move, as one step for Undo" {
  tab = open_tab("/")
  tab.click("Keep improving")
  wait(10s)
  expect staff_on(tab, "phones") == "5 8 10 11 9 9 10 9 8 7 5 4"
  expect staff_on(tab, "chat") == "2 2 3 4 4 4 4 3 3 4 3 2"
  expect tab.texts(css(".suggestion h2")) == ["No single move helps"]
  tab.click("Undo")
  expect score(tab) == "86.8" and tab.is_disabled("Undo")
}

const keeps_within = "Advice keeps within the cover and locks, which rule out some moves."

test "with two off, advice keeps the phones covered until their switch and minimum are off" {
  set_time_limit(120s)
  tab = open_two_off()
  expect score(tab) == "68.5" and hours_with(tab, ".below") == "13:00 18:00"
  tab.click("Keep improving")
  wait(20s)
  expect tab.texts(css(".score p")) == ["79.0 of 100", "No hour is overloaded"]
  expect splits(tab) == improved_two_off
  tab.click("Undo")
  expect score(tab) == "68.5"
  tab.click("Redo")
  expect score(tab) == "79.0"
  expect tab.count(css(".instruction")) == 0 and tab.is_visible(keeps_within)

  flip_switches(tab, ["phones"])
  expect tab.texts(css(".instruction")) == ["At 11:00, move 11 people from phones to email."]
  expect tab.texts(css(".suggestion dd")).last() == "79.0 → 80.6"
  set_minimum(tab, "phones", 2)
  expect tab.count(css(".instruction")) == 0 and tab.is_visible(keeps_within)
}

test "without cover, advice goes by the score alone, so it may empty the channel that weighs most" {
  set_time_limit(120s)
  tab = open_two_off()
  flip_switches(tab, ["phones", "chat"])
  tab.click("Keep improving")
  wait(20s)
  expect tab.texts(css(".suggestion h2")) == ["No single move helps"]
  show(tab, "11:00")
  expect tab.texts(css(".staffing li"))[0] == "0 on phones"
  expect score(tab) == "84.1" and not tab.is_visible(keeps_within)
}

type Interruption = stop | escape | undo | own_move | other_tab

test "improving stops for good when it's interrupted" {
  set_time_limit(120s)
  interruption = each(Interruption.stop, :escape, :undo, :own_move, :other_tab)
  tab = open_tab("/")
  tab.click("Keep improving")
  wait(500ms)
  expect score(tab) == "91.0"
  match interruption {
    :stop => tab.click("Stop")
    :escape => tab.press("escape")
    :undo => tab.click("Undo")
    :own_move => tab.press_in("Phones and chat at 08:00", "up")
    :other_tab => open_tab("/").press_in("Phones and chat at 08:00", "up")
  }

  plan = staff_on(tab, "phones")
  wait(10s)
  expect staff_on(tab, "phones") == plan and tab.is_visible("Keep improving")
}

test "opening the other screen stops Keep improving, which is still one step for Undo" {
  tab = open_tab("/")
  tab.click("Keep improving")
  wait(500ms)
  plan = splits(tab)
  expect tab.is_visible("Stop")
  tab.click("Forecast and targets")
  wait(5s)
  tab.click("Plan the day")
  expect splits(tab) == plan and tab.is_visible("Keep improving")
  tab.click("Undo")
  expect score(tab) == "86.8" and tab.is_disabled("Undo")
}

test "a group is advised when one person is too few, and no move once every target is met" {
  tab = open_forecast()
  set_hours(tab, 10, 11)
  paste_at(tab, 0, on_duty, "40\t200\t0\t0")
  tab.click("Plan the day")

  // These calls are work for 16.7 people, and the target takes 21. There are 8 on phones.
  expect tab.texts(css(".suggestion h2")) == ["One person isn't enough"]
  expect tab.texts(css(".instruction")) == ["At 10:00, move 13 people from email to phones."]
  tab.click("Make this move")
  expect tab.texts(css(".suggestion h2")) == ["Every target is met"]
  expect tab.texts(css(".tile .note"))
    == ["No hour is overloaded", "Met in every hour", "No chats today", "Met in every hour"]
}

test "a group is advised when only its size helps" {
  tab = open_forecast()
  set(tab, "Weight of chat", "5")
  plan_one_hour_on_chat(tab, "10\t37\t76\t0")
  expect tab.texts(css(".instruction")) == ["At 08:00, move 4 people from chat to phones."]
  expect tab.texts(css(".suggestion dd"))
    == ["Overloaded → 2m 58s", "<1s → 1m 16s", "0 → 0", "50.0 → 77.3"]
  tab.click("Make this move")
  expect tab.texts(css(".suggestion h2")) == ["No single move helps"]
}

test "the best group is advised, though a smaller one helps too" {
  tab = open_tab("/")
  plan_one_hour_on_chat(tab, "10\t30\t75\t0")
  expect tab.texts(css(".instruction")) == ["At 08:00, move 4 people from chat to phones."]
  expect tab.texts(css(".suggestion dd"))
    == ["Overloaded → 1m 4s", "<1s → 1m 4s", "0 → 0", "37.5 → 92.0"]
}

test "of the groups that score the same, the smallest is advised" {
  tab = open_tab("/")
  plan_one_hour_on_chat(tab, "12\t50\t0\t0")
  expect tab.texts(css(".instruction")) == ["At 08:00, move 7 people from chat to phones."]
  expect tab.texts(css(".suggestion dd")).last() == "0.0 → 100.0"
}

test "the largest desk is improved from nothing until no hour is overloaded" {
  set_time_limit(180s)
  tab = open_largest_desk()

  // With the switches on, restoring cover would end the overloads before any advice was needed.
  flip_switches(tab, ["phones", "chat"])
  expect tab.texts(css(".score .note")) == ["24 hours overloaded"]
  tab.click("Keep improving")
  wait(30s)
  expect tab.texts(css(".score .note")) == ["No hour is overloaded"]
}

test "a move between the live channels gives both waits" {
  tab = open_tab("/")
  for _ in 0..5 { tab.click("Make this move") }

  expect tab.texts(css(".instruction")) == ["At 13:00, move 1 person from chat to phones."]
  expect tab.texts(css(".suggestion dt"))[..2] == ["Phone wait", "Chat wait"]
  expect tab.texts(css(".suggestion dd")) == ["1m 5s → 24s", "5s → 1m 24s", "0 → 0", "95.2 → 95.9"]
}
