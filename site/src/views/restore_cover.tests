import test_tabs { BrowserTab, css, open_tab, wait }
import ./screen {
  flip_switches, hours_with, improved_two_off, open_largest_desk, open_two_off, score, set_minimum,
  show, splits,
}

with test_tabs

fn offer(tab: BrowserTab) -> List<Text> { tab.texts(css(".restore-cover :is(p, button)")) }

test "Restore cover shows its score, mends the example's one hour, and comes back after a move" {
  tab = open_tab("/")
  before = splits(tab)
  expect offer(tab) == ["1 hour is below cover.", "Score if restored: 86.8 → 88.9", "Restore cover"]
  tab.click("Restore cover")
  expect splits(tab) == before.replace("6/5/3", "7/5/2") and score(tab) == "88.9"
  expect offer(tab) == ["No hour is below cover."] and hours_with(tab, ".below") == ""

  show(tab, "13:00")
  tab.click("Move one person from phones to email")
  expect hours_with(tab, ".below") == "13:00" and tab.is_visible("Restore cover")
}

test "with no move to advise, Restore cover and Keep improving are still offered, each as one step" {
  set_time_limit(120s)
  tab = open_two_off()
  flip_switches(tab, ["phones", "chat"])
  tab.click("Keep improving")
  wait(20s)
  uncovered = splits(tab)
  expect [3, 9, 11].map(i => uncovered.split(' ').list()[i]) == ["0/4/11", "0/4/7", "0/2/4"]
  expect not tab.is_visible("Keep improving") and not tab.is_visible("Restore cover")

  flip_switches(tab, ["phones", "chat"])
  expect splits(tab) == uncovered and hours_with(tab, ".below") == "11:00 17:00 19:00"
  expect tab.count(css(".instruction")) == 0 and not tab.is_visible("Make this move")
  expect offer(tab)
    == ["3 hours are below cover.", "Score if restored: 84.1 → 71.5", "Restore cover"]
  tab.click("Restore cover")
  expect score(tab) == "71.5"
  expect splits(tab)
    == uncovered.replace("0/4/11", "8/4/3").replace("0/4/7", "5/4/2").replace("0/2/4", "3/2/1")
  tab.click("Undo")
  expect splits(tab) == uncovered

  tab.click("Keep improving")
  expect hours_with(tab, ".below") == "" and tab.is_focused("Stop")
  wait(20s)
  expect splits(tab) == improved_two_off and score(tab) == "79.0"
  tab.click("Undo")
  expect splits(tab) == uncovered and tab.is_visible("Restore cover")
}

test "a minimum comes before a switch, so restoring a short hour may leave an overload" {
  tab = open_tab("/")
  set_minimum(tab, "email", 4)
  tab.click("Restore cover")
  expect splits(tab) == "5/1/4 8/2/4 8/3/5 10/3/4 7/3/4 7/3/4 9/3/4 10/3/4 8/3/4 6/3/4 4/2/4 3/1/4"
  expect score(tab) == "69.4" and hours_with(tab, ".below") == ""
  expect hours_with(tab, ".short") == "13:00 18:00 19:00"
  expect tab.texts(css(".short")) == ["1 short", "1 short", "1 short"]
  expect hours_with(tab, ".readout.overloaded[data-channel=chat]") == "13:00 18:00 19:00"
}

test "the largest desk has its cover as soon as Keep improving starts, even if it's stopped" {
  set_time_limit(120s)
  tab = open_largest_desk()
  expect offer(tab)[0] == "24 hours are below cover."
  tab.click("Keep improving")
  tab.click("Stop")
  expect offer(tab) == ["No hour is below cover."]
  expect tab.texts(css(".score .note")) == ["No hour is overloaded"]
}

test "the offer takes no more room as it comes, so it doesn't push the move buttons down" {
  set_time_limit(120s)
  tab = open_tab("/")
  tab.resize(each(320, 390, 420, 1400), 3000)
  tab.click("Restore cover")
  show(tab, "13:00")
  before = tab.bounding_box(css(".restore-cover"))
  tab.click("Move one person from phones to email")
  expect tab.is_visible("Restore cover") and tab.bounding_box(css(".restore-cover")) == before
}
