import test_tabs { css, open_tab }
import ./screen { split_at }

with test_tabs

test "the best move is named with its gain and its cost, and does what it says" {
  tab = open_tab("/")
  expect tab.texts(css(".instruction")) == ["At 13:00, move 1 person from email to phones."]
  expect tab.texts(css(".suggestion dt"))
    == ["Phone wait", "Emails left at 14:00", "Emails left at closing", "Score"]
  expect tab.texts(css(".suggestion dd"))
    == ["Overloaded → 4m 2s", "8 → 18", "0 → 0", "86.8 → 88.9"]
  expect tab.count(css("[data-hour='13'] .pointer")) == 1 and tab.count(css(".pointer")) == 1

  tab.click("Make this move")
  expect split_at(tab, 13) == ["7", "5", "2"]
  expect tab.texts(css(".score p")) == ["88.9 of 100", "No hour is overloaded"]
  expect tab.texts(css(".instruction")) == ["At 10:00, move 1 person from email to phones."]
}

test "following the advice to its end says that no single move helps" {
  tab = open_tab("/")
  for _ in 0..12 { tab.click("Make this move") }

  expect tab.texts(css(".suggestion h2")) == ["No single move helps"]
  expect tab.texts(css(".score b")) == ["97.3"] and tab.count(css(".pointer")) == 0
}
