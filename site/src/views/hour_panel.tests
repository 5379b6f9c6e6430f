import test_tabs { css, open_tab, wait }
import ./screen { set_opening_crew, split_at }

with test_tabs

test "the first hour shown has the best move, and gives the waits with more and fewer people" {
  tab = open_tab("/")
  expect tab.texts(css("#hour-title")) == ["13:00 to 14:00"]
  expect tab.texts(css(".part[data-channel=phones] li"))
    == ["4 Overloaded", "5 Overloaded", "6 Overloaded", "7 4m 2s", "8 1m 5s"]
  expect tab.texts(css(".part[data-channel=chat] li"))
    == ["3 Overloaded", "4 1m 24s", "5 5s", "6 <1s", "7 <1s"]
  expect tab.texts(css(".ladder [aria-current=true]")) == ["6 Overloaded", "5 5s"]
  expect tab.texts(css(".part p")) == [
    "74 calls: work for 6.2 people. The target takes 9.",
    "48 chats: work for 3.2 people. The target takes 5. Juggled, each lasts 9m 37s.",
    "16 waiting + 22 new = 30 answered + 8 carried on",
  ]
}

test "each move of one person shows what it's worth, and can be made" {
  tab = open_tab("/")
  tab.click("10:00")
  expect tab.texts(css(".moves button")) == [
    "Chat → Phones −0.4",
    "Email → Phones +2.1",
    "Phones → Chat −1.9",
    "Email → Chat +0.1",
    "Phones → Email −2.0",
    "Chat → Email −2.5",
  ]
  tab.click("Move one person from email to phones")
  expect split_at(tab, 10) == ["9", "3", "4"] and tab.texts(css(".score b")) == ["88.9"]
}

test "the panel follows the handle that has the focus, and can't move people who aren't there" {
  tab = open_tab("/")
  tab.press_in("Phones and chat at 19:00", "end")
  expect tab.texts(css(".hour-panel header *")) == ["19:00 to 20:00", "8 people on duty"]
  expect tab.is_disabled("Move one person from email to chat")
  expect not tab.is_disabled("Move one person from phones to chat")
  expect tab.texts(css(".ladder .people")).join(" ") == "4 5 6 7 8 0 1 2 3 4"
}

test "the panel says who's where, even when the bands are too thin for their numbers" {
  tab = open_tab("/")
  set_opening_crew(tab, 100)
  tab.click("18:00")
  expect tab.texts(css(".staffing li")) == ["6 on phones", "3 on chat", "1 on email"]
  tab.click("Move one person from email to phones")
  expect tab.texts(css(".staffing li")) == ["7 on phones", "3 on chat", "0 on email"]
}

test "the bars are as tall as the waits" {
  tab = open_tab("/")
  bars = tab.bounding_boxes(css(".part[data-channel=phones] .bar")).map(bar => bar.height - 2.0)
  expect (bars[4] / bars[3]).is_near(65.0 / 241.8, 0.01)
}
