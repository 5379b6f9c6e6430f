import test_tabs { BrowserTab, css, open_tab }
import ./screen {
  calls, enter, in_hour, on_duty, open_forecast, paste_at, readouts, score, set, set_opening_crew,
  show, split_at,
}

with test_tabs

test "the first hour shown has the best move, and gives the waits with more and fewer people" {
  tab = open_tab("/")
  expect tab.texts(css("#hour-title")) == ["13:00 to 14:00"]
  expect tab.texts(css(".part[data-channel=phones] li"))
    == ["4 Overloaded", "5 Overloaded", "6 Overloaded", "7 4m 2s", "8 1m 5s"]
  expect tab.texts(css(".part[data-channel=chat] li"))
    == ["3 Overloaded", "4 1m 24s", "5 5s", "6 <1s", "7 <1s"]
  expect tab.texts(css(".ladder [aria-current=true]")) == ["6 Overloaded", "5 5s"]
  expect tab.texts(css(".part p")) == [
    "74 calls: work for 6.2 people. The target takes 9.",
    "48 chats: work for 3.2 people. The target takes 5. Juggled, each lasts 9m 37s.",
    "16 waiting + 22 new = 30 answered + 8 carried on",
  ]
}

test "the panel says when a target takes more than any crew, and one chat at a time isn't juggled" {
  tab = open_forecast()
  enter(tab, 0, calls, "1200")
  set(tab, "Most chats at once", "1")
  tab.click("Plan the day")
  expect score(tab) == "34.6" and readouts(tab, "chat").starts_with("54m, ")
  show(tab, "08:00")
  expect tab.texts(css(".hour-panel header p")) == ["10 people on duty, 93 short"]
  expect tab.texts(css(".hour-panel .cover b")) == ["10", "0", "0"]
  expect tab.texts(css(".part p"))[..2] == [
    "1,200 calls: work for 100.0 people. The target takes over 100.",
    "14 chats: work for 1.9 people. The target takes 4.",
  ]
}

test "each move of one person shows what it's worth, and can be made" {
  tab = open_tab("/")
  show(tab, "10:00")
  expect tab.texts(css(".moves button")) == [
    "Chat → Phones −0.4",
    "Email → Phones +2.1",
    "Phones → Chat −1.9",
    "Email → Chat +0.1",
    "Phones → Email −2.0",
    "Chat → Email −2.5",
  ]
  tab.click("Move one person from email to phones")
  expect split_at(tab, 10) == "9/3/4" and score(tab) == "88.9"
}

test "the panel follows the handle that has the focus, and can't move people who aren't there" {
  tab = open_tab("/")
  tab.press_in("Phones and chat at 19:00", "end")
  expect tab.texts(css(".hour-panel header *")) == ["19:00 to 20:00", "8 people on duty"]
  expect tab.is_disabled("Move one person from email to chat")
  expect not tab.is_disabled("Move one person from phones to chat")
  expect tab.texts(css(".ladder .people")).join(" ") == "4 5 6 7 8 0 1 2 3 4"
}

test "the panel says who's where, even when the bands are too thin for their numbers" {
  tab = open_tab("/")
  set_opening_crew(tab, 100)
  show(tab, "18:00")
  expect tab.texts(css(".staffing li")) == ["6 on phones", "3 on chat", "1 on email"]
  tab.click("Move one person from email to phones")
  expect tab.texts(css(".staffing li")) == ["7 on phones", "3 on chat", "0 on email"]
}

fn staffing(tab: BrowserTab) -> Text { tab.texts(css(".staffing li")).join(", ") }

// The hour has no customers, so there are no waits to read the people from.
test "all three channels' people are in sight on a phone, for any crew on any channel" {
  set_time_limit(120s)
  tab = open_forecast()
  tab.resize(320, 700)
  for crew in [1, 23, 100] {
    paste_at(tab, 0, on_duty, "{crew}\t0\t0\t0")
    tab.click("Plan the day")
    for (boundary, key, expected) in [
      ("Phones and chat", "end", "{crew} on phones, 0 on chat, 0 on email"),
      ("Phones and chat", "home", "0 on phones, {crew} on chat, 0 on email"),
      ("Chat and email", "home", "0 on phones, 0 on chat, {crew} on email"),
    ] {
      tab.press_in("{boundary} at 08:00", key)
      expect staffing(tab) == expected
      expect not tab.overflows_horizontally(css(".staffing"))
      expect not tab.overflows_horizontally(css("html"))
    }

    tab.click("Forecast and targets")
  }

  set_opening_crew(tab, 0)
  expect staffing(tab) == "0 on phones, 0 on chat, 0 on email"
}

// The example's largest crew is 17, so a person is 16 pixels high.
test "who's where follows a drag, and goes back if it's called off" {
  tab = open_tab("/")
  tab.point_at(in_hour(10, ".crew"), 25.0, 9.0 * 16.0)
  tab.pointer_down()
  tab.point_at(in_hour(10, ".crew"), 25.0, 5.0 * 16.0)
  expect staffing(tab) == "12 on phones, 0 on chat, 4 on email"
  tab.press("escape")
  expect staffing(tab) == "8 on phones, 3 on chat, 5 on email"
}

test "the bars are as tall as the waits" {
  tab = open_tab("/")
  bars = tab.bounding_boxes(css(".part[data-channel=phones] .bar")).map(bar => bar.height - 2.0)
  expect (bars[4] / bars[3]).is_near(65.0 / 241.8, 0.01)
}
