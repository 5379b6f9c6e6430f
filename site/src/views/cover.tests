// Cover, as the board and the hour's panel show it.
import test_tabs { BrowserTab, css, open_tab }
import ./screen { hours_with, in_hour, paste_from_crew, score, set_minimum, show }

with test_tabs

fn panel_cover(tab: BrowserTab) -> Text { tab.texts(css(".hour-panel .cover b")).join("/") }

fn marks_at(tab: BrowserTab, hour: Int) -> List<Text> { tab.texts(in_hour(hour, ".cover-marks b")) }

test "the example is below cover at 13:00 alone, and no hour is short" {
  tab = open_tab("/")
  expect hours_with(tab, ".below") == "13:00" and hours_with(tab, ".short") == ""
  expect marks_at(tab, 13) == ["Below"]
  expect tab.texts(css(".hour-panel .cover li"))
    == ["Phones: cover 7", "Chat: cover 4", "Email: cover 0"]
  expect tab.texts(css(".hour-panel .below")) == ["Phones: cover 7"]
}

test "an hour's cover follows its customers, the minimums and its crew" {
  set_time_limit(120s)
  tab = open_tab("/")
  show(tab, "11:00")
  for (customers, expected) in [
    ("95\t44", "8/3/0"), ("96\t45", "9/4/0"), ("0\t0", "0/0/0"), ("94\t40", "8/3/0"),
  ] {
    paste_from_crew(tab, 3, "17\t{customers}")
    expect panel_cover(tab) == expected
  }

  set_minimum(tab, "phones", 2)
  set_minimum(tab, "chat", 2)
  set_minimum(tab, "email", 1)
  for (crew, expected, marks, heading) in [
    (12, "8/3/1", "Below", "12 people on duty"),
    (11, "8/2/1", "Below, 1 short", "11 people on duty, 1 short"),
    (8, "5/2/1", "Below, 4 short", "8 people on duty, 4 short"),
    (3, "2/1/0", "Below, 9 short", "3 people on duty, 9 short"),
    (0, "0/0/0", "12 short", "0 people on duty, 12 short"),
  ] {
    paste_from_crew(tab, 3, "{crew}")
    expect panel_cover(tab) == expected and marks_at(tab, 11).join(", ") == marks
    expect tab.texts(css(".hour-panel header p")) == [heading]
  }
}

test "a minimum marks the hours that are below it or short, and leaves the score alone" {
  tab = open_tab("/")
  set_minimum(tab, "email", 4)
  expect score(tab) == "86.8"
  expect hours_with(tab, ".below") == "08:00 09:00 11:00 12:00 13:00 14:00 17:00 18:00 19:00"
  expect hours_with(tab, ".short") == "13:00 18:00 19:00"
  expect tab.texts(css(".short")) == ["1 short", "1 short", "1 short"]
}

test "the marks fit their columns on a phone, however short the hour is" {
  tab = open_tab("/")
  tab.resize(320, 700)
  tab.click("Forecast and targets")
  tab.type("A call takes", "7200")
  paste_from_crew(tab, 0, "100\t9999\t9999")
  expect marks_at(tab, 8) == ["Below", "20,566 short"]
  place = tab.bounding_box(in_hour(8, ".cover-marks"))
  for mark in tab.bounding_boxes(in_hour(8, ".cover-marks b")) {
    expect place.y <= mark.y and mark.y + mark.height <= place.y + place.height
  }

  expect not tab.overflows_horizontally(in_hour(8, ".cover-marks"))
  expect not tab.overflows_horizontally(css("html"))
}
