// The figures for the example desk were worked out separately, from Erlang C's closed formula, a
// sum over every length of the chat queue, and by following each email.
import test_tabs { css, open_tab }
import ./screen { in_hour, paste_from_crew, readouts, staff_on }

with test_tabs

test "the board shows who is on each channel in each hour" {
  tab = open_tab("/")
  expect tab.texts(css(".time")).join(" ")
    == "08:00 09:00 10:00 11:00 12:00 13:00 14:00 15:00 16:00 17:00 18:00 19:00"
  expect staff_on(tab, "phones") == "5 8 8 10 8 6 9 10 8 7 6 4"
  expect staff_on(tab, "chat") == "2 3 3 4 4 5 4 3 3 3 3 2"
  expect staff_on(tab, "email") == "3 3 5 3 2 3 3 4 4 3 1 2"
}

test "a channel with nobody on it has no number" {
  tab = open_tab("/")
  tab.press_in("Phones and chat at 10:00", "end")
  expect tab.texts(in_hour(10, ".band")) == ["16", "", ""]
  paste_from_crew(tab, 2, "0")
  expect tab.texts(in_hour(10, ".band")) == ["", "", ""]
}

test "the board shows each hour's waits, and the email that's left" {
  tab = open_tab("/")
  expect readouts(tab, "phones")
    == "46s, 25s, 5m 36s, 52s, 1m 37s, Overloaded, 58s, 16s, 30s, 26s, 17s, 36s"
  expect readouts(tab, "chat")
    == "10s, 6s, 1m 25s, 15s, 36s, 5s, 23s, 2m 20s, 1m 25s, 3m 56s, 31s, 1m 18s"
  expect readouts(tab, "email") == "22, 26, 12, 12, 16, 8, 4, 0, 0, 0, 2, 0"
}

test "only the hours that miss their target are marked, and an overloaded one has no figure" {
  tab = open_tab("/")
  expect tab.texts(css(".missed[data-channel=phones] small")).join(" ") == "75% 28% 67% 56% 66% 78%"
  expect tab.texts(css(".missed[data-channel=chat] small")).join(" ") == "77% 68% 77% 57%"
  expect tab.texts(css(".readout.overloaded")) == ["Phone wait: Overloaded"]
  expect tab.count(in_hour(13, ".band.overloaded[data-channel=phones]")) == 1
}

test "bands and piles are drawn to scale" {
  tab = open_tab("/")
  bands = tab.bounding_boxes(in_hour(10, ".band"))
  expect bands.map(band => band.height) == [8.0 * 16.0, 3.0 * 16.0, 5.0 * 16.0]
  expect bands[0].y > bands[1].y > bands[2].y

  // The scale is the 36 emails of the busiest hour.
  pile = tab.bounding_box(in_hour(9, ".heap div")).height
  expect pile.is_near(tab.bounding_box(in_hour(9, ".heap")).height * 26.0 / 36.0, 1.0)
}

test "an hour's email is marked only when too much of it is late" {
  tab = open_tab("/")
  expect tab.count(css(".missed[data-channel=email]")) == 0
  tab.press_in("Chat and email at 19:00", "end")
  expect tab.texts(css(".missed[data-channel=email] small")) == ["83%", "0%"]
}
