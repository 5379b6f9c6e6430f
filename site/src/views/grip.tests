import test_tabs { BrowserTab, css, open_tab, wait }
import ./screen {
  close_at, in_hour, open_largest_desk, open_window, readouts, show, split_at, staff_on, tablet,
}

with test_tabs

const first_phones = "5 8 8 10 8 6 9 10 8 7 6 4"

// The example's largest crew is 17, so a person is 16 pixels high.
fn height_of(level: Int) -> F64 { F64(17 - level) * 16.0 }

fn crew_at(hour: Int) -> Text { in_hour(hour, ".crew") }

fn on_phones(tab: BrowserTab, hour: Int) -> Text { split_at(tab, hour).cut('/').0 }

fn point(tab: BrowserTab, hour: Int, level: Int, x: F64 = 25.0) {
  tab.point_at(crew_at(hour), x, height_of(level))
}

fn hold(tab: BrowserTab, hour: Int, level: Int) {
  point(tab, hour, level)
  tab.pointer_down()
}

test "dragging a boundary by one person turns a long wait into a short one, as it's dragged" {
  tab = open_tab("/")
  hold(tab, 10, 8)
  point(tab, 10, 9)
  expect readouts(tab, "phones").starts_with("46s, 25s, 1m 24s, 52s")
  expect readouts(tab, "chat").starts_with("10s, 6s, Overloaded, 15s")
  tab.pointer_up()
  point(tab, 10, 3)
  expect split_at(tab, 10) == "9/2/5"
}

test "a sweep sets every hour that it crosses, as far as each crew allows" {
  tab = open_tab("/")
  hold(tab, 16, 8)
  point(tab, 16, 9)
  point(tab, 19, 9)
  tab.pointer_up()
  expect staff_on(tab, "phones") == "5 8 8 10 8 6 9 10 9 9 9 8"
  expect split_at(tab, 19) == "8/0/0"
}

test "a sweep passes over a locked hour, and can't start in one" {
  tab = open_tab("/")
  tab.click("Lock 13:00")
  hold(tab, 13, 6)
  point(tab, 13, 9)
  point(tab, 14, 2)
  tab.pointer_up()
  expect staff_on(tab, "phones") == first_phones

  hold(tab, 12, 8)
  for hour in 12..=14 { point(tab, hour, 5) }

  expect staff_on(tab, "phones") == "5 8 8 10 5 6 5 10 8 7 6 4"
  tab.pointer_up()
  expect staff_on(tab, "phones") == "5 8 8 10 5 6 5 10 8 7 6 4"
  expect split_at(tab, 13) == "6/5/3"
}

test "a sweep off the edge of the board leaves closed hours and saved plans alone" {
  tab = open_tab("/")
  close_at(tab, "18:00")
  hold(tab, 16, 8)
  point(tab, 16, 2)
  point(tab, 17, 2, x: 300.0)
  tab.pointer_up()
  close_at(tab, "20:00")
  expect staff_on(tab, "phones") == "5 8 8 10 8 6 9 10 2 2 6 4"
  tab.click("Open Fixed teams")
  expect staff_on(tab, "phones") == "7 7 7 7 7 7 7 7 7 7 7 7"
}

test "a sweep that overshoots a scrolling board stops at the last hour in sight" {
  tab = open_largest_desk()
  tab.resize(1400, 1000)
  show(tab, "00:00")
  board = tab.bounding_box(css("#board"))
  expect tab.bounding_box(crew_at(17)).x > board.x + board.width

  tab.hover("Phones and chat at 14:00")
  tab.pointer_down()
  tab.point_at(crew_at(14), 25.0, 136.0)
  tab.point_at(crew_at(18), 25.0, 136.0)
  tab.pointer_up()
  expect [15, 17, 18].map(hour => on_phones(tab, hour)) == ["50", "7", "6"]
}

test "a sweep to either edge of any window sets the hours in sight on its way, and no others" {
  set_time_limit(180s)
  (width, is_leftward) = (each(390, 1400), each(true, false))
  tab = open_largest_desk()
  tab.resize(width, 1600)
  show(tab, "00:00")
  tab.scroll_by(css("#board"), 200.0, 0.0)
  tab.hover("Phones and chat at 06:00")
  (board, gutter) = (tab.bounding_box(css("#board")), tab.bounding_box(css(".gutter")))
  (left, right) = (gutter.x + gutter.width, board.x + board.width)
  columns = tab.bounding_boxes(css(".hour"))

  tab.pointer_down()
  tab.point_at(crew_at(6), 25.0, 136.0)
  edge = if is_leftward { 1.0 } else { F64(width) - 20.0 }
  tab.point_at(crew_at(6), edge - columns[6].x, 136.0)
  tab.pointer_up()
  for hour, column in columns {
    is_in_sight = column.x + column.width > left and column.x < right
    is_on_the_way = if is_leftward { hour <= 6 } else { hour >= 6 }
    expect (hour, on_phones(tab, hour) == "50") == (hour, is_in_sight and is_on_the_way)
  }
}

test "taking people off email piles it up in later hours" {
  tab = open_tab("/")
  hold(tab, 10, 11)
  point(tab, 10, 15)
  tab.pointer_up()
  expect readouts(tab, "email") == "22, 26, 52, 52, 56, 48, 44, 32, 14, 0, 2, 0"
}

test "a hand that strays just over the next column leaves that hour alone" {
  tab = open_tab("/")
  hold(tab, 12, 8)
  point(tab, 13, 10, x: 1.0)
  tab.pointer_up()
  expect staff_on(tab, "phones") == "5 8 8 10 10 6 9 10 8 7 6 4"
}

test "Escape calls off a drag, and the rest of that gesture does nothing" {
  tab = open_tab("/")
  hold(tab, 10, 8)
  point(tab, 12, 2)
  expect staff_on(tab, "phones") != first_phones
  tab.press("escape")
  point(tab, 13, 1)
  tab.pointer_up()
  expect staff_on(tab, "phones") == first_phones
}

test "a finger drags too, a second one is ignored, and an interrupted touch is called off" {
  tab = open_window(tablet)
  tab.finger_down(crew_at(10), 25.0, height_of(8))
  tab.finger_move(crew_at(10), 25.0, height_of(10))
  tab.finger_down(crew_at(15), 25.0, height_of(10), finger: 2)
  tab.finger_move(crew_at(15), 25.0, height_of(2), finger: 2)
  tab.finger_up(finger: 2)
  expect staff_on(tab, "phones") == "5 8 10 10 8 6 9 10 8 7 6 4"
  tab.cancel_touch()
  expect staff_on(tab, "phones") == first_phones
}

// test/mouse_buttons.py drags with the other buttons, which a test here can't hold down.
test "a right click on a handle doesn't take hold of it, as a press of the main button does" {
  tab = open_tab("/")
  tab.click("Keep improving")
  tab.right_click("Phones and chat at 08:00")
  expect tab.is_visible("Stop")
  tab.click("Phones and chat at 08:00")
  expect not tab.is_visible("Stop")
}

test "boundaries that have met can each be grabbed" {
  tab = open_tab("/")
  tab.press_in("Chat and email at 10:00", "home")
  wait(1s)
  grips = tab.bounding_boxes(in_hour(10, ".grip"))
  expect grips[0].y == grips[1].y and grips[0].x + grips[0].width <= grips[1].x
}

test "the arrow keys move a boundary, and go from hour to hour" {
  tab = open_tab("/")
  tab.press_in("Phones and chat at 08:00", "up")
  tab.press("left")
  tab.press("right")
  tab.press("down")
  expect staff_on(tab, "phones") == "6 7 8 10 8 6 9 10 8 7 6 4"
  tab.press("end")
  tab.press("up")
  expect split_at(tab, 9) == "14/0/0"
}

test "a sweep is one step for Undo, and a press that moves nothing is none" {
  tab = open_tab("/")
  hold(tab, 9, 8)
  tab.pointer_up()
  expect tab.is_disabled("Undo")
  hold(tab, 9, 8)
  point(tab, 11, 4)
  point(tab, 14, 4)
  tab.pointer_up()
  tab.click("Undo")
  expect staff_on(tab, "phones") == first_phones and tab.is_disabled("Undo")
}
