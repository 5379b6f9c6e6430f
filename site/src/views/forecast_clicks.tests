// The pointer and the keys in the forecast, in a window that's too small to show all of it.
import random
import test_tabs { BrowserTab, css, wait }
import ../words
import ./screen {
  Device, all_figures, calls, cell, chats, column_count, emails, entry_field, grid, hour_column,
  is_only_selected, laptop, on_duty, open_desk, phone, press_keys, readouts, scroll, scrolled,
  selected_cells, work,
}

with test_tabs

// The button is held for as long as a person would hold it, so the page has time to move under it.
fn slow_click(tab: BrowserTab, target: Str) {
  tab.hover(target)
  tab.pointer_down()
  wait(100ms)
  tab.pointer_up()
}

// The first figure is typed over the cell, which opens its field.
fn type_120(tab: BrowserTab) { press_keys(tab, "1 2 0 enter") }

fn figures_down(tab: BrowserTab, column: Int, rows: [Int]) -> Text {
  rows.flat_map(row => tab.texts(cell(row, column))).join(" ")
}

test "a figure that's typed after a click goes to the hour that was clicked" {
  tab = open_desk(laptop, hours: (7, 22))
  slow_click(tab, cell(3, calls))
  expect is_only_selected(tab, 3, calls) and scrolled(tab) == 0.0
  type_120(tab)
  expect figures_down(tab, calls, [3, 4, 5, 6]) == "120 94 78 74"
  tab.click("Plan the day")
  expect readouts(tab, "phones").starts_with("None, 46s, 25s, Overloaded, 52s")
}

test "a paste or Delete after a click changes that cell alone, as one step" {
  (is_paste, crews) = each((true, "15 17 14 14"), (false, "0 17 14 14"))
  tab = open_desk(laptop, hours: (7, 22))
  slow_click(tab, cell(3, on_duty))
  if is_paste { tab.paste(css(":focus"), "15") } else { tab.press("delete") }
  expect figures_down(tab, on_duty, [3, 4, 5, 6]) == crews
  tab.click("Undo")
  expect figures_down(tab, on_duty, [3, 4, 5, 6]) == "16 17 14 14"
}

test "a click finds its hour in the untouched example, in a short window" {
  tab = open_desk(Device { width: 1280, height: 600 }, hours: (8, 20))
  slow_click(tab, cell(3, calls))
  type_120(tab)
  expect figures_down(tab, calls, [3, 4]) == "120 78"
}

test "a double click edits the cell that's under the pointer" {
  tab = open_desk(Device { width: 1920, height: 950 }, hours: (0, 24))
  tab.double_click(cell(3, calls))
  expect tab.is_focused(cell(3, calls, inside: "input"))
  tab.type(entry_field(), "120")
  tab.press("enter")
  expect figures_down(tab, calls, [3, 7]) == "120 0"
}

test "a click that comes back from a setting leaves the page where it's been scrolled to" {
  tab = open_desk(laptop, hours: (0, 24))
  slow_click(tab, cell(3, calls))
  slow_click(tab, "A call takes")
  scroll(tab, 60.0)
  slow_click(tab, cell(5, chats))
  expect is_only_selected(tab, 5, chats) and scrolled(tab) == 60.0
  slow_click(tab, "A call takes")
  scroll(tab, 5000.0)
  bottom = scrolled(tab)
  expect bottom > 500.0
  slow_click(tab, cell(18, emails))
  expect is_only_selected(tab, 18, emails) and scrolled(tab) == bottom
}

test "a tapped cell stays where it was on a phone's screen" {
  tab = open_desk(Device { ..phone, height: 750 }, hours: (0, 24))
  before = tab.bounding_box(cell(3, on_duty))
  tab.tap(cell(3, on_duty))
  expect is_only_selected(tab, 3, on_duty)
  expect tab.bounding_box(cell(3, on_duty)) == before
}

test "a drag selects just the cells that it spans, and Shift with an arrow adds to them" {
  tab = open_desk(laptop, hours: (7, 22))
  (start, end) = (tab.bounding_box(cell(2, calls)), tab.bounding_box(cell(3, chats)))
  tab.hover(cell(2, calls))
  tab.pointer_down()
  wait(100ms)
  expect tab.bounding_box(cell(2, calls)) == start and tab.bounding_box(cell(3, chats)) == end
  tab.hover(cell(3, chats))
  tab.pointer_up()
  expect tab.texts(selected_cells()) == ["64", "24", "88", "34"]
  tab.press("shift+down")
  expect tab.texts(selected_cells()) == ["64", "24", "88", "34", "94", "40"]
}

fn is_in_sight(tab: BrowserTab, target: Str, window_height: Int) -> Bool {
  (box, frame) = (tab.bounding_box(target), tab.bounding_box(css(".data-grid")))

  // Scrolling goes by whole pixels, and cells can lie between them.
  -1.0 < box.y
    and box.y + box.height < F64(window_height + 1)
    and frame.x - 1.0 < box.x
    and box.x + box.width < frame.x + frame.width + 1.0
}

test "Tab reaches the forecast, and the cell that Down moves to is in sight" {
  tab = open_desk(laptop, hours: (0, 24))
  tab.press_in("Restore the example", "tab")
  expect tab.is_focused(grid())
  for hour in 1..24 {
    tab.press("down")
    expect tab.texts(selected_cells()) == [words.clock(hour)]
      and is_in_sight(tab, selected_cells(), 650)
  }
}

test "the keys still scroll a narrow forecast sideways, to the cell that they move to" {
  tab = open_desk(Device { width: 390, height: 750 }, hours: (0, 24))
  slow_click(tab, cell(3, calls))
  expect not is_in_sight(tab, cell(3, work), 750)
  for key in ["end", "home", "ctrl+end", "left", "ctrl+home"] {
    tab.press(key)
    expect is_in_sight(tab, selected_cells(), 750)
  }
}

test "Tab shows the selected cell, from either side and wherever it was left" {
  (from, key) = each(("Restore the example", "tab"), ("A call takes", "shift+tab"))
  tab = open_desk(Device { width: each(1366, 390), height: 650 }, hours: (0, 24))
  for row in [0, 12, 23] {
    tab.click(cell(row, calls))
    tab.press_in(from, key)
    expect tab.is_focused(grid()) and is_only_selected(tab, row, calls)
    expect is_in_sight(tab, selected_cells(), 650)
  }
}

test "ending an edit by any key leaves the page where it is, and the keys with the grid" {
  tab = open_desk(laptop, hours: (0, 24))
  for key in ["enter", "shift+enter", "tab", "shift+tab", "escape"] {
    slow_click(tab, cell(3, calls))
    tab.press("7")
    tab.press(key)
    expect scrolled(tab) == 0.0 and tab.is_focused(grid())
  }
}

test "leaving an edit for a setting keeps both, and the focus goes where the click was" {
  tab = open_desk(laptop, hours: (8, 20))
  type_over_first_calls(tab, "7")
  slow_click(tab, "A call takes")
  expect tab.is_focused("A call takes") and figures_down(tab, calls, [0]) == "7"
  tab.type("A call takes", "240")
  slow_click(tab, cell(3, calls))
  expect tab.has_text(css(".settings"), "At 4m each") and tab.is_focused(grid())
}

fn type_over_first_calls(tab: BrowserTab, keys: Str) {
  tab.click(cell(0, calls))
  press_keys(tab, keys)
}

fn warning() -> Text { css(".page > .alert") }

fn refuse_paste(tab: BrowserTab) {
  tab.click(cell(0, hour_column))
  tab.paste(css(":focus"), "noon\t1")
  expect tab.count(css(".refusal", showing: "noon")) == 1
}

test "a click holds its cell when the edit that it keeps ends the warning above the forecast" {
  tab = open_desk(laptop, hours: (8, 20))
  tab.store(:local, "workbook", "unreadable")
  type_over_first_calls(tab, "7")
  expect tab.is_visible(warning())
  before = tab.bounding_box(cell(3, calls))
  slow_click(tab, cell(3, calls))
  expect is_only_selected(tab, 3, calls) and tab.bounding_box(cell(3, calls)) == before
  expect not tab.is_visible(warning()) and figures_down(tab, calls, [0]) == "7"

  // The warning's room is given back with the next screen.
  tab.click("Plan the day")
  tab.click("Forecast and targets")
  expect tab.bounding_box(cell(3, calls)).y < before.y
}

test "a cell at the foot of the page holds still, as a long refusal comes and goes" {
  tab = open_desk(laptop, hours: (0, 24))
  begin(tab, :abandoning_long_entry)
  scroll(tab, 5000.0)
  before = tab.bounding_box(cell(18, calls))
  slow_click(tab, cell(18, calls))
  expect is_only_selected(tab, 18, calls) and tab.bounding_box(cell(18, calls)) == before
  expect tab.count(css(".refusal")) == 1
  scroll(tab, 5000.0)
  tab.press("7")
  wait(1m)
  expect tab.count(css(".refusal")) == 0 and tab.bounding_box(cell(18, calls)) == before
}

// What the supervisor was doing when she reached for a cell.
type Before =
  | reading
  | in_setting
  | changing_setting
  | choosing_hours
  | selecting_block
  | editing
  | correcting
  | abandoning_long_entry
  | editing_after_refusal
  | editing_under_warning
  | editing_unsaved

fn begin(tab: BrowserTab, before: Before) {
  match before {
    :reading => tab.click(css("#forecast-title"))
    :in_setting => tab.click("A call takes")
    :changing_setting => tab.type("An email takes", "361")
    :choosing_hours => tab.focus("Closes")
    :selecting_block => tab.drag(cell(1, on_duty), cell(2, chats))
    :editing => type_over_first_calls(tab, "7")
    :correcting => type_over_first_calls(tab, "x enter")
    :abandoning_long_entry => {
      type_over_first_calls(tab, "x")
      tab.paste(entry_field(), " lots".repeat(30))
    }
    :editing_after_refusal => {
      refuse_paste(tab)
      type_over_first_calls(tab, "8")
      expect tab.count(css(".refusal", showing: "noon")) == 1
    }
    :editing_under_warning => {
      tab.store(:local, "workbook", "unreadable")
      type_over_first_calls(tab, "7")
      expect tab.is_visible(warning())
    }
    :editing_unsaved => {
      tab.set_storage_full(true)
      type_over_first_calls(tab, "9")
    }
  }
}

// The row and column of each cell that's wholly in sight, but for one that's being edited.
fn cells_in_sight(tab: BrowserTab, window_height: Int) -> List<(Int, Int)> {
  frame = tab.bounding_box(css(".data-grid"))
  cover = entry_field()
  covers = if tab.count(cover) > 0 { tab.bounding_boxes(cover) } else { [] }
  var found = List<(Int, Int)>()
  for i, box in tab.bounding_boxes(css("td")) {
    if box.y < 0.0 or box.y + box.height > F64(window_height) { continue }
    if box.x < frame.x or box.x + box.width > frame.x + frame.width { continue }
    if not covers.any(other => other.overlaps(box)) {
      found.push((i / column_count, i % column_count))
    }
  }

  found
}

type Press = click | double_click | tap

// Presses a cell, and expects it to hold still and to be the only one that a figure then changes.
fn expect_press_finds(tab: BrowserTab, press: Press, row: Int, column: Int) {
  target = cell(row, column)
  (place, page_place) = (tab.bounding_box(target), scrolled(tab))
  match press {
    :click => slow_click(tab, target)
    :double_click => tab.double_click(target)
    :tap => tab.tap(target)
  }

  expect tab.bounding_box(target) == place and scrolled(tab) == page_place
  expect is_only_selected(tab, row, column)
  is_editable = on_duty <= column <= emails
  is_open = is_editable and press != :click
  expect tab.count(entry_field()) == if is_open { 1 } else { 0 }
  if not is_editable { return }

  var expected = all_figures(tab)
  at = row * 4 + column - on_duty
  expected[at] = if expected[at] == "3" { "4" } else { "3" }
  if is_open {
    tab.type(entry_field(), expected[at])
    tab.press("enter")
  } else {
    tab.paste(css(":focus"), expected[at])
  }

  expect all_figures(tab) == expected
}

// From the top of the page at 0, to where the grid ends a third of the way up the window at 1.
fn scroll_to_depth(tab: BrowserTab, depth: F64, window_height: Int) {
  grid = tab.bounding_box(css(".data-grid"))
  deepest = scrolled(tab) + grid.y + grid.height - F64(window_height) / 1.5
  scroll(tab, deepest * depth - scrolled(tab))
}

test "a press finds its cell and moves nothing, whatever the window, scroll or earlier work" {
  set_time_limit(300s)
  (width, height) = each((1366, 650), (1920, 950), (700, 480), (390, 750))
  press = each(Press.click, :double_click, :tap)
  tab = open_desk(Device { width, height, has_touch: press == :tap }, hours: (0, 24))
  var draws = random.new(u64(width + Int(press)))
  for before in Before.all {
    begin(tab, before)

    // Between them, the three kinds of press try each depth.
    scroll_to_depth(tab, F64((Int(before) + Int(press)) % 3) / 2.0, height)
    tab.scroll_by(css(".data-grid"), F64(draws.below(300) - 150), 0.0)
    in_sight = cells_in_sight(tab, height)
    (row, column) = in_sight[draws.below(in_sight.size)]
    expect_press_finds(tab, press, row, column)
  }
}
