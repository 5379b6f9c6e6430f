// Filling in the forecast from the keyboard.
import random
import test_tabs { BrowserTab, css }
import ./screen {
  all_figures, calls, cell, chats, column_count, column_texts, emails, entry_field, figures, grid,
  hour_column, is_only_selected, on_duty, open_desk, open_forecast, press_keys, score,
  selected_cells, split_at, tablet, work,
}

with test_tabs

fn is_in_forecast(tab: BrowserTab) -> Bool { tab.count(css("[role=grid]:focus-within")) == 1 }

test "Tab goes from figure to figure, and not into the settings" {
  tab = open_forecast()
  tab.click(cell(0, on_duty))
  press_keys(tab, "1 2 tab tab 2 0 tab tab 1 5 enter")
  expect figures(tab, 0) == "12 38 20 22" and figures(tab, 1) == "15 64 24 34"
  expect tab.value("A call takes") == "300"
  tab.click(cell(1, on_duty))
  tab.press("shift+tab")
  expect is_only_selected(tab, 0, emails) and is_in_forecast(tab)
  tab.click(cell(11, emails))
  tab.press("tab")
  expect tab.is_focused("A call takes")
  tab.click(cell(4, calls))
  press_keys(tab, "escape tab")
  expect tab.is_focused("A call takes")
  tab.click("Plan the day")
  expect split_at(tab, 8) == "5/2/5" and split_at(tab, 9) == "8/3/4"
  expect score(tab) == "86.8"
}

test "Tab leaves past the first or last figure, with an entry kept, and not with one refused" {
  (row, column, key, next) =
    each((0, on_duty, "shift+tab", "Restore the example"), (11, emails, "tab", "A call takes"))
  tab = open_forecast()
  tab.click(cell(row, column))
  press_keys(tab, "7 x {key}")
  expect tab.is_focused(entry_field())
  press_keys(tab, "backspace {key}")
  expect tab.is_focused(next) and tab.texts(cell(row, column)) == ["7"]
}

test "only the key straight after Escape leaves, and not after an Escape that drops an entry" {
  tab = open_forecast()
  tab.click(cell(4, calls))
  press_keys(tab, "7 escape tab escape down tab escape")
  tab.click(cell(2, calls))
  tab.press("tab")
  expect is_only_selected(tab, 2, chats) and is_in_forecast(tab)
  tab.press("escape")
  tab.key_down("shift")
  tab.press("tab")
  tab.key_up("shift")
  expect tab.is_focused("Restore the example")
  press_keys(tab, "tab tab")
  expect is_only_selected(tab, 2, emails) and is_in_forecast(tab)
}

test "a paste, or the focus going and coming back, comes between an Escape and a Tab" {
  tab = open_forecast()
  tab.click(cell(4, calls))
  tab.press("escape")
  if each(true, false) {
    tab.paste(grid(), "7")
  } else {
    tab.focus("A call takes")
    tab.focus(grid())
  }

  tab.press("tab")
  expect is_only_selected(tab, 4, chats) and is_in_forecast(tab)
}

// The forecast's first three hours, as the rules in README.md describe them.
data Model {
  figures: List<Int> = [10, 38, 14, 22, 14, 64, 24, 34, 16, 88, 34, 36],
  row: Int = 1,
  column: Int = calls,
  entry: Text? = none,
  caret: Int = 0,
  is_typed: Bool = false,
  is_after_escape: Bool = false,
  has_left: Bool = false,
}

// Returns false if the entry is refused, and so stays open.
fn Model.keep(edit self) -> Bool {
  text = @entry else return true
  number = text.to_int() else return false
  if number > (if @column == on_duty { 100 } else { 9999 }) { return false }
  @figures[@row * 4 + @column - on_duty] = number
  @entry = none
  true
}

fn Model.tab(edit self, step: Int) {
  cells = 3 * column_count
  var place = @row * column_count + @column + step
  while 0 <= place < cells and [hour_column, work].has(place % column_count) { place += step }

  if 0 <= place < cells {
    (@row, @column) = (place / column_count, place % column_count)
  } else {
    @has_left = true
  }
}

fn Model.press(edit self, key: Str) {
  is_after_escape = replace(edit @is_after_escape, key == "escape" and @entry is none)
  is_figure = on_duty <= @column <= emails
  match key {
    "escape" => @entry = none
    "tab" | "shift+tab" if is_after_escape => @has_left = true
    "tab" | "shift+tab" => if @keep() {
      @tab(if key == "tab" { 1 } else { -1 })
    }
    "enter" if @entry is not none => if @keep() { @row = min(2, @row + 1) }
    "enter" | "f2" => if is_figure and @entry is none {
      text = "{@figures[@row * 4 + @column - on_duty]}"
      (@entry, @caret, @is_typed) = (some(text), text.size, false)
    }
    "up" => @arrow(-1, 0)
    "down" => @arrow(1, 0)
    "left" => @arrow(0, -1)
    "right" => @arrow(0, 1)
    else => if is_figure {
      if @entry is none { (@caret, @is_typed) = (0, true) }
      text = @entry else ""
      @entry = "{text[..@caret]}{key}{text[@caret..]}"
      @caret += 1
    }
  }
}

fn Model.arrow(edit self, down: Int, right: Int) {
  if @entry is some(text) and down == 0 and not @is_typed {
    @caret = (@caret + right).clamp(0, text.size)
    return
  }

  (first, last) = if @entry is none { (hour_column, work) } else { (on_duty, emails) }
  if @keep() {
    (@row, @column) = ((@row + down).clamp(0, 2), (@column + right).clamp(first, last))
  }
}

const keys: List<Text> = [
  "1", "2", "7", "1", "2", "7", "tab", "shift+tab", "enter", "f2", "escape", "up", "down", "left",
  "right",
]

test "whatever keys are pressed, each figure goes into the selected cell and nowhere else" {
  set_time_limit(300s)
  var draws = random.new(each(u64(1), 2, 3))
  tab = open_forecast()
  tab.type("Closes", "11:00")
  var model = Model {}
  tab.click(cell(model.row, model.column))
  for step in 0..150 {
    key = keys[draws.below(keys.size)]
    tab.press(key)
    model.press(key)
    expect (step, key, is_in_forecast(tab)) == (step, key, not model.has_left)
    expect (step, key, is_only_selected(tab, model.row, model.column)) == (step, key, true)
    if model.entry is some(text) {
      expect tab.value(css("td input:focus")) == text
    } else {
      expect all_figures(tab) == model.figures.map(figure => "{figure}")
    }

    if replace(edit model.has_left, false) { tab.focus(grid()) }
  }

  expect tab.value("A call takes") == "300"
}

test "an arrow key ends a typed figure, so the next one doesn't run on from it" {
  tab = open_forecast()
  tab.click(cell(0, calls))
  press_keys(tab, "5 0 down 6 0 enter")
  expect figures(tab, 0) == "10 50 14 22" and figures(tab, 1) == "14 60 24 34"
  tab.click("Plan the day")
  expect score(tab) == "85.5"
  tab.click("Undo")
  tab.click("Forecast and targets")
  expect figures(tab, 0) == "10 50 14 22" and figures(tab, 1) == "14 64 24 34"
  tab.click(cell(2, calls))
  press_keys(tab, "9 0 right 3 0 enter")
  expect figures(tab, 2) == "16 90 30 36"
}

test "Left moves the caret in an entry that was opened to edit, and Down keeps it unless it's refused" {
  tab = open_forecast()

  // An earlier entry that was typed makes no difference.
  tab.click(cell(3, calls))
  press_keys(tab, "7 escape")
  tab.double_click(cell(0, calls))
  press_keys(tab, "left 0 down")
  expect figures(tab, 0) == "10 308 14 22" and is_only_selected(tab, 1, calls)
  press_keys(tab, "1 2 . 5 down")
  expect tab.value(css("td input:focus")) == "12.5"
    and tab.has_text(css(".refusal"), "09:00's Calls")
  tab.press("escape")
  expect figures(tab, 1) == "14 64 24 34"
}

test "Left moves the caret in an entry that a tap opens, straight after one that was typed" {
  tab = open_desk(tablet)
  tab.click(cell(3, calls))
  tab.press("7")
  tab.tap(cell(0, calls))
  press_keys(tab, "left 0 enter")
  expect figures(tab, 0) == "10 308 14 22" and figures(tab, 3) == "17 7 40 30"
}

test "an arrow with no figure beyond it keeps the entry, and stays" {
  tab = open_forecast()
  for (row, column, key) in [
    (0, calls, "up"),
    (11, calls, "down"),
    (3, on_duty, "left"),
    (3, emails, "right"),
  ] {
    tab.click(cell(row, column))
    press_keys(tab, "7 {key}")
    expect tab.texts(cell(row, column)) == ["7"] and is_only_selected(tab, row, column)
  }
}

test "Shift with an arrow keeps a typed figure, and selects a block that a paste then fills" {
  tab = open_forecast()
  tab.click(cell(0, calls))
  press_keys(tab, "5 0 shift+down")
  expect tab.texts(selected_cells()) == ["50", "64"]
  tab.paste(grid(), "70")
  expect column_texts(tab, calls)[..3] == ["70", "70", "88"]
  tab.click("Plan the day")
  expect score(tab) == "82.8"
  tab.click("Undo")
  expect score(tab) == "85.6"
  tab.click("Forecast and targets")
  expect column_texts(tab, calls)[..3] == ["50", "64", "88"]
}
