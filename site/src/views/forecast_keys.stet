// What the keys do in the forecast, where that's more than the grid would do with them.
import browser
import extra/data_table/cells { Cell }
import extra/data_table/grid
import ../rules/columns { Column, Row }
import ../rules/key_order
import ./forecast_checks { entry_checks, tell_not_kept }
import ./forecast_focus { steady_focus }

type Key = up | down | left | right | tab | enter | f2 | escape | digit | other

type Mode =
  | selecting     // No entry is open.
  | after_escape  // Nor was one when Escape was pressed, and nothing has happened since.
  | typing        // The entry was begun by typing over its cell.
  | editing       // The entry was opened by a double click, a tap, Enter or F2.

type Response =
  | next_figure  // Keep any entry, and select the next figure, or with Shift the one before.
  | figure_toward(down: Int, right: Int)  // Keep the entry, and select the figure that way.
  | check_entry  // Tell of the entry if it's refused, and pass the key on.
  | check_column  // Tell of the key if its cell can't be edited, and pass it on.
  | pass  // Leave the key to the grid and the browser.

table response_to(key: Key, mode: Mode) -> Response {
  :tab            | :after_escape       => :pass  // So it leaves the forecast.
  :tab            | _                   => :next_figure
  :up             | :typing or :editing => :figure_toward(-1, 0)
  :down           | :typing or :editing => :figure_toward(1, 0)
  :left or :right | :editing            => :pass  // So it moves the caret.
  :left           | :typing             => :figure_toward(0, -1)
  :right          | :typing             => :figure_toward(0, 1)
  :enter          | :typing or :editing => :check_entry
  :digit          | _                   => :check_column
  _               | _                   => :pass
}

fn key_of(event: KeyboardEvent) -> Key {
  is_shortcut = event.ctrl_key or event.meta_key or event.alt_key
  match event.key {
    "ArrowUp" if not event.alt_key => :up
    "ArrowDown" if not event.alt_key => :down
    "ArrowLeft" if not event.alt_key => :left
    "ArrowRight" if not event.alt_key => :right
    "Tab" if not is_shortcut => :tab
    "Enter" => :enter
    "F2" => :f2
    "Escape" => :escape
    else => if event.key.parse_digits(10) is not none and not is_shortcut { :digit } else { :other }
  }
}

// The grid knows whether an entry is open, and this has the rest of the mode.
data Past { is_after_escape: Bool = false, is_entry_typed: Bool = false }

// An interruption is a paste, a press of the pointer or a change of focus.
type Input = key(Key) | click | interruption

// `has_entry` is whether one was open before the grid heard the input.
fn Past.note(edit self, input: Input, has_entry: Bool) {
  match input {
    :key(key) => {
      @is_after_escape = key == :escape and not has_entry
      if not has_entry { @is_entry_typed = key is not :enter | :f2 }
    }
    :click => if not has_entry { @is_entry_typed = false }
    :interruption => @is_after_escape = false
  }
}

fn Past.mode(self, has_entry: Bool) -> Mode {
  if has_entry {
    return if @is_entry_typed { :typing } else { :editing }
  }

  if @is_after_escape { :after_escape } else { :selecting }
}

pub helper key_presses(
  cursor: grid.cursor<Row>,
  rows: [Row],
  entries: entry_checks,
  focus: steady_focus,
) {
  var past = Past {}

  pub fn listen(element: HTMLElement) {
    element.on_keydown(event => press(event), capture: true)
    element.on_click(_ => note(:click), capture: true)
    element.on_paste(_ => note(:interruption), capture: true)
    element.on_mousedown(_ => note(:interruption), capture: true)
    element.on_focusout(_ => note(:interruption), capture: true)
  }

  fn note(input: Input) { @past.note(input, cursor.editing is not none) }

  // Shift by itself isn't a press, so Shift+Tab can come straight after Escape.
  fn press(event: KeyboardEvent) {
    if event.is_composing or event.key == "Shift" { return }
    from = cursor.cell else return
    (key, mode) = (key_of(event), @past.mode(cursor.editing is not none))
    note(:key(key))
    match response_to(key, mode) {
      :next_figure => if keep_entry(event) { go_to_next_figure(event, from) }
      :figure_toward(down, right) => if keep_entry(event) {
        event.prevent_default()
        cursor.go_to(key_order.figure_toward(from, down, right, rows.size), extend: event.shift_key)
      }
      :check_entry => entries.check()
      :check_column => {
        column = Column.all[from.column]
        if not column.is_figure { tell_not_kept(event.key, rows[from.line], column) }
      }
      :pass => {}
    }
  }

  // Returns false if the entry is refused, and then the key does nothing more.
  fn keep_entry(event: KeyboardEvent) -> Bool {
    event.stop_propagation()
    entries.check()
    if cursor.editing is none or cursor.keep() { return true }
    event.prevent_default()
    false
  }

  fn go_to_next_figure(event: KeyboardEvent, from: Cell) {
    next = if event.shift_key {
      key_order.figure_before(from, rows.size)
    } else {
      key_order.figure_after(from, rows.size)
    }

    // With no figure left, the browser goes on from the table.
    focus.take_in_place()
    if next is some(cell) {
      event.prevent_default()
      cursor.go_to(cell)
    }
  }
}
