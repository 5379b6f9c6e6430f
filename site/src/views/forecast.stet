// Each hour's crew and arrivals, in a grid that works like a spreadsheet.
import browser
import extra/data_table
import extra/data_table/cells { Cell }
import extra/data_table/grid
import ../planner
import ../rules/columns { Column, Row }
import ../rules/key_order
import ../words
import ./forecast_checks { entry_checks, tell_not_kept, withdraw_refusal }
import ./forecast_paste { paste_checks }
import ./workload { Workload }

const grid_columns = Column.all.map(
  column => data_table.column(
    column.name,
    column.label,
    sortable: false,
    width: column.width,
    numeric: column.is_figure,
    has_data: column.has_data,
  )
)

live rows = planner.day.desk.open_hours()
  .map(hour => Row(hour, words.clock(hour), planner.day.desk.forecast[hour]))

fn can_edit(_: Row, field: Text) -> Bool { Column.named(field).is_figure }

// An edit's row dates from when the edit began, so its other figures may be out of date.
fn save(edits: [grid.Edit<Row>]) {
  for change in edits {
    for field in change.fields { withdraw_refusal(change.after, Column.named(field)) }
  }

  planner.change_desk(desk => {
    for change in edits {
      row = change.after
      for field in change.fields { row.write(Column.named(field), edit desk.forecast[row.hour]) }
    }
  })
}

pub view ForecastGrid() {
  live table = data_table.table(@rows, row => "{row.hour}", grid_columns, is_paged: false)
  live cursor = grid.cursor(@table, can_edit: can_edit, on.edit: save(value))
  live pastes = paste_checks(@cursor, @rows)
  live entries = entry_checks(@cursor, @rows)

  var is_after_escape = false
  var is_entry_typed = false

  // Returns false if the entry is refused, and then the key does nothing more.
  fn keep_entry(event: KeyboardEvent) -> Bool {
    event.stop_propagation()
    @entries.check()
    if @cursor.editing is none or @cursor.keep() { return true }
    event.prevent_default()
    false
  }

  fn press_tab(event: KeyboardEvent, from: Cell) {
    if not keep_entry(event) { return }
    next = if event.shift_key {
      key_order.figure_before(from, @rows.size)
    } else {
      key_order.figure_after(from, @rows.size)
    }

    // With no figure left, the browser goes on from the table.
    focus_in_place()
    if next is some(cell) {
      event.prevent_default()
      @cursor.go_to(cell)
    }
  }

  // Left and Right are for the caret in an entry that was opened to edit.
  fn press_arrow(event: KeyboardEvent, from: Cell, down: Int, right: Int) {
    if @cursor.editing is none or event.alt_key or (down == 0 and not @is_entry_typed) { return }
    if not keep_entry(event) { return }
    event.prevent_default()
    @cursor.go_to(key_order.figure_toward(from, down, right, @rows.size), extend: event.shift_key)
  }

  fn catch_key(event: KeyboardEvent) {
    if event.is_composing or event.key == "Shift" { return }
    cell = @cursor.cell else return
    (row, column) = (@rows[cell.line], Column.all[cell.column])
    is_shortcut = event.ctrl_key or event.meta_key or event.alt_key
    may_leave = replace(edit @is_after_escape, event.key == "Escape" and @cursor.editing is none)
    if @cursor.editing is none { @is_entry_typed = event.key is not "Enter" | "F2" }
    match event.key {
      "ArrowUp" => press_arrow(event, cell, -1, 0)
      "ArrowDown" => press_arrow(event, cell, 1, 0)
      "ArrowLeft" => press_arrow(event, cell, 0, -1)
      "ArrowRight" => press_arrow(event, cell, 0, 1)
      "Enter" => @entries.check()
      "Tab" if not may_leave and not is_shortcut => press_tab(event, cell)
      else => {
        is_digit = event.key.parse_digits(10) is not none and not is_shortcut
        if is_digit and not column.is_figure { tell_not_kept(event.key, row, column) }
      }
    }
  }

  // These hear their events before the grid does.
  fn listen(element: HTMLElement) {
    element.on_keydown(event => catch_key(event), capture: true)
    element.on_paste(_ => @is_after_escape = false, capture: true)
    element.on_mousedown(_ => @is_after_escape = false, capture: true)
    element.on_focusout(_ => @is_after_escape = false, capture: true)
    @pastes.listen(element)
    @entries.listen(element)
  }

  // A finger can't begin an edit by typing, so a tap does that. The drag that the tap began has to
  // be ended, or the next tap would carry it on and drop the edit.
  fn edit_tapped_cell() {
    @cursor.end_drag()
    if @cursor.editing is none { _ = @cursor.begin() }
  }

  // The grid is about to focus its table, which would scroll all of the table into view and slide
  // other rows under the pointer. Nothing scrolls if the table has the focus already.
  fn focus_in_place() {
    if @cursor.editing is not none { return }
    document.get_element_by_id(@cursor.id)?.focus(prevent_scroll: true)
  }

  // It does the same when a key ends an edit. The field is still there, with the focus, as this
  // runs.
  task leave_field_in_place {
    run while @cursor.editing is none

    if document.active_element?.id == "{@cursor.editor_id}" { focus_in_place() }
  }

  // Tab scrolls to the table, which may leave the selected cell out of sight.
  fn show_selected_cell() {
    if @cursor.cell is some(cell) { Window.scroll_into_view(@cursor.id_of(cell)) }
  }

  <div
    role="presentation"
    class.paste-refused={@pastes.was_refused}
    on.mousedown={focus_in_place()}
    on.focusin={if @cursor.editing is not none { Window.focus(@cursor.editor_id) }}
    on.keyup={if event.key == "Tab" { show_selected_cell() }}
    on.click={
      if @cursor.editing is none { @is_entry_typed = false }
      if event.touch { edit_tapped_cell() }
    }
    on.mount={listen(element)}
  >
    <grid.Grid
      table={@table}
      cursor={@cursor}
      label="Crew and arrivals by hour"
      style.max-height="70rem"
    >
      view cell(row, field) {
        if Column.named(field) == :work {
          <Workload hour={row.hour}/>
        } else {
          {@table.cell_text(row, field)}
        }
      }
    </grid.Grid>
  </div>
}
