// Each hour's crew and arrivals, in a grid that works like a spreadsheet.
import browser
import extra/data_table
import extra/data_table/grid
import ../planner
import ../rules/columns { Column, Row }
import ../words
import ./forecast_checks { entry_checks, withdraw_refusal }
import ./forecast_focus { steady_focus }
import ./forecast_keys { key_presses }
import ./forecast_paste { paste_checks }
import ./workload { Workload }

const grid_columns = Column.all.map(
  column => data_table.column(
    column.name,
    column.label,
    sortable: false,
    width: column.width,
    numeric: column.is_figure,
    has_data: column.has_data,
  )
)

live rows = planner.day.desk.open_hours()
  .map(hour => Row(hour, words.clock(hour), planner.day.desk.forecast[hour]))

fn can_edit(_: Row, field: Text) -> Bool { Column.named(field).is_figure }

// An edit's row dates from when the edit began, so its other figures may be out of date.
fn save(edits: [grid.Edit<Row>]) {
  for change in edits {
    for field in change.fields { withdraw_refusal(change.after, Column.named(field)) }
  }

  planner.change_desk(desk => {
    for change in edits {
      row = change.after
      for field in change.fields { row.write(Column.named(field), edit desk.forecast[row.hour]) }
    }
  })
}

pub view ForecastGrid() {
  live table = data_table.table(@rows, row => "{row.hour}", grid_columns, is_paged: false)
  live cursor = grid.cursor(@table, can_edit: can_edit, on.edit: save(value))
  live pastes = paste_checks(@cursor, @rows)
  live entries = entry_checks(@cursor, @rows)
  live focus = steady_focus(@cursor)
  live keys = key_presses(@cursor, @rows, @entries, @focus)

  // These hear their events before the grid does.
  fn listen(element: HTMLElement) {
    @keys.listen(element)
    @pastes.listen(element)
    @entries.listen(element)
  }

  // A finger can't begin an edit by typing, so a tap does that. The drag that the tap began has to
  // be ended, or the next tap would carry it on and drop the edit.
  fn edit_tapped_cell() {
    @cursor.end_drag()
    if @cursor.editing is none { _ = @cursor.begin() }
  }

  <div
    role="presentation"
    class.paste-refused={@pastes.was_refused}
    on.mousedown={@focus.take_in_place()}
    on.focusin={@focus.return_to_entry()}
    on.keyup={if event.key == "Tab" { @focus.show_selected_cell() }}
    on.click={if event.touch { edit_tapped_cell() }}
    on.mount={listen(element)}
  >
    <grid.Grid
      table={@table}
      cursor={@cursor}
      label="Crew and arrivals by hour"
      style.max-height="70rem"
    >
      view cell(row, field) {
        if Column.named(field) == :work {
          <Workload hour={row.hour}/>
        } else {
          {@table.cell_text(row, field)}
        }
      }
    </grid.Grid>
  </div>
}
