// Keeps the page from scrolling as the forecast takes the focus. style.css does the same for the
// row of a cell that's pressed.
import browser
import extra/data_table/grid
import ../rules/columns { Row }

pub helper steady_focus(cursor: grid.cursor<Row>) {
  // Call this when the grid is about to focus its table, which would scroll all of the table into
  // view and slide other rows under the pointer. Nothing scrolls if the table has the focus
  // already.
  pub fn take_in_place() {
    if cursor.editing is not none { return }
    document.get_element_by_id(cursor.id)?.focus(prevent_scroll: true)
  }

  // The grid also focuses its table when a key ends an entry. The field is still there, with the
  // focus, as this runs.
  task leave_field_in_place {
    run while cursor.editing is none

    if document.active_element?.id == "{cursor.editor_id}" { take_in_place() }
  }

  pub fn return_to_entry() {
    if cursor.editing is not none { Window.focus(cursor.editor_id) }
  }

  // Tab scrolls to the table, which may leave the selected cell out of sight.
  pub fn show_selected_cell() {
    if cursor.cell is some(cell) { Window.scroll_into_view(cursor.id_of(cell)) }
  }
}
