// Finds the figures that the forecast's grid won't take, and says where and why.
import browser
import fields
import extra/data_table/grid { Editing }
import ../rules/columns { Column, Row }
import ./refusals

// The grid drops an entry unseen when it's refused or its hour goes, so this tells of both.
pub helper entry_checks(cursor: grid.cursor<Row>, rows: [Row]) {
  var last_entry: Editing<Row>? = none

  // A press or a change of focus may end an entry. forecast_keys.stet has the keys that may.
  pub fn listen(element: HTMLElement) {
    element.on_mousedown(event => if not is_in_field(event) { check() }, capture: true)
    element.on_focusout(_ => check(), capture: true)
  }

  // Tells of the entry that's open, if the grid would refuse it.
  pub fn check() {
    entry = cursor.editing else return
    column = Column.named(entry.column.field)
    if is_refused(entry.text, column) { tell_not_kept(entry.text, entry.record, column) }
  }

  // Another tab may close the hour of an entry that's open.
  task tell_of_closed_hour {
    restart on cursor.editing

    entry = replace(edit @last_entry, cursor.editing) else return
    if rows.any(row => row.hour == entry.record.hour) { return }
    name = name_of(entry.record, Column.named(entry.column.field))
    refusals.tell("{quoted(entry.text)} wasn't kept for {name}, since that hour has been closed.")
  }
}

pub fn is_in_field(event: Event) -> Bool { event.target?.as<HTMLInputElement>() is not none }

pub fn is_refused(text: Str, column: Column) -> Bool { problem_with(text, column) is not none }

// The grid reads a figure in just this way.
fn problem_with(text: Str, column: Column) -> fields.FieldError? {
  var typed = Map<Text, Text>()
  typed[column.name] = text
  (try fields.inspect<Row>(typed).first_where(field => field.name == column.name)).problem
}

pub fn tell_not_kept(text: Str, row: Row, column: Column) {
  refusals.tell("{quoted(text)} wasn't kept. {rule_of(row, column)}", subject: name_of(row, column))
}

pub fn withdraw_refusal(row: Row, column: Column) { refusals.withdraw(name_of(row, column)) }

fn name_of(row: Row, column: Column) -> Text { "{row.time}'s {column.label}" }

pub fn rule_of(row: Row, column: Column) -> Text {
  if not column.is_figure { return "{name_of(row, column)} can't be edited." }

  // A number that's out of range gets the words of the column's own type.
  allowed = problem_with("-1", column) else panic("no figure can be negative")
  "{name_of(row, column)} {allowed}."
}

// A long text is cut short, so that its message fits a phone.
pub fn quoted(text: Str) -> Text {
  if text.is_blank() { return "a blank" }
  if text.size > 24 { "“{text.first_bytes(24)}…”" } else { "“{text}”" }
}
