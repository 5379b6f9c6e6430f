// Finds what the forecast's grid won't take, and says where and why.
import fields
import extra/data_table/cells { Block }
import extra/data_table/grid { Editing }
import ../rules/columns { Column, Row, first_figure }
import ../rules/paste { Mismatch }
import ../words
import ./refusals

fn name_of(row: Row, column: Column) -> Text { "{row.time}'s {column.label}" }

// The grid reads a figure in just this way.
fn problem_with(text: Str, column: Column) -> fields.FieldError? {
  var typed = Map<Text, Text>()
  typed[column.name] = text
  (try fields.inspect<Row>(typed).first_where(field => field.name == column.name)).problem
}

fn rule_of(row: Row, column: Column) -> Text {
  if not column.is_figure { return "{name_of(row, column)} can't be edited." }

  // A number that's out of range gets the words of the column's own type.
  allowed = problem_with("-1", column) else panic("no figure can be negative")
  "{name_of(row, column)} {allowed}."
}

// A long text is cut short, so that its message fits a phone.
fn quoted(text: Str) -> Text {
  if text.is_blank() { return "a blank" }
  if text.size > 24 { "“{text.first_bytes(24)}…”" } else { "“{text}”" }
}

pub fn tell_not_kept(text: Str, row: Row, column: Column) {
  refusals.tell("{quoted(text)} wasn't kept. {rule_of(row, column)}", subject: name_of(row, column))
}

pub fn withdraw_refusal(row: Row, column: Column) { refusals.withdraw(name_of(row, column)) }

pub fn tell_if_refused(entry: Editing<Row>) {
  column = Column.named(entry.column.field)
  if problem_with(entry.text, column) is not none {
    tell_not_kept(entry.text, entry.record, column)
  }
}

pub fn tell_if_closed(entry: Editing<Row>, rows: [Row]) {
  if rows.any(row => row.hour == entry.record.hour) { return }
  name = name_of(entry.record, Column.named(entry.column.field))
  refusals.tell("{quoted(entry.text)} wasn't kept for {name}, since that hour has been closed.")
}

fn wrong_hour(wrong: Mismatch) -> Text {
  ways = paste.spellings(wrong.hour)
  "Nothing was changed. The {words.clock(wrong.hour)} row was given {quoted(wrong.given)}, "
    + "and its hour must be {ways[..ways.size - 1].join(", ")} or {ways[ways.size - 1]}."
}

// Says why a paste can't go in at the block's corner, if it can't.
pub fn paste_refusal(pasted: [List<Text>], block: Block, rows: [Row]) -> Text? {
  below = rows[block.top..]
  if Column.all[block.left] == :time {
    given = pasted[..min(pasted.size, below.size)].map(texts => texts[Int(Column.time)])
    if paste.first_mismatch(given, below.map(row => row.hour)) is some(wrong) {
      return wrong_hour(wrong)
    }
  }

  if pasted.size > below.size or pasted.any(texts => texts.size > Column.all.size - block.left) {
    column = Column.all[max(first_figure, block.left)]
    return "Nothing was pasted, since it doesn't fit here. {rule_of(below[0], column)}"
  }

  for i, texts in pasted {
    for j, text in texts {
      column = Column.all[block.left + j]
      if column.is_figure and problem_with(text, column) is not none {
        return "Nothing was changed. {rule_of(below[i], column)} It was given {quoted(text)}."
      }
    }
  }

  none
}

// The rest of such a paste goes in, but it may have begun a column too far to the right.
pub fn tell_of_pasted_work(pasted: [List<Text>], block: Block, rows: [Row]) {
  for i, texts in pasted {
    if texts.get(Int(Column.work) - block.left) is some(text) and not text.is_blank() {
      return tell_not_kept(text, rows[block.top + i], :work)
    }
  }
}
