// Pasting into the forecast. The grid pastes by position alone and says little of a refusal, so a
// paste is checked before the grid hears of it.
import browser
import extra/data_table/cells { Block }
import extra/data_table/clipboard_text
import extra/data_table/grid
import ../rules/columns { Column, Row, first_figure }
import ../rules/paste { Mismatch }
import ../words
import ./forecast_checks { is_in_field, is_refused, quoted, rule_of, tell_not_kept }
import ./refusals

pub helper paste_checks(cursor: grid.cursor<Row>, rows: [Row]) {
  // While this is true, the grid's own line is about an earlier paste.
  pub var was_refused = false

  task forget_refusal {
    restart on rows, cursor.news

    @was_refused = false
  }

  pub fn listen(element: HTMLElement) {
    element.on_paste(event => if not is_in_field(event) { catch_paste(event) }, capture: true)
  }

  fn catch_paste(event: ClipboardEvent) {
    block = cursor.block else return
    pasted = pasted_rows(event.clipboard_data?.get_data("text/plain") else "", block)
    (left, below) = (Column.all[block.left], rows[block.top..])
    refusal = refusal_of(pasted, left, below)
    @was_refused = refusal is not none
    if refusal is some(why) {
      refusals.tell(why)
    } else if left == :time {
      cursor.paste(TextEvent { text: clipboard_text.write(figures_only(pasted, below)) })
    } else {
      // The grid takes this paste as it is.
      return tell_of_pasted_work(pasted, left, below)
    }

    event.prevent_default()
    event.stop_propagation()
  }
}

// What a paste puts in each row, from the top of the selected block. A lone value fills the block.
fn pasted_rows(text: Str, block: Block) -> List<List<Text>> {
  values = clipboard_text.read(text)
  [[only]] = values else return values
  List.filled(block.bottom - block.top + 1, List.filled(block.right - block.left + 1, only))
}

// Says why a paste can't go in, if it can't. It begins in the column `left` of the first of `rows`.
fn refusal_of(pasted: [List<Text>], left: Column, rows: [Row]) -> Text? {
  if left == :time {
    given = pasted[..min(pasted.size, rows.size)].map(texts => texts[Int(Column.time)])
    if paste.first_mismatch(given, rows.map(row => row.hour)) is some(wrong) {
      return wrong_hour(wrong)
    }
  }

  columns = Column.all[Int(left)..]
  if pasted.size > rows.size or pasted.any(texts => texts.size > columns.size) {
    column = Column.all[max(first_figure, Int(left))]
    return "Nothing was pasted, since it doesn't fit here. {rule_of(rows[0], column)}"
  }

  for i, texts in pasted {
    for j, text in texts {
      if columns[j].is_figure and is_refused(text, columns[j]) {
        return "Nothing was changed. {rule_of(rows[i], columns[j])} It was given {quoted(text)}."
      }
    }
  }

  none
}

fn wrong_hour(wrong: Mismatch) -> Text {
  ways = paste.spellings(wrong.hour)
  "Nothing was changed. The {words.clock(wrong.hour)} row was given {quoted(wrong.given)}, "
    + "and its hour must be {ways[..ways.size - 1].join(", ")} or {ways[ways.size - 1]}."
}

// The grid complains of a cell that can't be edited, unless it's given what's there already. So in
// a paste that begins with its hours, only the figures stay as they were pasted.
fn figures_only(take pasted: List<List<Text>>, rows: [Row]) -> List<List<Text>> {
  for i, edit texts in pasted {
    for j, edit text in texts {
      if Column.all[j] == :time { text = rows[i].time }
      if not Column.all[j].has_data { text = "" }
    }
  }

  pasted
}

// The rest of such a paste goes in, but it may have begun a column too far to the right.
fn tell_of_pasted_work(pasted: [List<Text>], left: Column, rows: [Row]) {
  for i, texts in pasted {
    if texts.get(Int(Column.work) - Int(left)) is some(text) and not text.is_blank() {
      return tell_not_kept(text, rows[i], :work)
    }
  }
}
