// The order in which the keys reach the forecast's figures.
import extra/data_table/cells { Cell }
import ./columns { Column, first_figure, last_figure }

pub fn is_figure(cell: Cell, hours: Size) -> Bool {
  cell.line < hours and cell.column < Column.all.size and Column.all[cell.column].is_figure
}

fn is_read_before(a: Cell, b: Cell) -> Bool {
  a.line < b.line or (a.line == b.line and a.column < b.column)
}

pub fn figure_after(from: Cell, hours: Size) -> Cell? {
  require from.line < hours
  claim if result is some(next) { is_figure(next, hours) and is_read_before(from, next) }

  // No figure is skipped, and there's none only past the last.
  claim every other: Cell {
    if is_figure(other, hours) and is_read_before(from, other) {
      result is some(next) and not is_read_before(other, next)
    }
  }

  if from.column < last_figure { return Cell { ..from, column: from.column + 1 } }
  if from.line + 1 < hours { return Cell { line: from.line + 1, column: first_figure } }
  none
}

pub fn figure_before(from: Cell, hours: Size) -> Cell? {
  require from.line < hours
  claim if result is some(next) { is_figure(next, hours) and is_read_before(next, from) }
  claim every other: Cell {
    if is_figure(other, hours) and is_read_before(other, from) {
      result is some(next) and not is_read_before(next, other)
    }
  }

  if from.column > first_figure {
    return Cell { ..from, column: min(from.column - 1, last_figure) }
  }

  if from.line > 0 { return Cell { line: from.line - 1, column: last_figure } }
  none
}

// Where an arrow key goes from an entry. It stays if there's no figure that way.
pub fn figure_toward(from: Cell, down: Int, right: Int, hours: Size) -> Cell {
  claim if is_figure(from, hours) { is_figure(result, hours) }

  line = Size.of(from.line + down) else return from
  column = Size.of(from.column + right) else return from
  if is_figure(Cell { line, column }, hours) { Cell { line, column } } else { from }
}
