// Everything that the page keeps between visits.
import json { Json }
import ./day { Day, Move }

pub data Workbook is Json { day: Day }

// Does nothing if the people aren't there to move.
pub fn Workbook.make(edit self, move: Move) {
  if @day.after(move) is some(moved) { @day = moved }
}
