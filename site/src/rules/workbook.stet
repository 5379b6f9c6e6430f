// Everything that the page keeps between visits: the day on the board, and the saved plans.
import json { Json }
import unicode
import ./day { Day, Move, Plan }

// It has no forecast of its own, so that all plans are compared on the same day.
pub data SavedPlan is Json { name: Text, plan: Plan }

pub data Workbook is Json { day: Day, saved: List<SavedPlan> = [] }

// Does nothing if the people aren't there to move.
pub fn Workbook.make(edit self, move: Move) {
  if @day.after(move) is some(moved) { @day = moved }
}

// Names that differ only in case or spacing are the same name.
pub fn Workbook.find(self, name: Str) -> Size? {
  @saved.find_where(saved => unicode.name_key(saved.name) == unicode.name_key(name))
}

pub fn Workbook.unused_name(self) -> Text {
  var number = 1
  while @find("Plan {number}") is not none { number += 1 }

  "Plan {number}"
}

// Saves the plan on the board, in place of any that has this name.
pub fn Workbook.save(edit self, name: Str) {
  saved = SavedPlan { name, plan: @day.plan }
  if @find(name) is some(at) { @saved[at] = saved } else { @saved.push(saved) }
}

pub fn Workbook.open(edit self, name: Str) {
  if @find(name) is some(at) { @day = Day(@day.desk, @saved[at].plan) }
}

pub fn Workbook.delete(edit self, name: Str) {
  if @find(name) is some(at) { _ = @saved.remove(at) }
}
