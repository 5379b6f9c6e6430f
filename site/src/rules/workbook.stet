// Everything that the page keeps between visits: the day on the board, and the saved plans.
import json { Json }
import unicode
import ./day { Day, Move, Plan, keeps_locked_hours }
import ./desk { hours_a_day }

// It has no forecast of its own, so that all plans are compared on the same day.
pub data SavedPlan is Json { name: Text, plan: Plan }

// Other files can't write the saved plans, so only the functions here have to keep these true.
pub type Workbook { pub day: Day, pub readonly saved: List<SavedPlan> = [] }
  claim every method except [save, delete] { @saved == old @saved }
  claim every method {
    if has_distinct_names(old @saved) { has_distinct_names(@saved) }
  }

pub Workbook is Json

pub fn Workbook.new(take day: Day) -> Workbook {
  claim result.day == day and result.saved.is_empty()

  Workbook { day }
}

// Reads what the browser kept. The names are checked here, since a claim on the type would be
// tested by every reader, and that needs a proof that `name_key` can't panic.
pub fn read_saved(text: Str) -> Workbook? {
  claim if result is some(book) { has_distinct_names(book.saved) }
  claim if json.try_decode<Workbook>(text) returns some(found) and has_distinct_names(found.saved) {
    result == found
  }

  book = try json.try_decode<Workbook>(text)
  var keys = Set<Text>()
  for saved in book.saved {
    if not keys.add(unicode.name_key(saved.name)) { return none }
  }

  book
}

// A name picks out one plan, so a button can't open or delete its neighbor's.
pub spec fn has_distinct_names(plans: [SavedPlan]) -> Bool {
  every later in 0..plans.size {
    every earlier in 0..later { not is_same_name(plans[earlier].name, plans[later].name) }
  }
}

// Names that differ only in case, or in the spaces around them, are the same name.
pub spec fn is_same_name(a: Str, b: Str) -> Bool { unicode.name_key(a) == unicode.name_key(b) }

// Does nothing if the hour is locked, or the people aren't there to move.
pub fn Workbook.make(edit self, move: Move) {
  claim @day == ((old @day).after(move) else old @day)

  if @day.after(move) is some(moved) { @day = moved }
}

pub fn Workbook.find(self, name: Str) -> Size? {
  claim if result is some(at) { at < @saved.size and is_same_name(@saved[at].name, name) }
  claim every i, saved in @saved {
    if is_same_name(saved.name, name) { result is some(at) and at <= i }
  }

  @saved.find_where(saved => unicode.name_key(saved.name) == unicode.name_key(name))
}

pub fn Workbook.unused_name(self) -> Text {
  claim every saved in @saved { not is_same_name(saved.name, result) }

  var number = 1
  while @find("Plan {number}") is not none { number += 1 }

  "Plan {number}"
}

// Saves the plan on the board, in place of any that has this name.
pub fn Workbook.save(edit self, name: Str) {
  claim @day == old @day
  claim any saved in @saved { saved.name == name and saved.plan == @day.plan }

  // Every plan with another name is kept, as it was and where it was, and no other is added.
  claim every i, saved in old @saved { is_same_name(saved.name, name) or @saved.get(i) == saved }
  claim @saved.size == (old @saved).size + if (old self).find(name) is none { 1 } else { 0 }

  saved = SavedPlan { name, plan: @day.plan }
  if @find(name) is some(at) { @saved[at] = saved } else { @saved.push(saved) }
}

pub fn Workbook.open(edit self, name: Str) {
  claim @day.desk == old @day.desk and keeps_locked_hours(old @day, @day)
  claim if @find(name) is none { @day == old @day }

  // Its unlocked hours get the plan that has this name, fitted to the present crew.
  claim every saved in @saved {
    if has_distinct_names(@saved) and is_same_name(saved.name, name) {
      every hour in 0..hours_a_day {
        @day.desk.locks[hour]
          or @day.plan[hour] == saved.plan[hour].fitted(@day.desk.forecast[hour].on_duty)
      }
    }
  }

  if @find(name) is some(at) { @day = @day.with_plan(@saved[at].plan) }
}

pub fn Workbook.delete(edit self, name: Str) {
  claim @day == old @day
  claim if has_distinct_names(old @saved) {
    every saved in @saved { not is_same_name(saved.name, name) }
  }

  // The others are kept, as they were and in their order.
  claim @saved
    == if (old self).find(name) is some(at) { (old @saved).without(at) } else { old @saved }

  if @find(name) is some(at) { _ = @saved.remove(at) }
}
