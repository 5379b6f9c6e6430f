import ./samples { day_of, staff }

// The proofs take `name_key` as it comes, so these say which names it should treat as one.
table Name | text: Str  | family: Int {
  lower    | "monday"   | 0
  upper    | "MONDAY"   | 0
  padded   | " Monday " | 0
  spaced   | "mon day"  | 1
  accented | "Mónday"   | 2
  numbered | "plan 1"   | 3
}

type OnPhones = Int where 0 <= it <= 4
type Step = set(OnPhones) | save(Name) | open(Name) | delete(Name)

test "a workbook agrees with a plain list of plans, and reads back after every step" (
  steps: List<Step>,
) {
  var book = Workbook(day_of([(staff(0, 0, 4), (0, 0, 0))]))
  var on_phones = 0, model = List<(Name, Int)>()
  for step in steps {
    match step {
      :set(level) => {
        book.day.set_level(9, :lower, level)
        on_phones = level
      }
      :save(name) => {
        book.save(name.text)
        at = model.find_where(plan => plan.0.family == name.family)
        if at is some(i) { model[i] = (name, on_phones) } else { model.push((name, on_phones)) }
      }
      :open(name) => {
        book.open(name.text)
        if model.first_where(plan => plan.0.family == name.family) is some(plan) {
          on_phones = plan.1
        }
      }
      :delete(name) => {
        book.delete(name.text)
        model.retain(plan => plan.0.family != name.family)
      }
    }

    expect book.day.plan[9].phones == on_phones
    expect book.saved.map(saved => "{saved.name}: {saved.plan[9].phones}")
      == model.map(plan => "{plan.0.text}: {plan.1}")
    expect book.unused_name()
      == if model.any(plan => plan.0 == :numbered) { "Plan 2" } else { "Plan 1" }
    expect read_saved(json.encode(book)) == book
  }
}
