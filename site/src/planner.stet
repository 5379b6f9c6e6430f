// The page's state. Other files can read it, and can change it only through the functions here.
import storage
import extra/undo
import ./example
import ./rules/advice
import ./rules/day { Day, Move }
import ./rules/desk { Desk, Hour }
import ./rules/outlook
import ./rules/split { Boundary }
import ./rules/stroke { Stroke }
import ./rules/workbook { Workbook, read_saved }

live store = storage.slot(
  "workbook",
  example.first_workbook(),
  from_text: read_saved,
  on.outside_change: start_afresh(),
)

var history = undo.History<Workbook>.new(max_steps: 200)

// A drag shows at once, but isn't kept until it ends.
pub var drag: Stroke? = none

pub live workbook = @store.value
pub live kept_day = @workbook.day
pub live day = if @drag is some(stroke) { stroke.applied_to(@kept_day) } else { @kept_day }
pub live expected = outlook.of(@day)

// These leave out a drag that's under way, so they hold still until it ends.
pub live kept_outlook = outlook.of(@kept_day)
pub live best_move = advice.best(@kept_day)
pub live can_restore_cover = @kept_day.can_restore_cover()
pub live can_improve = @can_restore_cover or @best_move is not none

// Until an hour is chosen, the one with the best move is shown. views/shown_hour.stet says what
// chooses one.
var chosen_hour: Hour? = none

pub live shown_hour: Hour =
  (@chosen_hour else @best_move?.move.hour else 0).clamp(@day.desk.opens, @day.desk.closes - 1)

pub live is_unreadable = @store.is_unreadable
pub live can_undo = @history.can_undo()
pub live can_redo = @history.can_redo()

// Saves a change, as one step for Undo.
fn change<R: Owned>(make_change: pure fn(edit Workbook) -> R) -> R {
  interrupt()
  (before, answer) = @store.change(book => {
    unchanged = copy book
    (unchanged, make_change(edit book))
  })

  if @store.value != before { @history.record(before) }
  answer
}

// Calls off whatever is under way.
pub fn interrupt() {
  @drag = none
  improve.stop()
}

// Another tab has changed the workbook, and an Undo here would erase its work.
fn start_afresh() {
  interrupt()
  @history.clear()
}

pub fn undo_change() {
  interrupt()
  var book = copy @store.value
  if @history.undo(edit book) { @store.set(book) }
}

pub fn redo_change() {
  interrupt()
  var book = copy @store.value
  if @history.redo(edit book) { @store.set(book) }
}

pub fn show_hour(hour: Hour) { @chosen_hour = hour }

pub fn set_level(hour: Hour, boundary: Boundary, level: Int) {
  change(book => book.day.set_level(hour, boundary, level))
}

// The plan is fitted to the crew that the desk then has.
pub fn change_desk(make_change: pure fn(edit Desk)) {
  change(book => {
    var desk = copy book.day.desk
    make_change(edit desk)
    book.day = Day(desk, book.day.plan)
  })
}

pub fn set_lock(hour: Hour, is_locked: Bool) {
  show_hour(hour)
  change_desk(desk => desk.locks[hour] = is_locked)
}

pub fn make_move(move: Move) {
  show_hour(move.hour)
  change(book => book.make(move))
}

// Returns how many hours changed. The score that was shown for the copy includes any drag that's
// under way, so that's kept first.
pub fn copy_split(from: Hour, last: Hour) -> Size {
  end_drag()
  show_hour(from)
  change(book => book.day.copy_split(from, last))
}

pub fn restore_cover() { change(book => book.day.restore_cover()) }

// Restores cover and then follows the advice until it runs out, as one step for Undo. Each move
// keeps cover and raises the score, so it does run out. The first few are slow enough to watch.
pub action improve() {
  skip if running

  @drag = none
  var made = 0
  while @can_improve {
    if made == 0 { @history.record(@store.value) }
    if @can_restore_cover {
      @store.change(book => book.day.restore_cover())
    } else if @best_move is some(best) {
      move = best.move
      show_hour(move.hour)
      @store.change(book => book.make(move))
    }

    made += 1
    if @can_improve { await sleep(2s / (made + 4)) }
  }
}

pub fn save_plan(name: Str) { change(book => book.save(name)) }

pub fn open_plan(name: Str) { change(book => book.open(name)) }

pub fn delete_plan(name: Str) { change(book => book.delete(name)) }

// The saved plans are left as they are.
pub fn restore_example() { change(book => book.day = example.first_day()) }

pub fn begin_drag(hour: Hour, boundary: Boundary) {
  interrupt()
  show_hour(hour)
  @drag = Stroke(boundary, hour, @day.plan[hour].level(boundary))
}

pub fn drag_to(hour: Hour, level: Int) {
  show_hour(hour)
  if edit @drag is some(stroke) { stroke.reach(hour, level) }
}

pub fn end_drag() {
  stroke = @drag.take() else return
  change(book => book.day = stroke.applied_to(book.day))
}
