// The handles by which the boundaries are moved, with a pointer or the keys.
import ../planner
import ../rules/desk { Hour }
import ../rules/split { Boundary, Split }
import ../words
import ./shown_hour { Part }

// How far the pointer has to go into the next column before the drag follows, as a part of its
// width. Without this, a shaky hand would change the hours on either side.
const slack = 0.2

// Which pointer took hold of a boundary, and where.
data Grab { pointer: Int, y: F64, level: Int }

var grab = Grab { pointer: 0, y: 0.0, level: 0 }

fn is_holding(event: PointerEvent) -> Bool {
  planner.drag is not none and event.id == @grab.pointer
}

// The event is from the element that the columns fill. That may run on beyond the edges of what's
// in sight, where a sweep stops.
pub fn follow(event: PointerEvent, edges: (F64, F64), person_height: F64) {
  if not is_holding(event) { return }
  stroke = planner.drag else return
  (opens, closes) = (planner.day.desk.opens, planner.day.desk.closes)
  overshoot = event.client_x - max(edges.0, min(event.client_x, edges.1 - 1.0))
  time = F64(opens) + (event.x - overshoot) / event.width * F64(closes - opens)
  is_same_hour = -slack <= time - F64(stroke.hour) <= 1.0 + slack
  hour = if is_same_hour { stroke.hour } else { time.floor().to_int_clamped(opens, closes - 1) }
  climb = ((@grab.y - event.client_y) / person_height).round().to_int_clamped(-1000, 1000)
  planner.drag_to(hour, @grab.level + climb)
}

pub fn release(event: PointerEvent) {
  if is_holding(event) { planner.end_drag() }
}

pub fn lose(event: PointerEvent) {
  if is_holding(event) { planner.interrupt() }
}

fn id_of(hour: Int, boundary: Boundary) -> HtmlName { "grip-{hour}-{boundary.name}" }

// An hour with nobody on duty has no grips, so it's passed over.
fn focus_next(from: Hour, boundary: Boundary, direction: Int) {
  staffed = planner.expected.hours.filter(other => other.split.total() > 0).map(other => other.hour)
  next = staffed.filter(hour => (hour - from) * direction > 0).min_by(hour => (hour - from).abs())
  if next is some(hour) { Window.focus(id_of(hour, boundary)) }
}

pub view Grip(hour: Hour, split: Split, boundary: Boundary, is_locked: Bool, person_height: F64) {
  live level = split.level(boundary)

  fn take_hold(event: PointerEvent) {
    if is_locked or event.button != 0 or planner.drag is not none { return }
    @grab = Grab { pointer: event.id, y: event.client_y, level: @level }
    planner.begin_drag(hour, boundary)
  }

  fn press(event: KeyEvent) {
    match event.key {
      "ArrowUp" => planner.set_level(hour, boundary, @level + 1)
      "ArrowDown" => planner.set_level(hour, boundary, @level - 1)
      "Home" => planner.set_level(hour, boundary, 0)
      "End" => planner.set_level(hour, boundary, split.total())
      "ArrowLeft" => focus_next(hour, boundary, -1)
      "ArrowRight" => focus_next(hour, boundary, 1)
      else => return
    }

    event.prevent_default()
  }

  <div
    id={id_of(hour, boundary)}
    class="grip {boundary.name}"
    class.crowded={F64(split.chat) * person_height < 15.0}
    class.held={planner.drag?.hour == hour and planner.drag?.boundary == boundary}
    style.bottom="{F64(@level) * person_height}px"
    data-part={if is_locked { Part.locked_handle.name } else { Part.handle.name }}
    role="slider"
    // The focus shows a grip's hour, so Tab skips the other hours' grips on its way to the panel.
    tabindex={if hour == planner.shown_hour { 0 } else { -1 }}
    aria-label="{boundary.label} at {words.clock(hour)}"
    aria-readonly={is_locked}
    aria-orientation="vertical"
    aria-valuemin="0"
    aria-valuemax={split.total()}
    aria-valuenow={@level}
    aria-valuetext="{split.phones} on phones, {split.chat} on chat, {split.email} on email"
    on.pointerdown={take_hold(event)}
    // The empty handler makes the grip keep the pointer, whose moves then bubble up to the board.
    on.pointermove={}
    on.keydown={press(event)}
  ></div>
}
