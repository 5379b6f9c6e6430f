// Which hour the board marks and the panel shows. The whole rule is:
// - A press or the focus in an hour's column shows that hour when `shows_hour`, below, says so.
// - A drag, a lock, a move or a copy shows the hour that it's made in, and a sweep the one that it
//   has reached. planner.stet does that as it makes the change.
// - Until one of those has happened, it's the hour with the best move.
import browser
import ../planner
import ../rules/desk { Hour }

// The parts of a column. Each but the rest names itself in a `data-part` attribute.
pub type Part = time | lock | handle | locked_handle | rest

// A pen counts as a finger. A click is the mouse's, or comes from Enter or Space on a button.
type Cue = mouse_down | finger_down | tap | click | focus

table shows_hour(part: Part, cue: Cue) -> Bool {
  // Showing an hour may scroll another lock under the pointer, so that waits for the lock's change.
  :lock                     | _            => false
  _                         | :mouse_down  => true

  // A finger may have come down only to scroll.
  _                         | :finger_down => false

  // A sweep ends with a tap on its handle, which mustn't go back to the hour that it began in.
  :handle                   | :tap         => false
  _                         | :tap         => true

  // These two are for the keyboard.
  :time                     | :click       => true
  :handle or :locked_handle | :focus       => true
  _                         | _            => false
}

// This goes round an hour's column, and hears the events of all its parts.
pub view ShowsHour(hour: Hour, children: view()) {
  fn hear(cue: Cue, handle: EventHandle) {
    if shows_hour(part_of(handle), cue) { planner.show_hour(hour) }
  }

  <div
    role="presentation"
    style.display="contents"
    on.pointerdown={hear(if is_finger(event) { :finger_down } else { :mouse_down }, event.handle)}
    on.click={hear(if is_finger(event) { :tap } else { :click }, event.handle)}
    on.focusin={hear(:focus, event.handle)}
  >
    children()
  </div>
}

fn is_finger(event: PointerEvent) -> Bool { event.touch or event.pen }

fn part_of(handle: EventHandle) -> Part {
  target = browser.event_of(handle)?.target?.as<Element>()
  name = target?.closest("[data-part]")?.get_attribute("data-part") else return :rest
  Part.from_name(name) else panic("a column has no such part")
}
