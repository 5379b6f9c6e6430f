// The page's state. Other files can read it, and can change it only through the functions here.
import ./example
import ./rules/desk { Hour }
import ./rules/outlook
import ./rules/split { Boundary }
import ./rules/stroke { Stroke }

var kept_day = example.first_day()

// A drag shows at once, but isn't kept until it ends.
pub var drag: Stroke? = none

pub live day = if @drag is some(stroke) { stroke.applied_to(@kept_day) } else { @kept_day }
pub live expected = outlook.of(@day)

pub fn set_level(hour: Hour, boundary: Boundary, level: Int) {
  cancel_drag()
  @kept_day.set_level(hour, boundary, level)
}

pub fn begin_drag(hour: Hour, boundary: Boundary) {
  @drag = Stroke(boundary, hour, @day.plan[hour].level(boundary))
}

pub fn drag_to(hour: Hour, level: Int) {
  if edit @drag is some(stroke) { stroke.reach(hour, level) }
}

pub fn end_drag() {
  @kept_day = @day
  @drag = none
}

pub fn cancel_drag() { @drag = none }
