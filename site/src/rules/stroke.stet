// One drag of a boundary, which may sweep across several hours.
import ./day { Day }
import ./desk { Hour }
import ./split { Boundary }

// It holds only where the boundary was left in each hour. So when one boundary has pushed the
// other, bringing it back puts the other back too.
pub type Stroke {
  pub readonly boundary: Boundary,
  pub readonly hour: Hour,
  level: Int,
  levels: Map<Hour, Int> = Map(),
}

pub fn Stroke.new(boundary: Boundary, hour: Hour, level: Int) -> Stroke {
  Stroke { boundary, hour, level }
}

// A quick pointer jumps over hours, so those are filled in along a straight line.
pub fn Stroke.reach(edit self, hour: Hour, level: Int) {
  steps = (hour - @hour).abs()
  direction = if hour > @hour { 1 } else { -1 }
  for step in 1..steps {
    climb = (2 * (level - @level) * step + steps).floor_div(2 * steps)
    @levels[@hour + direction * step] = @level + climb
  }

  @levels[hour] = level
  (@hour, @level) = (hour, level)
}

pub fn Stroke.applied_to(self, take day: Day) -> Day {
  for hour, level in @levels { day.set_level(hour, @boundary, level) }

  day
}
