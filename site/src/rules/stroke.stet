// One drag of a boundary, which may sweep across several hours.
import ./day { Day }
import ./desk { Hour, hours_a_day }
import ./split { Boundary }

// It holds only where the boundary was left in each hour. So when one boundary has pushed the
// other, bringing it back puts the other back too.
pub type Stroke {
  pub readonly boundary: Boundary,
  pub readonly hour: Hour,
  level: Int,
  levels: Map<Hour, Int> = Map(),
}

// Where the boundary was left in an hour, or none if the stroke hasn't crossed it.
pub spec fn Stroke.left_at(self, hour: Hour) -> Int? { @levels.get(hour) }

pub spec fn Stroke.last_level(self) -> Int { @level }

pub fn Stroke.new(boundary: Boundary, hour: Hour, level: Int) -> Stroke {
  claim result.boundary == boundary and result.hour == hour and result.last_level() == level
  claim every other: Hour { result.left_at(other) is none }

  Stroke { boundary, hour, level }
}

// A quick pointer jumps over hours, so those are filled in along a straight line.
pub fn Stroke.reach(edit self, hour: Hour, level: Int) {
  claim @boundary == old @boundary and @hour == hour and @last_level() == level
  claim @left_at(hour) == level
  claim every other: Hour {
    if is_between(other, old @hour, hour) {
      @left_at(other) is some(filled)
        and is_on_line(other, filled, (old @hour, old @last_level()), (hour, level))
    } else {
      other == hour or @left_at(other) == (old self).left_at(other)
    }
  }

  steps = (hour - @hour).abs()
  direction = if hour > @hour { 1 } else { -1 }
  for step in 1..steps {
    invariant every other: Hour {
      if is_between(other, @hour, hour) and (other - @hour).abs() < step {
        @left_at(other) is some(filled)
          and is_on_line(other, filled, (@hour, @level), (hour, level))
      } else {
        @left_at(other) == (old self).left_at(other)
      }
    }

    climb = (2 * (level - @level) * step + steps).floor_div(2 * steps)
    prove is_on_line(@hour + direction * step, @level + climb, (@hour, @level), (hour, level))
    @levels[@hour + direction * step] = @level + climb
  }

  @levels[hour] = level
  (@hour, @level) = (hour, level)
}

pub spec fn is_between(hour: Int, from: Int, to: Int) -> Bool {
  from < hour < to or to < hour < from
}

// Whether a level is within half a person of the straight line between two (hour, level) points.
pub spec fn is_on_line(hour: Int, level: Int, from: (Int, Int), to: (Int, Int)) -> Bool {
  width = (to.0 - from.0).abs()
  -width <= 2 * ((level - from.1) * width - (to.1 - from.1) * (hour - from.0).abs()) <= width
}

pub fn Stroke.applied_to(self, take day: Day) -> Day {
  claim result.desk == old day.desk

  // An hour that the stroke didn't cross is left as it was, and so is one that's locked.
  claim every hour in 0..hours_a_day {
    result.plan[hour] == match @left_at(hour) {
      some(level) if not (old day).desk.locks[hour] =>
        (old day).plan[hour].with_level(@boundary, level)
      else => (old day).plan[hour]
    }
  }

  for hour, level in @levels {
    invariant every other in 0..hours_a_day {
      day.plan[other]
        == if @left_at(other) is some(left)
            and not _rest.has(other)
            and not (old day).desk.locks[other] {
              (old day).plan[other].with_level(@boundary, left)
            } else {
              (old day).plan[other]
            }
    }

    day.set_level(hour, @boundary, level)
  }

  day
}
