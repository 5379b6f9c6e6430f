// A desk together with a plan for it.
import json { Json }
import ./cover
import ./desk { Desk, Hour, hours_a_day }
import ./split { Boundary, Channel, People, Split }

// A split for each hour of the clock.
pub type Plan = List<Split> where it.size == hours_a_day

pub data Move { hour: Hour, from: Channel, to: Channel, people: People = 1 }

// Each hour's assignments add up to those on duty. Other files can't write the fields, so only the
// functions here have to keep that true.
pub type Day { pub readonly desk: Desk, pub readonly plan: Plan }
  claim every hour in 0..hours_a_day { @plan[hour].total() == @desk.forecast[hour].on_duty }
  // A person takes one call at a time, which is what makes the phones' waits Erlang C.
  claim @desk.phones.at_once == 1
  // No method changes a locked hour.
  claim every method { keeps_locked_hours(old self, self) }

pub Day is Json

pub spec fn keeps_locked_hours(before: Day, after: Day) -> Bool {
  after.desk.locks == before.desk.locks and every hour in 0..hours_a_day {
    not before.desk.locks[hour] or after.plan[hour] == before.plan[hour]
  }
}

// The plan may have been made for another crew, so each hour is fitted to this one.
pub fn Day.new(take desk: Desk, plan: Plan) -> Day {
  proved require desk.phones.at_once == 1
  claim result.desk == desk
  claim every hour in 0..hours_a_day {
    result.plan[hour] == plan[hour].fitted(desk.forecast[hour].on_duty)
  }

  claim every hour in 0..hours_a_day {
    if plan[hour].total() == desk.forecast[hour].on_duty { result.plan[hour] == plan[hour] }
  }

  fitted = List.filled_by(hours_a_day, hour => plan[hour].fitted(desk.forecast[hour].on_duty))
  Day { desk, plan: fitted }
}

// The day as it would be if a saved plan were opened on it.
pub fn Day.with_plan(self, plan: Plan) -> Day {
  claim result.desk == @desk and keeps_locked_hours(self, result)
  claim every hour in 0..hours_a_day {
    @desk.locks[hour] or result.plan[hour] == plan[hour].fitted(@desk.forecast[hour].on_duty)
  }

  hours =
    List.filled_by(hours_a_day, hour => if @desk.locks[hour] { @plan[hour] } else { plan[hour] })
  Day(copy @desk, hours)
}

pub fn Day.set_level(edit self, hour: Hour, boundary: Boundary, level: Int) {
  claim @desk == old @desk
  claim @desk.locks[hour] or @plan[hour] == (old @plan[hour]).with_level(boundary, level)
  claim every other in 0..hours_a_day { other == hour or @plan[other] == old @plan[other] }

  if @desk.locks[hour] { return }
  @plan[hour] = @plan[hour].with_level(boundary, level)
}

// Returns none if the hour is locked, or the move takes more people from a channel than it has.
pub fn Day.after(self, move: Move) -> Day? {
  claim (result is none)
    == (@desk.locks[move.hour]
      or move.from == move.to
      or @plan[move.hour].on(move.from) < move.people)
  claim if result is some(day) {
    day.desk == @desk
      and @plan[move.hour].moved(move.from, move.to, move.people) == day.plan[move.hour]
      and every other in 0..hours_a_day { other == move.hour or day.plan[other] == @plan[other] }
  }

  if @desk.locks[move.hour] { return none }
  var plan = @plan
  plan[move.hour] = try @plan[move.hour].moved(move.from, move.to, move.people)
  Day { desk: @desk, plan }
}

// Gives an hour's split to the unlocked hours after it, up to and including `last`, each fitted to
// its own crew. Returns how many of them that changed.
pub fn Day.copy_split(edit self, from: Hour, last: Hour) -> Size {
  claim @desk == old @desk
  claim every hour in 0..hours_a_day {
    @plan[hour]
      == if from < hour <= last and not @desk.locks[hour] {
        (old @plan[from]).fitted(@desk.forecast[hour].on_duty)
      } else {
        old @plan[hour]
      }
  }

  claim result == range_list(0, hours_a_day).count(hour => @plan[hour] != (old @plan)[hour])
  claim (result == 0) == (self == old self)

  // However small the crews on the way, an hour that has the people gets the same phones and chat.
  claim every hour in from + 1..=last {
    if not @desk.locks[hour]
        and @desk.forecast[hour].on_duty >= @plan[from].phones + @plan[from].chat {
      @plan[hour].phones == @plan[from].phones and @plan[hour].chat == @plan[from].chat
    }
  }

  var changed = 0
  for hour in from + 1..=last {
    invariant changed
      == range_list(0, hours_a_day).count(other => @plan[other] != (old @plan)[other])

    copied = @plan[from].fitted(@desk.forecast[hour].on_duty)
    if @desk.locks[hour] or @plan[hour] == copied { continue }
    @plan[hour] = copied
    changed += 1
  }

  changed
}

pub fn Day.is_below_cover(self, hour: Hour) -> Bool {
  claim result
    == any channel: Channel { @plan[hour].on(channel) < cover.of(@desk, hour).on(channel) }

  // An hour that's neither marked nor short keeps its minimums, and has no overload to be avoided.
  claim (not result and cover.short_by(@desk, hour) == 0) == every channel: Channel {
    cover.is_enough(@desk, hour, channel, @plan[hour].on(channel))
  }

  not @plan[hour].reaches(cover.of(@desk, hour))
}

// Closed hours don't count.
pub fn Day.hours_below_cover(self) -> Size {
  claim result == range_list(@desk.opens, @desk.closes).count(hour => @is_below_cover(hour))

  @desk.open_hours().count(hour => @is_below_cover(hour))
}

pub fn Day.can_restore_cover(self) -> Bool {
  claim result
    == any hour in @desk.opens..@desk.closes { not @desk.locks[hour] and @is_below_cover(hour) }

  @desk.open_hours().any(hour => not @desk.locks[hour] and @is_below_cover(hour))
}

pub fn Day.restore_cover(edit self) {
  claim @desk == old @desk and not @can_restore_cover()
  claim every hour in 0..hours_a_day {
    @plan[hour]
      == if @desk.opens <= hour < @desk.closes
          and not @desk.locks[hour]
          and (old self).is_below_cover(hour) {
            (old @plan[hour]).raised_to(cover.of(@desk, hour))
          } else {
            old @plan[hour]
          }
  }

  for hour in @desk.opens..@desk.closes {
    if @desk.locks[hour] { continue }
    @plan[hour] = @plan[hour].raised_to(cover.of(@desk, hour))
  }
}
