// What the supervisor knows about her desk: who is on duty, what arrives, how long it takes and
// what service she is aiming for.
import json { Json }
import ./scoring
import ./share { Share, whole }
import ./split { Channel, People }

pub const hours_a_day = 24
pub const seconds_an_hour = 3600

// An hour is named by the time at which it starts, so 9 runs from 09:00 to 10:00.
pub type Hour = Int where 0 <= it < hours_a_day

pub type Arrivals = Int where 0 <= it <= 9999, "must be a whole number from 0 to 9999"
pub type Seconds = Int where 1 <= it <= 7200
pub type AtOnce = Int where 1 <= it <= 6
pub type Slowdown = Int where 0 <= it <= 100
pub type Hours = Int where 1 <= it <= hours_a_day
pub type Percent = Int where 1 <= it <= 100
pub type Weight = Int where 1 <= it <= 10

pub data Forecast is Json { on_duty: People, calls: Arrivals, chats: Arrivals, emails: Arrivals }

// The share of customers who should be answered in time, and how much that counts in the score.
pub data Target is Json { percent: Percent, weight: Weight }

pub fn Target.is_met_by(self, on_time: Share) -> Bool { on_time * 100 >= @percent * whole }

// A channel whose customers wait on the line. Each person holds up to `at_once` conversations, and
// every one beyond the first adds `slowdown` percent to the length of them all.
pub data Line is Json {
  handling: Seconds,
  at_once: AtOnce = 1,
  slowdown: Slowdown = 0,
  within: Seconds,
  target: Target,
  minimum: People = 0,
  avoids_overloads: Bool = false,
}

pub data Mailbox is Json {
  handling: Seconds,
  at_opening: Arrivals,
  within: Hours,
  target: Target,
  minimum: People = 0,
}

// Whether each hour of the clock is locked.
pub type Locks = List<Bool> where it.size == hours_a_day

// The forecast and the locks cover the whole clock, so closing earlier doesn't lose what was
// entered.
pub data Desk is Json {
  opens: Hour,
  closes: Hours,
  forecast: List<Forecast>,
  phones: Line,
  chat: Line,
  email: Mailbox,
  locks: Locks = List.filled(hours_a_day, false),
} where opens < closes and forecast.size == hours_a_day

pub fn Desk.open_hours(self) -> List<Hour> {
  claim result.size == @closes - @opens
  claim every i, hour in result { hour == @opens + i }

  List.filled_by(@closes - @opens, i => Hour(@opens + i))
}

// The email that's forecast for before opening and after closing, which no plan has to answer.
pub fn Desk.uncounted_emails(self) -> Size {
  // Every email in the forecast either comes in an open hour, or is one of these.
  claim result + @forecast[@opens..@closes].sum(hour => hour.emails)
    == @forecast.sum(hour => hour.emails)

  @forecast[..@opens].sum(hour => hour.emails) + @forecast[@closes..].sum(hour => hour.emails)
}

pub fn Desk.target(self, channel: Channel) -> Target {
  claim result == scoring.target(self, channel)

  match channel {
    :phones => @phones.target
    :chat => @chat.target
    :email => @email.target
  }
}
