// How a whole day is expected to go under its plan, and the score that it earns.
import ./day { Day, Move }
import ./desk { Arrivals, Desk, Hour, seconds_an_hour }
import ./inbox { Shift, Tally }
import ./queue { Queue }
import ./scoring
import ./share { Part, Share, whole }
import ./split { Channel, Split }

// Some customers, and how many of them are answered in time. That's in millionths of a customer, so
// that hours can be added up with no rounding.
pub data Served { customers: Size, in_time: Size } where in_time <= customers * whole

// The share is rounded down, and nobody is late when there are no customers.
pub fn Served.on_time(self) -> Share {
  claim if @customers == 0 { result == whole }
  claim if @customers > 0 { result * @customers <= @in_time < (result + 1) * @customers }

  if @customers == 0 { whole } else { @in_time / @customers }
}

pub data HourOutlook {
  hour: Hour,
  split: Split,
  phones: Queue,
  chat: Queue,
  email: Tally,
  calls: Arrivals,
  chats: Arrivals,
  emails: Served,
}

pub data Outlook { desk: Desk, hours: List<HourOutlook> }

pub fn of(day: Day) -> Outlook {
  // Each open hour is worked out from its own people and its own arrivals.
  claim result.desk == day.desk and result.hours.size == day.desk.closes - day.desk.opens
  claim every i, hour in result.hours {
    hour.hour == day.desk.opens + i
      and hour.split == day.plan[hour.hour]
      and hour.email.arrived == day.desk.forecast[hour.hour].emails
  }

  claim every hour in result.hours {
    hour.calls == day.desk.forecast[hour.hour].calls
      and hour.chats == day.desk.forecast[hour.hour].chats
      and identical(hour.phones, queue.predict(day.desk.phones, hour.calls, hour.split.phones))
      and identical(hour.chat, queue.predict(day.desk.chat, hour.chats, hour.split.chat))
  }

  claim every hour in result.hours {
    (hour.phones is :overloaded) == queue.is_overloaded(
      day.desk.phones,
      day.desk.forecast[hour.hour].calls,
      hour.split.phones,
    )
      and (hour.chat is :overloaded)
        == queue.is_overloaded(day.desk.chat, day.desk.forecast[hour.hour].chats, hour.split.chat)
  }

  // Each hour starts with just the email that the one before it left.
  claim result.hours[0].email.carried_in == day.desk.email.at_opening
  claim every i in 1..result.hours.size {
    result.hours[i].email.carried_in == result.hours[i - 1].email.carried_out
  }

  // The emails that are answered are those that each hour's own people on email have time for.
  spec as_staffed =
    result.hours.map(hour => Shift { arrivals: hour.email.arrived, people: hour.split.email })
  spec as_worked = result.hours.map(hour => hour.email)
  claim inbox.never_runs_ahead(day.desk.email, as_staffed, as_worked)
  claim inbox.never_falls_behind(day.desk.email, as_staffed, as_worked)

  // No email is shown as answered in an hour when nobody is there to do it.
  claim every hour in result.hours { hour.split.email > 0 or hour.email.answered == 0 }

  // Each email counts in the hour when it came, and is in time if its turn comes by its deadline.
  claim every i, hour in result.hours {
    hour.emails.customers == hour.email.arrived + if i == 0 { day.desk.email.at_opening } else { 0 }
  }

  claim every i, hour in result.hours {
    hour.emails.in_time == inbox.reached_in_time(day.desk.email, as_worked, i) * whole
  }

  with_email(day.desk, live_hours(day))
}

// The outlook after a move, or none if it can't be made. The queues are most of the work, and a
// move changes only those of its own hour, so the others are taken from `before`.
pub fn after(day: Day, before: [LiveHour], move: Move) -> Outlook? {
  proved require identical(before, live_hours(day))
  claim (result is none) == (day.after(move) is none)
  claim if day.after(move) is some(moved) { identical(result, some(of(moved))) }

  moved = try day.after(move)
  hours = before.map(it => if it.hour == move.hour { live_hour(moved, it.hour) } else { it })
  prove identical(hours, live_hours(moved))
  with_email(moved.desk, hours)
}

pub proof fn closed_hours_make_no_difference(a: Day, b: Day) {
  require a.desk == b.desk
  require every hour in a.desk.opens..a.desk.closes { a.plan[hour] == b.plan[hour] }
  claim if of(a) returns first and of(b) returns second { identical(first, second) }

  prove identical(live_hours(a), live_hours(b))
}

// The part of an hour's outlook that no other hour affects.
pub data LiveHour { hour: Hour, split: Split, phones: Queue, chat: Queue }

pub fn live_hours(day: Day) -> List<LiveHour> {
  day.desk.open_hours().map(hour => live_hour(day, hour))
}

fn live_hour(day: Day, hour: Hour) -> LiveHour {
  (forecast, split) = (day.desk.forecast[hour], day.plan[hour])
  LiveHour {
    hour,
    split,
    phones: queue.predict(day.desk.phones, forecast.calls, split.phones),
    chat: queue.predict(day.desk.chat, forecast.chats, split.chat),
  }
}

// Adds the inbox, which runs through the whole day.
fn with_email(desk: Desk, open: [LiveHour]) -> Outlook {
  claim result.desk == desk and result.hours.size == open.size

  shifts = open.map(it => Shift { arrivals: desk.forecast[it.hour].emails, people: it.split.email })
  tallies = inbox.work_through(desk.email, shifts)
  hours = List.filled_by(open.size, i => of_hour(desk, open[i], tallies, i))
  prove hours.map(hour => hour.email) == tallies
  prove hours.map(hour => Shift { arrivals: hour.email.arrived, people: hour.split.email })
    == shifts
  Outlook { desk, hours }
}

fn of_hour(desk: Desk, hour: LiveHour, tallies: [Tally], index: Size) -> HourOutlook {
  proved require index < tallies.size and inbox.is_unbroken(desk.email, tallies)
  claim result.hour == hour.hour and result.split == hour.split and result.email == tallies[index]
  claim result.emails.customers
    == tallies[index].arrived + if index == 0 { desk.email.at_opening } else { 0 }
  claim result.emails.in_time == inbox.reached_in_time(desk.email, tallies, index) * whole

  forecast = desk.forecast[hour.hour]
  emails = inbox.starting_in(tallies, index)
  in_time = inbox.answered_in_time(desk.email, tallies, index)
  HourOutlook {
    hour: hour.hour,
    split: hour.split,
    phones: hour.phones,
    chat: hour.chat,
    email: tallies[index],
    calls: forecast.calls,
    chats: forecast.chats,
    emails: Served { customers: emails, in_time: in_time * whole },
  }
}

// How many people an hour's arrivals would keep busy without a pause.
pub fn workload(desk: Desk, hour: Hour, channel: Channel) -> F64 {
  forecast = desk.forecast[hour]
  match channel {
    :phones => queue.workload(desk.phones, forecast.calls)
    :chat => queue.workload(desk.chat, forecast.chats)
    :email => F64(forecast.emails * desk.email.handling) / F64(seconds_an_hour)
  }
}

pub fn HourOutlook.served(self, channel: Channel) -> Served {
  claim result.customers == scoring.customers(self, channel)
  claim result.in_time == scoring.in_time(self, channel)

  match channel {
    :phones => Served { customers: @calls, in_time: @calls * @phones.on_time() }
    :chat => Served { customers: @chats, in_time: @chats * @chat.on_time() }
    :email => @emails
  }
}

// Email has an inbox and no live queue.
pub fn HourOutlook.live_queue(self, channel: Channel) -> Queue? {
  match channel {
    :phones => @phones
    :chat => @chat
    :email => none
  }
}

pub fn HourOutlook.is_overloaded(self, channel: Channel) -> Bool {
  claim result == scoring.is_overloaded(self, channel)

  @live_queue(channel) is some(:overloaded)
}

pub fn Outlook.at(self, hour: Hour) -> HourOutlook {
  require @desk.opens <= hour < @desk.closes

  @hours[hour - @desk.opens]
}

// A channel's customers over the whole day.
pub fn Outlook.served(self, channel: Channel) -> Served {
  claim result.customers == scoring.all_customers(self, channel)
  claim result.in_time == scoring.all_in_time(self, channel)

  Served {
    customers: @hours.sum(hour => hour.served(channel).customers),
    in_time: @hours.sum(hour => hour.served(channel).in_time),
  }
}

pub fn Outlook.meets_target(self, hour: HourOutlook, channel: Channel) -> Bool {
  claim result == scoring.meets_target(@desk, hour, channel)

  @desk.target(channel).is_met_by(hour.served(channel).on_time())
}

pub fn Outlook.left_at_close(self) -> Size { @at(@desk.closes - 1).email.carried_out }

// The hours in which phones, chat or both are overloaded.
pub fn Outlook.overloaded_hours(self) -> Size {
  claim result == @hours.count(hour => hour.phones is :overloaded or hour.chat is :overloaded)

  @hours.count(hour => hour.is_overloaded(:phones) or hour.is_overloaded(:chat))
}

// How much of its target a channel reaches over the day, in which each hour counts by its
// customers. Beating it earns nothing more, so that a lavish hour can't make up for an abandoned
// one.
fn Outlook.part(self, channel: Channel) -> Part {
  claim result.millionths == scoring.all_earned(self, channel)
  claim result.divisor == scoring.divisor(self, channel)
  claim result.weight == scoring.weight(self, channel)

  target = @desk.target(channel)
  customers = @served(channel).customers
  if customers == 0 { return Part { millionths: 0, divisor: 1, weight: 0 } }

  millionths = @hours.sum(hour => {
    served = hour.served(channel)
    min(served.in_time * 100, served.customers * target.percent * whole)
  })

  Part { millionths, divisor: customers * target.percent, weight: target.weight }
}

pub fn Outlook.score(self) -> Share {
  claim result == scoring.score(self)

  // A plan gets full marks exactly when no hour lets down the customers of any channel.
  claim (result == whole) == every channel: Channel {
    every hour in @hours { scoring.meets_target(@desk, hour, channel) }
  }

  proof scoring.full_marks_take_every_hour(self)
  share.weighted_mean(@part(:phones), @part(:chat), @part(:email))
}
