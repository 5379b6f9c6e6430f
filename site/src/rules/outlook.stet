// How a whole day is expected to go under its plan, and the score that it earns.
import ./day { Day }
import ./desk { Arrivals, Desk, Hour, Percent, seconds_an_hour }
import ./inbox { Shift, Tally }
import ./queue { Queue }
import ./scoring
import ./share { Part, Share, whole }
import ./split { Channel, Split }

// Some customers, and the share of them who are answered in time.
pub data Served { customers: Size, on_time: Share }

// The share is rounded down, and nobody is late in an hour that has no customers.
spec fn is_share_of(served: Served, in_time: Int) -> Bool {
  served.on_time == if served.customers == 0 { whole } else { in_time * whole / served.customers }
}

pub data HourOutlook {
  hour: Hour,
  split: Split,
  phones: Queue,
  chat: Queue,
  email: Tally,
  calls: Arrivals,
  chats: Arrivals,
  emails: Served,
}

pub data Outlook { desk: Desk, hours: List<HourOutlook> }

pub fn of(day: Day) -> Outlook {
  // Each open hour is worked out from its own people and its own arrivals.
  claim result.desk == day.desk and result.hours.size == day.desk.closes - day.desk.opens
  claim every i, hour in result.hours {
    hour.hour == day.desk.opens + i
      and hour.split == day.plan[hour.hour]
      and hour.email.arrived == day.desk.forecast[hour.hour].emails
  }

  claim every hour in result.hours {
    hour.calls == day.desk.forecast[hour.hour].calls
      and hour.chats == day.desk.forecast[hour.hour].chats
      and identical(hour.phones, queue.predict(day.desk.phones, hour.calls, hour.split.phones))
      and identical(hour.chat, queue.predict(day.desk.chat, hour.chats, hour.split.chat))
  }

  claim every hour in result.hours {
    (hour.phones is :overloaded) == queue.is_overloaded(
      day.desk.phones,
      day.desk.forecast[hour.hour].calls,
      hour.split.phones,
    )
      and (hour.chat is :overloaded)
        == queue.is_overloaded(day.desk.chat, day.desk.forecast[hour.hour].chats, hour.split.chat)
  }

  // Each hour starts with just the email that the one before it left.
  claim result.hours[0].email.carried_in == day.desk.email.at_opening
  claim every i in 1..result.hours.size {
    result.hours[i].email.carried_in == result.hours[i - 1].email.carried_out
  }

  // The emails that are answered are those that each hour's own people on email have time for.
  spec as_staffed =
    result.hours.map(hour => Shift { arrivals: hour.email.arrived, people: hour.split.email })
  spec as_worked = result.hours.map(hour => hour.email)
  claim inbox.never_runs_ahead(day.desk.email, as_staffed, as_worked)
  claim inbox.never_falls_behind(day.desk.email, as_staffed, as_worked)

  // No email is shown as answered in an hour when nobody is there to do it.
  claim every hour in result.hours { hour.split.email > 0 or hour.email.answered == 0 }

  // Each email counts in the hour when it came, and is in time if its turn comes by its deadline.
  claim every i, hour in result.hours {
    hour.emails.customers == hour.email.arrived + if i == 0 { day.desk.email.at_opening } else { 0 }
  }

  claim every i, hour in result.hours {
    is_share_of(hour.emails, inbox.reached_in_time(day.desk.email, as_worked, i))
  }

  desk = day.desk
  open = desk.open_hours()
  shifts =
    open.map(hour => Shift { arrivals: desk.forecast[hour].emails, people: day.plan[hour].email })
  tallies = inbox.work_through(desk.email, shifts)
  hours = List.filled_by(open.size, i => of_hour(day, open[i], tallies, i))
  prove hours.map(hour => hour.email) == tallies
  prove hours.map(hour => Shift { arrivals: hour.email.arrived, people: hour.split.email })
    == shifts
  Outlook { desk, hours }
}

fn of_hour(day: Day, hour: Hour, tallies: [Tally], index: Size) -> HourOutlook {
  proved require index < tallies.size and inbox.is_unbroken(day.desk.email, tallies)
  claim result.hour == hour and result.split == day.plan[hour] and result.email == tallies[index]
  claim result.emails.customers
    == tallies[index].arrived + if index == 0 { day.desk.email.at_opening } else { 0 }
  claim is_share_of(result.emails, inbox.reached_in_time(day.desk.email, tallies, index))

  (forecast, split) = (day.desk.forecast[hour], day.plan[hour])
  emails = inbox.starting_in(tallies, index)
  in_time = inbox.answered_in_time(day.desk.email, tallies, index)
  HourOutlook {
    hour,
    split,
    phones: queue.predict(day.desk.phones, forecast.calls, split.phones),
    chat: queue.predict(day.desk.chat, forecast.chats, split.chat),
    email: tallies[index],
    calls: forecast.calls,
    chats: forecast.chats,
    emails: Served { customers: emails, on_time: share.of(in_time, emails) },
  }
}

// How many people an hour's arrivals would keep busy without a pause.
pub fn workload(desk: Desk, hour: Hour, channel: Channel) -> F64 {
  forecast = desk.forecast[hour]
  match channel {
    :phones => queue.workload(desk.phones, forecast.calls)
    :chat => queue.workload(desk.chat, forecast.chats)
    :email => F64(forecast.emails * desk.email.handling) / F64(seconds_an_hour)
  }
}

pub fn HourOutlook.served(self, channel: Channel) -> Served {
  claim result.customers == scoring.customers(self, channel)
  claim result.on_time == scoring.on_time(self, channel)

  match channel {
    :phones => Served { customers: @calls, on_time: @phones.on_time() }
    :chat => Served { customers: @chats, on_time: @chat.on_time() }
    :email => @emails
  }
}

// Email has an inbox and no live queue.
pub fn HourOutlook.live_queue(self, channel: Channel) -> Queue? {
  match channel {
    :phones => @phones
    :chat => @chat
    :email => none
  }
}

pub fn HourOutlook.is_overloaded(self, channel: Channel) -> Bool {
  claim result == scoring.is_overloaded(self, channel)

  @live_queue(channel) is some(:overloaded)
}

pub fn Outlook.at(self, hour: Hour) -> HourOutlook {
  require @desk.opens <= hour < @desk.closes

  @hours[hour - @desk.opens]
}

pub spec fn is_mean_of_hours(expected: Outlook, channel: Channel, on_time: Int) -> Bool {
  customers = scoring.all_customers(expected, channel)
  customers == 0
    or on_time
      == expected.hours.sum(
        hour => scoring.on_time(hour, channel) * scoring.customers(hour, channel)
      ) / customers
}

// A channel's customers over the whole day.
pub fn Outlook.served(self, channel: Channel) -> Served {
  claim result.customers == scoring.all_customers(self, channel)
  claim is_mean_of_hours(self, channel, result.on_time)

  parts = @hours
    .map(hour => hour.served(channel))
    .map(served => Part { share: served.on_time, weight: served.customers })
  Served { customers: parts.sum(part => part.weight), on_time: share.weighted_mean(parts) }
}

pub fn Outlook.meets_target(self, hour: HourOutlook, channel: Channel) -> Bool {
  claim result == (scoring.earned(@desk, hour, channel) == whole)

  @desk.target(channel).is_met_by(hour.served(channel).on_time)
}

pub fn Outlook.left_at_close(self) -> Size { @at(@desk.closes - 1).email.carried_out }

// The hours in which phones, chat or both are overloaded.
pub fn Outlook.overloaded_hours(self) -> Size {
  claim result == @hours.count(hour => hour.phones is :overloaded or hour.chat is :overloaded)

  @hours.count(hour => hour.is_overloaded(:phones) or hour.is_overloaded(:chat))
}

// How much of a target is reached. Beating it earns nothing more, so that a lavish hour can't make
// up for an abandoned one.
fn attainment(on_time: Share, target: Percent) -> Share {
  claim (result == whole) == (on_time * 100 >= target * whole)

  min(whole, on_time * 100 / target)
}

// A channel's attainment over the day, in which each hour counts by its customers.
fn Outlook.part(self, channel: Channel) -> Part {
  claim result.share == scoring.channel_score(self, channel)
  claim result.weight == scoring.weight(self, channel)

  target = @desk.target(channel)
  hours = @hours.map(hour => Part {
    share: attainment(hour.served(channel).on_time, target.percent),
    weight: hour.served(channel).customers,
  })

  has_customers = hours.any(hour => hour.weight > 0)
  Part { share: share.weighted_mean(hours), weight: if has_customers { target.weight } else { 0 } }
}

pub fn Outlook.score(self) -> Share {
  claim result == scoring.score(self)

  // A plan gets full marks exactly when no hour lets down the customers of any channel.
  claim (result == whole) == every channel: Channel {
    every hour in @hours {
      hour.served(channel).customers == 0
        or hour.served(channel).on_time * 100 >= @desk.target(channel).percent * whole
    }
  }

  share.weighted_mean([@part(:phones), @part(:chat), @part(:email)])
}
