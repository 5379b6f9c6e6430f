// The score as README.md defines it, for the claims to compare with. It's never run, and calls
// none of the code that works the score out, so that one slip can't change both.
import ./desk { Desk, Target }
import ./outlook { HourOutlook, Outlook }
import ./queue { Queue }
import ./share { whole }
import ./split { Channel }

pub spec fn target(desk: Desk, channel: Channel) -> Target {
  match channel {
    :phones => desk.phones.target
    :chat => desk.chat.target
    :email => desk.email.target
  }
}

pub spec fn customers(hour: HourOutlook, channel: Channel) -> Int {
  match channel {
    :phones => hour.calls
    :chat => hour.chats
    :email => hour.emails.customers
  }
}

pub spec fn is_overloaded(hour: HourOutlook, channel: Channel) -> Bool {
  (channel == :phones and hour.phones is :overloaded)
    or (channel == :chat and hour.chat is :overloaded)
}

// Nobody in an overloaded hour counts as answered in time.
pub spec fn on_time(hour: HourOutlook, channel: Channel) -> Int {
  if is_overloaded(hour, channel) { return 0 }
  match channel {
    :phones => unless_quiet(hour.phones)
    :chat => unless_quiet(hour.chat)
    :email => hour.emails.on_time
  }
}

spec fn unless_quiet(queue: Queue) -> Int {
  if queue is :flowing(service) { service.on_time } else { whole }
}

// In each hour, a channel earns the part of its target that it reaches, and no more for beating it.
pub spec fn earned(desk: Desk, hour: HourOutlook, channel: Channel) -> Int {
  min(whole, on_time(hour, channel) * 100 / target(desk, channel).percent)
}

pub spec fn all_customers(expected: Outlook, channel: Channel) -> Int {
  expected.hours.sum(hour => customers(hour, channel))
}

// Hours count by their customers.
pub spec fn channel_score(expected: Outlook, channel: Channel) -> Int {
  if all_customers(expected, channel) == 0 { return whole }
  expected.hours.sum(hour => earned(expected.desk, hour, channel) * customers(hour, channel))
    / all_customers(expected, channel)
}

// A channel that has no customers all day is left out.
pub spec fn weight(expected: Outlook, channel: Channel) -> Int {
  if all_customers(expected, channel) == 0 { 0 } else { target(expected.desk, channel).weight }
}

pub spec fn all_weight(expected: Outlook) -> Int {
  weight(expected, :phones) + weight(expected, :chat) + weight(expected, :email)
}

// Channels count by their weights.
pub spec fn score(expected: Outlook) -> Int {
  if all_weight(expected) == 0 { return whole }
  points = channel_score(expected, :phones) * weight(expected, :phones)
    + channel_score(expected, :chat) * weight(expected, :chat)
    + channel_score(expected, :email) * weight(expected, :email)
  points / all_weight(expected)
}
