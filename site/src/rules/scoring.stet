// The score as README.md defines it, for the claims to compare with. The definition is never run,
// and calls none of the code that works the score out, so that one slip can't change both.
import ./day { Day }
import ./desk { Desk, Target }
import ./outlook { HourOutlook, Outlook }
import ./queue { Queue }
import ./share { whole }
import ./split { Channel }

part proofs/scoring

pub spec fn target(desk: Desk, channel: Channel) -> Target {
  match channel {
    :phones => desk.phones.target
    :chat => desk.chat.target
    :email => desk.email.target
  }
}

pub spec fn customers(hour: HourOutlook, channel: Channel) -> Int {
  match channel {
    :phones => hour.calls
    :chat => hour.chats
    :email => hour.emails.customers
  }
}

pub spec fn is_overloaded(hour: HourOutlook, channel: Channel) -> Bool {
  (channel == :phones and hour.phones is :overloaded)
    or (channel == :chat and hour.chat is :overloaded)
}

// Nobody in an overloaded hour counts as answered in time.
pub spec fn on_time(hour: HourOutlook, channel: Channel) -> Int {
  if is_overloaded(hour, channel) { return 0 }
  match channel {
    :phones => unless_quiet(hour.phones)
    :chat => unless_quiet(hour.chat)
    :email => hour.emails.on_time
  }
}

spec fn unless_quiet(queue: Queue) -> Int {
  if queue is :flowing(service) { service.on_time } else { whole }
}

// In each hour, a channel earns the part of its target that it reaches, and no more for beating it.
pub spec fn earned(desk: Desk, hour: HourOutlook, channel: Channel) -> Int {
  claim 0 <= result <= whole

  min(whole, on_time(hour, channel) * 100 / target(desk, channel).percent)
}

pub spec fn all_customers(expected: Outlook, channel: Channel) -> Int {
  expected.hours.sum(hour => customers(hour, channel))
}

// Hours count by their customers.
pub spec fn channel_score(expected: Outlook, channel: Channel) -> Int {
  if all_customers(expected, channel) == 0 { return whole }
  expected.hours.sum(hour => earned(expected.desk, hour, channel) * customers(hour, channel))
    / all_customers(expected, channel)
}

// A channel that has no customers all day is left out.
pub spec fn weight(expected: Outlook, channel: Channel) -> Int {
  if all_customers(expected, channel) == 0 { 0 } else { target(expected.desk, channel).weight }
}

pub spec fn all_weight(expected: Outlook) -> Int {
  weight(expected, :phones) + weight(expected, :chat) + weight(expected, :email)
}

// Channels count by their weights.
spec fn points(expected: Outlook) -> Int {
  channel_score(expected, :phones) * weight(expected, :phones)
    + channel_score(expected, :chat) * weight(expected, :chat)
    + channel_score(expected, :email) * weight(expected, :email)
}

pub spec fn score(expected: Outlook) -> Int {
  if all_weight(expected) == 0 { whole } else { points(expected) / all_weight(expected) }
}

// The rest rules out scores that would mislead a supervisor, whatever the formula is.

pub spec fn overloaded_customers(expected: Outlook, channel: Channel) -> Int {
  expected.hours.sum(hour => if is_overloaded(hour, channel) {
    customers(hour, channel)
  } else {
    0
  })
}

// An overloaded hour earns nothing. So the score falls short of 100 by at least those customers'
// part of their channel, times that channel's part of the weight.
pub proof fn overloads_cost_their_whole_part(expected: Outlook, channel: Channel) {
  claim (whole - expected.score()) * all_weight(expected) * all_customers(expected, channel)
    >= whole * weight(expected, channel) * overloaded_customers(expected, channel)

  overloads_cost_their_channel(expected, channel)
  a_channel_costs_the_day(expected, channel)
  chain_of_parts(
    whole - score(expected),
    all_weight(expected),
    whole - channel_score(expected, channel),
    weight(expected, channel),
    all_customers(expected, channel),
    overloaded_customers(expected, channel),
  )
}

pub proof fn an_overload_rules_out_full_marks(day: Day) {
  claim if outlook.of(day).overloaded_hours() > 0 { outlook.of(day).score() < whole }
}

// Of two plans for the same day, one that serves every hour at least as well never scores less.
pub proof fn better_service_never_scores_less(worse: Outlook, better: Outlook) {
  require worse.desk == better.desk and worse.hours.size == better.hours.size
  require every channel: Channel {
    every i in 0..worse.hours.size {
      customers(worse.hours[i], channel) == customers(better.hours[i], channel)
        and on_time(worse.hours[i], channel) <= on_time(better.hours[i], channel)
    }
  }

  claim worse.score() <= better.score()

  better_service_in_one_channel(worse, better, :phones)
  better_service_in_one_channel(worse, better, :chat)
  better_service_in_one_channel(worse, better, :email)
  prove score(worse) <= score(better)
}
