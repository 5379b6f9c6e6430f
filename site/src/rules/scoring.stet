// The score as README.md defines it, for the claims to compare with. The definition is never run,
// and calls none of the code that works the score out, so that one slip can't change both.
import ./day { Day }
import ./desk { Desk, Target }
import ./outlook { HourOutlook, Outlook }
import ./queue { Queue }
import ./share { whole }
import ./split { Channel }

part proofs/scoring

pub spec fn target(desk: Desk, channel: Channel) -> Target {
  match channel {
    :phones => desk.phones.target
    :chat => desk.chat.target
    :email => desk.email.target
  }
}

pub spec fn customers(hour: HourOutlook, channel: Channel) -> Int {
  match channel {
    :phones => hour.calls
    :chat => hour.chats
    :email => hour.emails.customers
  }
}

pub spec fn is_overloaded(hour: HourOutlook, channel: Channel) -> Bool {
  (channel == :phones and hour.phones is :overloaded)
    or (channel == :chat and hour.chat is :overloaded)
}

// This is in millionths of a customer. Nobody in an overloaded hour counts as answered in time.
pub spec fn in_time(hour: HourOutlook, channel: Channel) -> Int {
  if is_overloaded(hour, channel) { return 0 }
  match channel {
    :phones => hour.calls * unless_quiet(hour.phones)
    :chat => hour.chats * unless_quiet(hour.chat)
    :email => hour.emails.in_time
  }
}

spec fn unless_quiet(queue: Queue) -> Int {
  if queue is :flowing(service) { service.on_time } else { whole }
}

// What an hour earns if it reaches its target.
pub spec fn full_marks(desk: Desk, hour: HourOutlook, channel: Channel) -> Int {
  customers(hour, channel) * target(desk, channel).percent * whole
}

pub spec fn meets_target(desk: Desk, hour: HourOutlook, channel: Channel) -> Bool {
  in_time(hour, channel) * 100 >= full_marks(desk, hour, channel)
}

// In each hour, a channel earns the part of its target that it reaches, and no more for beating it.
pub spec fn earned(desk: Desk, hour: HourOutlook, channel: Channel) -> Int {
  min(in_time(hour, channel) * 100, full_marks(desk, hour, channel))
}

pub spec fn all_customers(expected: Outlook, channel: Channel) -> Int {
  expected.hours.sum(hour => customers(hour, channel))
}

pub spec fn all_in_time(expected: Outlook, channel: Channel) -> Int {
  expected.hours.sum(hour => in_time(hour, channel))
}

pub spec fn all_earned(expected: Outlook, channel: Channel) -> Int {
  expected.hours.sum(hour => earned(expected.desk, hour, channel))
}

// A channel's score is exactly `all_earned / divisor`, so hours count by their customers.
pub spec fn divisor(expected: Outlook, channel: Channel) -> Int {
  max(1, all_customers(expected, channel) * target(expected.desk, channel).percent)
}

// A channel that has no customers all day is left out.
pub spec fn weight(expected: Outlook, channel: Channel) -> Int {
  if all_customers(expected, channel) == 0 { 0 } else { target(expected.desk, channel).weight }
}

pub spec fn all_weight(expected: Outlook) -> Int {
  weight(expected, :phones) + weight(expected, :chat) + weight(expected, :email)
}

// A channel's score is `earned / divisor`, and counts by its weight.
spec data Term { earned: Int, divisor: Int, weight: Int }

spec fn term(expected: Outlook, channel: Channel) -> Term {
  Term {
    earned: all_earned(expected, channel),
    divisor: divisor(expected, channel),
    weight: weight(expected, channel),
  }
}

// Their weighted sum is exactly `points` over the product of the divisors.
spec fn points(a: Term, b: Term, c: Term) -> Int {
  a.weight * a.earned * b.divisor * c.divisor
    + b.weight * b.earned * a.divisor * c.divisor
    + c.weight * c.earned * a.divisor * b.divisor
}

// This is the only division, so plans that serve equally well get the same score.
spec fn mean(a: Term, b: Term, c: Term) -> Int {
  weights = a.weight + b.weight + c.weight
  if weights == 0 {
    whole
  } else {
    points(a, b, c) / (weights * a.divisor * b.divisor * c.divisor)
  }
}

pub spec fn score(expected: Outlook) -> Int {
  mean(term(expected, :phones), term(expected, :chat), term(expected, :email))
}

// The rest rules out scores that would mislead a supervisor, whatever the formula is.

pub spec fn overloaded_customers(expected: Outlook, channel: Channel) -> Int {
  expected.hours.sum(hour => if is_overloaded(hour, channel) {
    customers(hour, channel)
  } else {
    0
  })
}

// An overloaded hour earns nothing. So the score falls short of 100 by at least those customers'
// part of their channel, times that channel's part of the weight.
pub proof fn overloads_cost_their_whole_part(expected: Outlook, channel: Channel) {
  claim (whole - expected.score()) * all_weight(expected) * all_customers(expected, channel)
    >= whole * weight(expected, channel) * overloaded_customers(expected, channel)

  overloads_cost_their_channel(expected, channel)
  a_channel_costs_the_day(expected, channel)
  if all_customers(expected, channel) > 0 {
    chain_of_parts(
      whole - score(expected),
      all_weight(expected),
      whole * divisor(expected, channel) - all_earned(expected, channel),
      weight(expected, channel),
      all_customers(expected, channel),
      overloaded_customers(expected, channel),
      target(expected.desk, channel).percent,
    )
  }
}

pub proof fn an_overload_rules_out_full_marks(day: Day) {
  claim if outlook.of(day) returns expected and expected.overloaded_hours() > 0 {
    if expected.score() returns marks { marks < whole }
  }

  if outlook.of(day) returns expected { overloaded_hours_miss_their_targets(expected) }
}

// Of two plans for the same day, one that serves every hour at least as well never scores less.
pub proof fn better_service_never_scores_less(worse: Outlook, better: Outlook) {
  require worse.desk == better.desk and worse.hours.size == better.hours.size
  require every channel: Channel {
    every i in 0..worse.hours.size {
      customers(worse.hours[i], channel) == customers(better.hours[i], channel)
        and in_time(worse.hours[i], channel) <= in_time(better.hours[i], channel)
    }
  }

  claim if worse.score() returns low and better.score() returns high { low <= high }

  // No channel earns less, so their mean can't fall.
  better_service_in_one_channel(worse, better, :phones)
  better_service_in_one_channel(worse, better, :chat)
  better_service_in_one_channel(worse, better, :email)
  more_earned_never_lowers_the_mean(
    (term(worse, :phones), term(worse, :chat), term(worse, :email)),
    (term(better, :phones), term(better, :chat), term(better, :email)),
  )
}
