part of scoring

spec fn earnings(desk: Desk, hours: [HourOutlook], channel: Channel) -> Int {
  hours.sum(hour => earned(desk, hour, channel))
}

proof fn hours_earn_at_most_full_marks(desk: Desk, hours: [HourOutlook], channel: Channel) {
  spec all = hours.sum(hour => customers(hour, channel))
  spec lost =
    hours.sum(hour => if is_overloaded(hour, channel) { customers(hour, channel) } else { 0 })
  spec most = target(desk, channel).percent * whole
  claim 0 <= lost <= all and 0 <= earnings(desk, hours, channel) <= most * (all - lost)
  claim (earnings(desk, hours, channel) == most * all)
    == every hour in hours { meets_target(desk, hour, channel) }

  if hours.size > 0 {
    hours_earn_at_most_full_marks(desk, hours[..hours.size - 1], channel)
  }
}

proof fn overloads_cost_their_channel(expected: Outlook, channel: Channel) {
  claim 0 <= all_earned(expected, channel) <= whole * divisor(expected, channel)
  claim 0 <= overloaded_customers(expected, channel) <= all_customers(expected, channel)
  claim whole * divisor(expected, channel) - all_earned(expected, channel)
    >= whole * target(expected.desk, channel).percent * overloaded_customers(expected, channel)

  hours_earn_at_most_full_marks(expected.desk, expected.hours, channel)
}

spec fn is_in_range(of: Term) -> Bool {
  of.weight >= 0 and of.divisor > 0 and 0 <= of.earned <= whole * of.divisor
}

spec fn shortfall(of: Term) -> Int { (whole * of.divisor - of.earned) * of.weight }

proof fn cancel(a: Int, b: Int, factor: Int) {
  require factor > 0 and a * factor >= b * factor
  claim a >= b
}

proof fn a_shortfall_costs_the_mean(a: Term, b: Term, c: Term) {
  require is_in_range(a) and is_in_range(b) and is_in_range(c)

  spec weights = a.weight + b.weight + c.weight
  claim (whole - mean(a, b, c)) * weights * a.divisor >= shortfall(a)
  claim if shortfall(a) > 0 { mean(a, b, c) < whole }
  claim if shortfall(a) == 0 and shortfall(b) == 0 and shortfall(c) == 0 { mean(a, b, c) == whole }

  if weights == 0 { return }

  // What the points lack of full marks is the three shortfalls, and none of those is negative.
  common = weights * a.divisor * b.divisor * c.divisor
  prove whole * common - points(a, b, c)
    == shortfall(a) * (b.divisor * c.divisor)
      + shortfall(b) * (a.divisor * c.divisor)
      + shortfall(c) * (a.divisor * b.divisor)
  prove shortfall(b) * (a.divisor * c.divisor) >= 0 and shortfall(c) * (a.divisor * b.divisor) >= 0
  cancel((whole - mean(a, b, c)) * weights * a.divisor, shortfall(a), b.divisor * c.divisor)
}

proof fn order_makes_no_difference(a: Term, b: Term, c: Term) {
  require is_in_range(a) and is_in_range(b) and is_in_range(c)
  claim mean(a, b, c) == mean(b, c, a) and mean(a, b, c) == mean(c, a, b)
}

proof fn a_channel_costs_the_day(expected: Outlook, channel: Channel) {
  claim (whole - score(expected)) * all_weight(expected) * divisor(expected, channel)
    >= shortfall(term(expected, channel))
  claim score(expected) <= whole
  claim (score(expected) == whole)
    == (shortfall(term(expected, :phones)) == 0
      and shortfall(term(expected, :chat)) == 0
      and shortfall(term(expected, :email)) == 0)

  overloads_cost_their_channel(expected, :phones)
  overloads_cost_their_channel(expected, :chat)
  overloads_cost_their_channel(expected, :email)
  (phones, chat, email) = (term(expected, :phones), term(expected, :chat), term(expected, :email))
  order_makes_no_difference(phones, chat, email)
  a_shortfall_costs_the_mean(phones, chat, email)
  a_shortfall_costs_the_mean(chat, email, phones)
  a_shortfall_costs_the_mean(email, phones, chat)
}

proof fn a_shortfall_is_a_missed_hour(expected: Outlook, channel: Channel) {
  claim (shortfall(term(expected, channel)) == 0)
    == every hour in expected.hours { meets_target(expected.desk, hour, channel) }

  hours_earn_at_most_full_marks(expected.desk, expected.hours, channel)
}

pub proof fn full_marks_take_every_hour(expected: Outlook) {
  claim (score(expected) == whole) == every channel: Channel {
    every hour in expected.hours { meets_target(expected.desk, hour, channel) }
  }

  // The score is whole just when no channel falls short, and one does just when it misses an hour.
  a_channel_costs_the_day(expected, :phones)
  a_shortfall_is_a_missed_hour(expected, :phones)
  a_shortfall_is_a_missed_hour(expected, :chat)
  a_shortfall_is_a_missed_hour(expected, :email)
}

proof fn overloaded_hours_miss_their_targets(expected: Outlook) {
  require every hour in expected.hours {
    (hour.phones is not :overloaded or hour.calls > 0)
      and (hour.chat is not :overloaded or hour.chats > 0)
  }

  claim if expected.hours.count(hour => hour.phones is :overloaded or hour.chat is :overloaded)
      > 0 {
    score(expected) < whole
  }

  a_channel_costs_the_day(expected, :phones)
  a_shortfall_is_a_missed_hour(expected, :phones)
  a_shortfall_is_a_missed_hour(expected, :chat)
}

proof fn chain_of_parts(
  day_loss: Int,
  weights: Int,
  loss: Int,
  its_weight: Int,
  all: Int,
  lost: Int,
  percent: Int,
) {
  require its_weight >= 0 and all > 0 and percent > 0
  require day_loss * weights * (all * percent) >= loss * its_weight
    and loss >= whole * percent * lost
  claim day_loss * weights * all >= whole * its_weight * lost
}

spec fn earns_no_more(worse: Term, better: Term) -> Bool {
  is_in_range(worse)
    and worse.earned <= better.earned
    and worse.divisor == better.divisor
    and worse.weight == better.weight
}

proof fn division_keeps_order(less: Int, more: Int, divisor: Int) {
  require less <= more and divisor > 0
  claim less / divisor <= more / divisor
}

proof fn more_earned_never_lowers_the_mean(worse: (Term, Term, Term), better: (Term, Term, Term)) {
  require earns_no_more(worse.0, better.0)
    and earns_no_more(worse.1, better.1)
    and earns_no_more(worse.2, better.2)
  claim mean(worse.0, worse.1, worse.2) <= mean(better.0, better.1, better.2)

  (a, b, c) = worse
  weights = a.weight + b.weight + c.weight
  if weights == 0 { return }

  // Each of the three terms of the points can only grow.
  prove (better.0.earned - a.earned) * (a.weight * b.divisor * c.divisor) >= 0
  prove (better.1.earned - b.earned) * (b.weight * a.divisor * c.divisor) >= 0
  prove (better.2.earned - c.earned) * (c.weight * a.divisor * b.divisor) >= 0
  division_keeps_order(
    points(a, b, c),
    points(better.0, better.1, better.2),
    weights * a.divisor * b.divisor * c.divisor,
  )
}

proof fn better_hours_earn_more(
  desk: Desk,
  worse: [HourOutlook],
  better: [HourOutlook],
  channel: Channel,
) {
  require worse.size == better.size
  require every i in 0..worse.size {
    customers(worse[i], channel) == customers(better[i], channel)
      and in_time(worse[i], channel) <= in_time(better[i], channel)
  }

  claim worse.sum(hour => customers(hour, channel)) == better.sum(hour => customers(hour, channel))
  claim earnings(desk, worse, channel) <= earnings(desk, better, channel)

  if worse.size > 0 {
    last = worse.size - 1
    better_hours_earn_more(desk, worse[..last], better[..last], channel)
  }
}

proof fn better_service_in_one_channel(worse: Outlook, better: Outlook, channel: Channel) {
  require worse.desk == better.desk and worse.hours.size == better.hours.size
  require every i in 0..worse.hours.size {
    customers(worse.hours[i], channel) == customers(better.hours[i], channel)
      and in_time(worse.hours[i], channel) <= in_time(better.hours[i], channel)
  }

  claim earns_no_more(term(worse, channel), term(better, channel))

  overloads_cost_their_channel(worse, channel)
  better_hours_earn_more(worse.desk, worse.hours, better.hours, channel)
}
