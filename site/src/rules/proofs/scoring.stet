part of scoring

spec fn earnings(desk: Desk, hours: [HourOutlook], channel: Channel) -> Int {
  hours.sum(hour => earned(desk, hour, channel) * customers(hour, channel))
}

proof fn only_flowing_hours_earn(desk: Desk, hours: [HourOutlook], channel: Channel) {
  spec all = hours.sum(hour => customers(hour, channel))
  spec lost =
    hours.sum(hour => if is_overloaded(hour, channel) { customers(hour, channel) } else { 0 })
  claim 0 <= lost <= all and 0 <= earnings(desk, hours, channel) <= whole * (all - lost)

  if hours.size > 0 {
    only_flowing_hours_earn(desk, hours[..hours.size - 1], channel)
  }
}

proof fn overloads_cost_their_channel(expected: Outlook, channel: Channel) {
  claim 0 <= channel_score(expected, channel) <= whole
  claim 0 <= overloaded_customers(expected, channel) <= all_customers(expected, channel)
  claim (whole - channel_score(expected, channel)) * all_customers(expected, channel)
    >= whole * overloaded_customers(expected, channel)

  only_flowing_hours_earn(expected.desk, expected.hours, channel)
}

proof fn a_channel_costs_the_day(expected: Outlook, channel: Channel) {
  claim (whole - score(expected)) * all_weight(expected)
    >= (whole - channel_score(expected, channel)) * weight(expected, channel)

  overloads_cost_their_channel(expected, :phones)
  overloads_cost_their_channel(expected, :chat)
  overloads_cost_their_channel(expected, :email)
  prove score(expected) * all_weight(expected) <= points(expected)
}

proof fn chain_of_parts(
  day_loss: Int,
  weights: Int,
  loss: Int,
  its_weight: Int,
  all: Int,
  lost: Int,
) {
  require its_weight >= 0 and all >= 0
  require day_loss * weights >= loss * its_weight and loss * all >= whole * lost
  claim day_loss * weights * all >= whole * its_weight * lost
}

proof fn better_hours_earn_more(
  desk: Desk,
  worse: [HourOutlook],
  better: [HourOutlook],
  channel: Channel,
) {
  require worse.size == better.size
  require every i in 0..worse.size {
    customers(worse[i], channel) == customers(better[i], channel)
      and on_time(worse[i], channel) <= on_time(better[i], channel)
  }

  claim worse.sum(hour => customers(hour, channel)) == better.sum(hour => customers(hour, channel))
  claim earnings(desk, worse, channel) <= earnings(desk, better, channel)

  if worse.size > 0 {
    last = worse.size - 1
    better_hours_earn_more(desk, worse[..last], better[..last], channel)
    prove earned(desk, worse[last], channel) * customers(worse[last], channel)
      <= earned(desk, better[last], channel) * customers(better[last], channel)
  }
}

proof fn better_service_in_one_channel(worse: Outlook, better: Outlook, channel: Channel) {
  require worse.desk == better.desk and worse.hours.size == better.hours.size
  require every i in 0..worse.hours.size {
    customers(worse.hours[i], channel) == customers(better.hours[i], channel)
      and on_time(worse.hours[i], channel) <= on_time(better.hours[i], channel)
  }

  claim weight(worse, channel) == weight(better, channel)
  claim channel_score(worse, channel) * weight(worse, channel)
    <= channel_score(better, channel) * weight(better, channel)

  better_hours_earn_more(worse.desk, worse.hours, better.hours, channel)
  prove channel_score(worse, channel) <= channel_score(better, channel)
}
