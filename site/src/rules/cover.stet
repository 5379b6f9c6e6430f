// The people that each channel should keep in an hour, as far as that hour's crew allows.
import ./desk { Arrivals, Desk, Hour, Line }
import ./queue
import ./split { Channel, Split }

// What the settings ask for, which may be more than any crew.
pub fn required(desk: Desk, hour: Hour, channel: Channel) -> Size {
  claim is_enough(desk, hour, channel, result)
  claim every fewer in 0..result { not is_enough(desk, hour, channel, fewer) }

  match channel {
    :phones => required_on(desk.phones, desk.forecast[hour].calls)
    :chat => required_on(desk.chat, desk.forecast[hour].chats)
    :email => desk.email.minimum
  }
}

fn required_on(line: Line, arrivals: Arrivals) -> Size {
  if not line.avoids_overloads { return line.minimum }
  max(line.minimum, queue.fewest_without_overload(line, arrivals))
}

// Whether this many people on a channel would satisfy its minimum and its switch.
pub spec fn is_enough(desk: Desk, hour: Hour, channel: Channel, people: Int) -> Bool {
  match channel {
    :phones => is_enough_on(desk.phones, desk.forecast[hour].calls, people)
    :chat => is_enough_on(desk.chat, desk.forecast[hour].chats, people)
    :email => people >= desk.email.minimum
  }
}

spec fn is_enough_on(line: Line, arrivals: Arrivals, people: Int) -> Bool {
  people >= line.minimum
    and not (line.avoids_overloads and queue.is_overloaded(line, arrivals, people))
}

// What the crew can supply of the requirements. Any people who are left over aren't in it.
pub fn of(desk: Desk, hour: Hour) -> Split {
  spec on_duty = desk.forecast[hour].on_duty
  claim every channel: Channel { result.on(channel) <= required(desk, hour, channel) }
  claim result.total() == min(on_duty, all_required(desk, hour))

  // Each of these gets nobody until those before it are met: the minimums of phones, chat and
  // email, and then the switches of phones and chat.
  claim result.phones >= min(desk.phones.minimum, on_duty)
  claim if result.email > 0 or result.phones > desk.phones.minimum {
    result.chat >= desk.chat.minimum
  }

  claim if result.phones > desk.phones.minimum or result.chat > desk.chat.minimum {
    result.email == desk.email.minimum
  }

  claim if result.chat > desk.chat.minimum { result.phones == required(desk, hour, :phones) }

  crew = desk.forecast[hour].on_duty
  phones = min(desk.phones.minimum, crew)
  chat = min(desk.chat.minimum, crew - phones)
  email = min(desk.email.minimum, crew - phones - chat)
  left = crew - phones - chat - email
  more_on_phones = min(required(desk, hour, :phones) - phones, left)
  more_on_chat = min(required(desk, hour, :chat) - chat, left - more_on_phones)
  Split { phones: phones + more_on_phones, chat: chat + more_on_chat, email }
}

// How many more people the hour would need to meet every requirement.
pub fn short_by(desk: Desk, hour: Hour) -> Size {
  claim result == all_required(desk, hour) - of(desk, hour).total()

  // An hour that isn't called short has cover that satisfies every minimum and switch.
  claim (result == 0)
    == every channel: Channel { is_enough(desk, hour, channel, of(desk, hour).on(channel)) }

  max(0, all_required(desk, hour) - desk.forecast[hour].on_duty)
}

fn all_required(desk: Desk, hour: Hour) -> Size {
  required(desk, hour, :phones) + required(desk, hour, :chat) + required(desk, hour, :email)
}
