// How one hour's crew is divided among the three channels.
import fields
import json { Json }

pub const max_crew = 100

pub type People = Int where 0 <= it <= max_crew, "must be a whole number from 0 to 100"

pub table Channel | label: Str | contact: Str {
  phones          | "Phones"   | "call"
  chat            | "Chat"     | "chat"
  email           | "Email"    | "email"
}

// The crew is stacked with phones at the bottom, chat in the middle and email on top, so two
// boundaries divide it.
pub table Boundary | label: Str {
  lower            | "Phones and chat"
  upper            | "Chat and email"
}

pub data Split { phones: People, chat: People, email: People }
  where phones + chat + email <= max_crew

pub Split is Json
pub Split is fields.Fields

pub fn Split.total(self) -> People {
  claim result == @on(:phones) + @on(:chat) + @on(:email)

  @phones + @chat + @email
}

pub fn Split.on(self, channel: Channel) -> People {
  claim result == [@phones, @chat, @email][Int(channel)]

  match channel {
    :phones => @phones
    :chat => @chat
    :email => @email
  }
}

// How many people are below a boundary.
pub fn Split.level(self, boundary: Boundary) -> People {
  claim result == if boundary == :lower { @phones } else { @total() - @email }

  match boundary {
    :lower => @phones
    :upper => @phones + @chat
  }
}

// Puts a boundary as near to a level as the crew allows. It pushes the other one if they meet.
pub fn Split.with_level(self, boundary: Boundary, level: Int) -> Split {
  claim result.total() == @total()
  claim result.level(boundary) == level.clamp(0, @total())
  claim if boundary == :lower { result.email == min(@email, @total() - result.phones) }
  claim if boundary == :upper { result.phones == min(@phones, @total() - result.email) }

  wanted = level.clamp(0, @total())
  (lower, upper) = match boundary {
    :lower => (wanted, max(wanted, @level(:upper)))
    :upper => (min(wanted, @level(:lower)), wanted)
  }

  Split { phones: lower, chat: upper - lower, email: @total() - upper }
}

// Returns none if the channels are the same, or there aren't that many people to move.
pub fn Split.moved(self, from: Channel, to: Channel, people: People) -> Split? {
  claim (result is none) == (from == to or @on(from) < people)
  claim if result is some(after) {
    after.total() == @total()
      and after.on(from) == @on(from) - people
      and after.on(to) == @on(to) + people
  }

  if from == to or @on(from) < people { return none }
  Split {
    phones: @phones + change_to(:phones, from, to) * people,
    chat: @chat + change_to(:chat, from, to) * people,
    email: @email + change_to(:email, from, to) * people,
  }
}

fn change_to(channel: Channel, from: Channel, to: Channel) -> Int {
  if channel == to { 1 } else if channel == from { -1 } else { 0 }
}

// Fits the split to a crew of another size. Email can wait, so it takes any extra people and is
// the first to lose them. Chat loses them next, and phones last.
pub fn Split.fitted(self, on_duty: People) -> Split {
  claim result.total() == on_duty
  claim if on_duty == @total() { result == self }
  claim if on_duty >= @phones + @chat { result.phones == @phones and result.chat == @chat }
  claim if on_duty < @phones + @chat {
    result.email == 0 and result.phones == min(@phones, on_duty)
  }

  phones = min(@phones, on_duty)
  chat = min(@chat, on_duty - phones)
  Split { phones, chat, email: on_duty - phones - chat }
}

// Brings each channel up to its cover. The people come from those who are above theirs, on email
// first, then chat, then phones.
pub fn Split.raised_to(self, cover: Split) -> Split {
  proved require cover.total() <= @total()
  claim result.total() == @total() and result.reaches(cover)
  claim if result.chat < @chat or result.phones < @phones { result.email == cover.email }
  claim if result.phones < @phones { result.chat == cover.chat }

  // No other way of reaching the cover moves fewer people.
  claim every other: Split {
    if other.total() == @total() and other.reaches(cover) {
      people_moved(self, result) <= people_moved(self, other)
    }
  }

  phones = min(max(@phones, cover.phones), @total() - cover.chat - cover.email)
  chat = min(max(@chat, cover.chat), @total() - phones - cover.email)
  Split { phones, chat, email: @total() - phones - chat }
}

pub fn Split.reaches(self, cover: Split) -> Bool {
  claim result == every channel: Channel { @on(channel) >= cover.on(channel) }

  @phones >= cover.phones and @chat >= cover.chat and @email >= cover.email
}

spec fn people_moved(from: Split, to: Split) -> Int {
  max(0, to.phones - from.phones) + max(0, to.chat - from.chat) + max(0, to.email - from.email)
}
