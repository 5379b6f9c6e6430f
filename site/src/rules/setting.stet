// The numbers that describe a desk's channels, so that one kind of field can change any of them.
import ./desk { Desk }

// This proves that the limits in the table are within those of the fields.
must only panic explicitly

pub table Setting | label: Str             | unit: Str  | least: Int | most: Int {
  call_time       | "A call takes"         | "seconds"  | 1          | 7200
  call_target     | "Calls to answer"      | "%"        | 1          | 100
  call_within     | "Answer calls within"  | "seconds"  | 1          | 7200
  call_weight     | "Weight of phones"     | ""         | 1          | 10
  call_minimum    | "Minimum on phones"    | "people"   | 0          | 100
  chat_time       | "A lone chat takes"    | "seconds"  | 1          | 7200
  chats_at_once   | "Most chats at once"   | "a person" | 1          | 6
  chat_slowdown   | "Each extra chat adds" | "% time"   | 0          | 100
  chat_target     | "Chats to answer"      | "%"        | 1          | 100
  chat_within     | "Answer chats within"  | "seconds"  | 1          | 7200
  chat_weight     | "Weight of chat"       | ""         | 1          | 10
  chat_minimum    | "Minimum on chat"      | "people"   | 0          | 100
  email_time      | "An email takes"       | "seconds"  | 1          | 7200
  email_backlog   | "Waiting at opening"   | "emails"   | 0          | 9999
  email_target    | "Emails to answer"     | "%"        | 1          | 100
  email_within    | "Answer emails within" | "hours"    | 1          | 24
  email_weight    | "Weight of email"      | ""         | 1          | 10
  email_minimum   | "Minimum on email"     | "people"   | 0          | 100
}

pub fn Setting.allows(self, value: Int) -> Bool { @least <= value <= @most }

pub fn Setting.read(self, desk: Desk) -> Int {
  match self {
    :call_time => desk.phones.handling
    :call_target => desk.phones.target.percent
    :call_within => desk.phones.within
    :call_weight => desk.phones.target.weight
    :call_minimum => desk.phones.minimum
    :chat_time => desk.chat.handling
    :chats_at_once => desk.chat.at_once
    :chat_slowdown => desk.chat.slowdown
    :chat_target => desk.chat.target.percent
    :chat_within => desk.chat.within
    :chat_weight => desk.chat.target.weight
    :chat_minimum => desk.chat.minimum
    :email_time => desk.email.handling
    :email_backlog => desk.email.at_opening
    :email_target => desk.email.target.percent
    :email_within => desk.email.within
    :email_weight => desk.email.target.weight
    :email_minimum => desk.email.minimum
  }
}

pub fn Setting.write(self, edit desk: Desk, value: Int) {
  require @allows(value)
  claim every other: Setting {
    other.read(desk) == if other == self { value } else { other.read(old desk) }
  }

  claim desk.opens == old desk.opens and desk.closes == old desk.closes
  claim desk.forecast == old desk.forecast and desk.locks == old desk.locks

  match self {
    :call_time => desk.phones.handling = value
    :call_target => desk.phones.target.percent = value
    :call_within => desk.phones.within = value
    :call_weight => desk.phones.target.weight = value
    :call_minimum => desk.phones.minimum = value
    :chat_time => desk.chat.handling = value
    :chats_at_once => desk.chat.at_once = value
    :chat_slowdown => desk.chat.slowdown = value
    :chat_target => desk.chat.target.percent = value
    :chat_within => desk.chat.within = value
    :chat_weight => desk.chat.target.weight = value
    :chat_minimum => desk.chat.minimum = value
    :email_time => desk.email.handling = value
    :email_backlog => desk.email.at_opening = value
    :email_target => desk.email.target.percent = value
    :email_within => desk.email.within = value
    :email_weight => desk.email.target.weight = value
    :email_minimum => desk.email.minimum = value
  }
}
