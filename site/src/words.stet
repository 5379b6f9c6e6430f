// How figures are written on the page.
import ./rules/desk { Desk }
import ./rules/queue { Queue }
import ./rules/share { Share }
import ./rules/split { Channel }

pub fn clock(hour: Int) -> Text { "{hour.zero_pad(2)}:00" }

pub fn people(count: Int) -> Text { count.with_noun("person", "people") }

// Shares are rounded down, so that a target that's just missed never looks as if it were met.
pub fn percent(share: Share) -> Text { "{share / 10_000}%" }

// A score is out of 100.
pub fn score(share: Share) -> Text { tenths(share / 1000) }

// The difference between two scores as they're written, so that the reader's own sum agrees.
pub fn score_change(before: Share, after: Share) -> Text {
  change = after / 1000 - before / 1000
  if change > 0 { return "+{tenths(change)}" }
  if change < 0 { return "−{tenths(-change)}" }
  "0.0"
}

fn tenths(count: Int) -> Text { "{count / 10}.{count % 10}" }

pub fn duration(exact_seconds: F64) -> Text {
  seconds = exact_seconds.round().to_int_clamped(0, 1 << 40)
  minutes = (seconds + 30) / 60
  if seconds == 0 { return "<1s" }
  if seconds < 60 { return "{seconds}s" }
  if seconds < 600 and seconds % 60 > 0 { return "{seconds / 60}m {seconds % 60}s" }
  if minutes < 60 { return "{minutes}m" }
  if minutes < 600 and minutes % 60 > 0 { return "{minutes / 60}h {minutes % 60}m" }
  "{((minutes + 30) / 60).with_commas()}h"
}

pub fn wait(queue: Queue) -> Text {
  match queue {
    :quiet => "None"
    :flowing(service) => duration(service.wait)
    :overloaded => "Overloaded"
  }
}

pub fn wait_label(channel: Channel) -> Str {
  if channel == :phones { "Phone wait" } else { "Chat wait" }
}

// How soon a channel's customers should be answered.
pub fn deadline(desk: Desk, channel: Channel) -> Text {
  match channel {
    :phones => duration(F64(desk.phones.within))
    :chat => duration(F64(desk.chat.within))
    :email => "{desk.email.within}h"
  }
}

expect [0.4, 59.4, 59.6, 335.0].map(duration) == ["<1s", "59s", "1m", "5m 35s"]
expect [629.0, 3590.0, 3900.0, 40_000.0].map(duration) == ["10m", "1h", "1h 5m", "11h"]
expect percent(799_999) == "79%" and score(999_999) == "99.9"
expect score_change(784_900, 816_100) == "+3.2" and score_change(500_000, 499_999) == "−0.1"
