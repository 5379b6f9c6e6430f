import ./desk { Line, Mailbox, Target }
import ./samples { day_of, staff }

// The claim of `write` is in terms of `read`, so it would miss two settings that both had swapped.
test "each setting changes the field that it's named for" {
  var desk = day_of([(staff(0, 0, 0), (0, 0, 0))]).desk
  entered: List<(Setting, Int)> = [
    (:call_time, 201), (:call_target, 71), (:call_within, 31), (:call_weight, 7),
    (:chat_time, 202), (:chats_at_once, 5), (:chat_slowdown, 15),
    (:chat_target, 72), (:chat_within, 32), (:chat_weight, 8),
    (:email_time, 203), (:email_backlog, 44), (:email_target, 73), (:email_within, 13),
    (:email_weight, 9),
    (:call_minimum, 21), (:chat_minimum, 22), (:email_minimum, 23),
  ]
  expect entered.size == Setting.all.size
  for (setting, value) in entered { setting.write(edit desk, value) }

  expect desk.phones
    == Line { handling: 201, within: 31, target: Target { percent: 71, weight: 7 }, minimum: 21 }
  expect desk.chat == Line {
    handling: 202,
    at_once: 5,
    slowdown: 15,
    within: 32,
    target: Target { percent: 72, weight: 8 },
    minimum: 22,
  }

  expect desk.email == Mailbox {
    handling: 203,
    at_opening: 44,
    within: 13,
    target: Target { percent: 73, weight: 9 },
    minimum: 23,
  }
}
