const crew = Split { phones: 5, chat: 3, email: 2 }

test "a boundary trades people between the channels on either side of it" {
  expect crew.with_level(:lower, 6) == Split { phones: 6, chat: 2, email: 2 }
  expect crew.with_level(:upper, 6) == Split { phones: 5, chat: 1, email: 4 }
}

test "a boundary pushes the other, and stops at the ends of the crew" {
  expect crew.with_level(:lower, 9) == Split { phones: 9, chat: 0, email: 1 }
  expect crew.with_level(:upper, 4) == Split { phones: 4, chat: 0, email: 6 }
  expect crew.with_level(:lower, 500) == Split { phones: 10, chat: 0, email: 0 }
  expect crew.with_level(:upper, -1) == Split { phones: 0, chat: 0, email: 10 }
}

test "only people who are there can be moved" {
  expect crew.moved(:email, :phones, 2) == Split { phones: 7, chat: 3, email: 0 }
  expect crew.moved(:email, :phones, 3) is none
  expect crew.moved(:chat, :chat, 1) is none
}

test "a smaller crew comes out of email, then chat, then phones" {
  expect crew.fitted(12) == Split { phones: 5, chat: 3, email: 4 }
  expect crew.fitted(7) == Split { phones: 5, chat: 2, email: 0 }
  expect crew.fitted(4) == Split { phones: 4, chat: 0, email: 0 }
}

test "cover is restored from email, then chat, then phones, and by no more than it takes" {
  expect crew.raised_to(Split { phones: 6, chat: 0, email: 0 })
    == Split { phones: 6, chat: 3, email: 1 }
  expect crew.raised_to(Split { phones: 7, chat: 1, email: 1 })
    == Split { phones: 7, chat: 2, email: 1 }
  expect crew.raised_to(Split { phones: 1, chat: 2, email: 4 })
    == Split { phones: 4, chat: 2, email: 4 }
  expect crew.raised_to(Split { phones: 5, chat: 1, email: 0 }) == crew
}
