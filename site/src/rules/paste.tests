test "an hour is written as 09:00, 9:00 or 9" {
  expect first_mismatch(["00:00", "0:00", "0"], [0, 0, 0]) is none
  expect first_mismatch(["09:00", "9:00", "9"], [9, 9, 9]) is none
  expect first_mismatch(["10:00", "23"], [10, 23]) is none
}

test "no other spelling matches, and nor does a blank" {
  given = each("", "09", " 9", "9 ", "+9", "9.0", "9:30", "9:0", "09:00:00", "9am", "0900", "Hour")
  expect first_mismatch([given], [9]) == Mismatch { hour: 9, given }
}

test "the first row that doesn't match is the one that's named" {
  expect first_mismatch(["8", "10", "11"], [8, 9, 10, 11]) == Mismatch { hour: 9, given: "10" }
}
