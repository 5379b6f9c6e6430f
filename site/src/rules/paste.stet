// A pasted block that begins with a column of hours has to land on those very hours.
import ./desk { Hour }

// The row that a paste doesn't match, and what was pasted for its hour.
pub data Mismatch { hour: Hour, given: Text }

// `given` are the pasted hours, and `hours` those of the rows that they land on.
pub fn first_mismatch(given: [Text], hours: [Hour]) -> Mismatch? {
  require given.size <= hours.size
  claim (result is none) == every i, text in given { spellings(hours[i]).has(text) }
  claim if result is some(wrong) {
    any at, text in given {
      wrong == Mismatch { hour: hours[at], given: text }
        and not spellings(hours[at]).has(text)
        and every i in 0..at { spellings(hours[i]).has(given[i]) }
    }
  }

  // No row is let through to one hour if its text reads as another.
  claim if result is none {
    every i, text in given { text.cut(':').0.to_int() == some(Int(hours[i])) }
  }

  for at, text in given {
    if not spellings(hours[at]).has(text) { return Mismatch { hour: hours[at], given: text } }
  }

  none
}

pub fn spellings(hour: Hour) -> List<Text> {
  if hour < 10 { ["0{hour}:00", "{hour}:00", "{hour}"] } else { ["{hour}:00", "{hour}"] }
}
