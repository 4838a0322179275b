// Lengths of time, which are always whole minutes.

pub type Minutes = Int where it >= 0

// Reads a number of hours, written as 37, 37.5 or 37:30. Returns none for anything else, and for a
// fraction that isn't a whole number of minutes.
pub fn parse(text: Str) -> Minutes? {
  (whole, rest) = if text.cut(':') is (before, some(minutes)) {
    (before, try clock_minutes(minutes))
  } else if text.replace(",", ".").cut('.') is (before, some(fraction)) {
    (text[..before.size], try fraction_minutes(fraction))
  } else {
    (text, 0)
  }

  count = try Minutes.of(try whole.parse_digits(10))
  Minutes.of(try (try count.checked_mul(60)).checked_add(rest))
}

fn clock_minutes(digits: Str) -> Int? {
  minutes = try digits.parse_digits(10)
  if digits.size == 2 and minutes < 60 { Int(minutes) } else { none }
}

fn fraction_minutes(digits: Str) -> Int? {
  if digits.size > 2 { return none }
  hundredths = Int(try digits.parse_digits(10)) * if digits.size == 1 { 10 } else { 1 }
  if hundredths % 5 == 0 { hundredths * 60 / 100 } else { none }
}

// Writes a length as 37 or 37:30, which `parse` reads back.
pub fn text(minutes: Minutes) -> Text {
  if minutes % 60 == 0 { "{minutes / 60}" } else { "{minutes / 60}:{(minutes % 60).zero_pad(2)}" }
}

// Writes a length as 11h or 10h 59m.
pub fn words(minutes: Minutes) -> Text {
  if minutes % 60 == 0 { "{minutes / 60}h" } else { "{minutes / 60}h {minutes % 60}m" }
}

expect parse("11") == 660 and parse("0") == 0
expect parse(each("37.5", "37,5", "37.50", "37:30")) == 2250
expect parse("7.05") == 423 and parse("7:05") == 425
expect parse(each("", "-1", "1.", ".5", "1:5", "1:60", "7.33", "1h", "999999999999999999")) is none

test "a length reads back as it's written" (minutes: Minutes) {
  expect parse(text(minutes)) == minutes
}
