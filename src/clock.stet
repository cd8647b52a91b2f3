// Swimming times, as a coach writes them and as whole hundredths of a second.

// One swimmer's time for one stroke, from 0.01 to 99:59.99.
pub type Time = Int where 1 <= it < 100 * 60 * 100

// The hundredths that a written time stands for, or none if it isn't written as one.
pub spec fn meaning(text: [u8]) -> Int? {
  (whole, fraction) = text.cut('.')
  (first, second) = whole.cut(':')
  if not is_number(first) { return none }

  var total = 100 * value_of_digits(first, 10)
  if second is some(seconds) {
    if not (is_number(seconds) and seconds.size == 2 and value_of_digits(seconds, 10) < 60) {
      return none
    }

    total = 60 * total + 100 * value_of_digits(seconds, 10)
  }

  decimals = fraction else return total
  if not (is_number(decimals) and decimals.size <= 2) { return none }
  total + value_of_digits(decimals, 10) * (if decimals.size == 1 { 10 } else { 1 })
}

spec fn is_number(text: [u8]) -> Bool {
  text.size > 0 and every c in text { '0' <= c <= '9' }
}

// Reads a time such as 31, 31.2, 75.25 or 1:15.25. A third decimal is refused, not rounded.
pub fn parse(text: Str) -> Time? {
  claim if result is some(time) { meaning(text) == time }
  claim if meaning(text) is some(time) and 1 <= time <= 599_999 { result is not none }
  claim never panics

  (whole, fraction) = text.cut('.')
  seconds = try parse_seconds(whole)
  hundredths = if fraction is some(digits) { try parse_fraction(digits) } else { 0 }
  Time.of(seconds * 100 + hundredths)
}

fn parse_seconds(text: Str) -> Int? {
  (first, second) = text.cut(':')
  number = Int(try u16.of(try first.parse_digits(10)))
  digits = second else return number
  seconds = try digits.parse_digits(10)
  if digits.size != 2 or seconds >= 60 { return none }
  number * 60 + Int(seconds)
}

fn parse_fraction(digits: Str) -> Int? {
  number = try digits.parse_digits(10)
  match digits.size {
    1 => Int(number) * 10
    2 => Int(number)
    else => none
  }
}

// Writes a time or a total, as 31.20 or 1:15.25.
pub fn format(hundredths: Int) -> Text {
  require hundredths >= 0
  claim meaning(result) == hundredths

  minutes = hundredths / 6000
  seconds = hundredths / 100 % 60
  fraction = (hundredths % 100).zero_pad(2)
  if minutes == 0 { "{seconds}.{fraction}" } else { "{minutes}:{seconds.zero_pad(2)}.{fraction}" }
}
