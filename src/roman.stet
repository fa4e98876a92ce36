// Roman numerals, in their standard form.
import ./ions { Numeral }

const values: List<(Text, Int)> = [
  ("M", 1000),
  ("CM", 900),
  ("D", 500),
  ("CD", 400),
  ("C", 100),
  ("XC", 90),
  ("L", 50),
  ("XL", 40),
  ("X", 10),
  ("IX", 9),
  ("V", 5),
  ("IV", 4),
  ("I", 1),
]

// The standard form, as it's taught: one decimal place at a time.
spec fn place_text(digit: Int, one: u8, five: u8, ten: u8) -> [u8] {
  match digit {
    1 => [one]
    2 => [one, one]
    3 => [one, one, one]
    4 => [one, five]
    5 => [five]
    6 => [five, one]
    7 => [five, one, one]
    8 => [five, one, one, one]
    9 => [one, ten]
    else => []
  }
}

pub spec fn numeral_text(n: Int) -> [u8] {
  place_text(n / 1000, 'M', 'M', 'M')
    + place_text(n / 100 % 10, 'C', 'D', 'M')
    + place_text(n / 10 % 10, 'X', 'L', 'C')
    + place_text(n % 10, 'I', 'V', 'X')
}

// A numeral begins with the largest value that fits in it.
proof fn begins_with_largest(at: Int, n: Int) {
  require 0 <= at < values.size, values[at].1 <= n <= 3999, at == 0 or n < values[at - 1].1
  claim numeral_text(n) == values[at].0.bytes + numeral_text(n - values[at].1) by { cases at }
}

pub fn write(numeral: Numeral) -> Text {
  claim result.bytes == numeral_text(numeral)

  var text = "", left: Int = numeral
  for at, (letters, value) in values {
    invariant 0 <= left <= 3999 and text.bytes + numeral_text(left) == numeral_text(numeral)

    // The larger values no longer fit.
    invariant at == 0 or left < values[at - 1].1

    while left >= value {
      invariant 0 <= left <= 3999 and text.bytes + numeral_text(left) == numeral_text(numeral)

      proof begins_with_largest(at, left)
      text.add(letters)
      left -= value
    }
  }

  text
}

pub fn parse(text: Str) -> Numeral? {
  capitals = text.upper_ascii()
  var rest: Str = capitals, total = 0
  for (letters, value) in values {
    while rest.strip_prefix(letters) is some(after) {
      rest = after
      total += value
    }
  }

  numeral = try Numeral.of(total)
  if write(numeral) == capitals { numeral } else { none }
}

test parse {
  "III"     => 3
  "iv"      => 4
  "VII"     => 7
  "MCMXCIV" => 1994
  "IIII"    => none
  "VX"      => none
  "3"       => none
  ""        => none
}

test "a numeral reads back the same" (numeral: Numeral) { expect parse(write(numeral)) == numeral }
