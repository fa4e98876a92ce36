// Roman numerals, in their standard form.
import ./ions { Numeral }

const values: List<(Text, Int)> = [
  ("M", 1000),
  ("CM", 900),
  ("D", 500),
  ("CD", 400),
  ("C", 100),
  ("XC", 90),
  ("L", 50),
  ("XL", 40),
  ("X", 10),
  ("IX", 9),
  ("V", 5),
  ("IV", 4),
  ("I", 1),
]

pub fn write(numeral: Numeral) -> Text {
  var text = "", left: Int = numeral
  for (letters, value) in values {
    while left >= value {
      text.add(letters)
      left -= value
    }
  }

  text
}

pub fn parse(text: Str) -> Numeral? {
  capitals = text.upper_ascii()
  var rest: Str = capitals, total = 0
  for (letters, value) in values {
    while rest.strip_prefix(letters) is some(after) {
      rest = after
      total += value
    }
  }

  numeral = try Numeral.of(total)
  if write(numeral) == capitals { numeral } else { none }
}

test parse {
  "III"     => 3
  "iv"      => 4
  "VII"     => 7
  "MCMXCIV" => 1994
  "IIII"    => none
  "VX"      => none
  "3"       => none
  ""        => none
}

test "a numeral reads back the same" (numeral: Numeral) { expect parse(write(numeral)) == numeral }
