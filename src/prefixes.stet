// The Greek prefixes that count atoms and attached water.
import ./mistakes

pub const max_count = 99

pub type Prefixed = Int where 1 <= it <= max_count

const units: List<Text> = [
  "", "hen", "do", "tri", "tetra", "penta", "hexa", "hepta", "octa", "nona",
]

const tens: List<Text> = [
  "", "deca", "cosa", "triaconta", "tetraconta", "pentaconta", "hexaconta", "heptaconta",
  "octaconta", "nonaconta",
]

// The units come before the tens, as in octadeca for 18.
pub fn write(count: Prefixed) -> Text {
  claim mistakes.is_words(result.bytes) and not result.has(' ')

  match count {
    1 => "mono"
    2 => "di"
    11 => "undeca"
    20 => "icosa"
    21 => "henicosa"
    else => units[count % 10] + tens[count / 10]
  }
}

pub fn parse(text: Str) -> Prefixed? {
  for count in 1..=max_count {
    if write(count) == text { return count }
  }

  none
}

// Also accepts a prefix that has lost its last vowel before the stem's, as in pentoxide.
pub fn parse_before(text: Str, stem: Str) -> Prefixed? {
  if not (stem.starts_with("o") or stem.starts_with("a")) { return parse(text) }
  parse(text) else parse("{text}a") else parse("{text}o")
}

// Whether the text is the stem with a counting prefix in front.
pub fn is_prefixed(text: Str, stem: Str) -> Bool {
  text.strip_suffix(stem) is some(before) and parse_before(before, stem) is not none
}

test write {
  1  => "mono"
  5  => "penta"
  10 => "deca"
  12 => "dodeca"
  18 => "octadeca"
  24 => "tetracosa"
  31 => "hentriaconta"
}

test "each count has its own prefix" {
  for count in 1..=max_count { expect parse(write(count)) == count }
  expect parse("") is none
}
