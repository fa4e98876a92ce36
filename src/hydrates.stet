// Attached water, which follows a dot in a formula and is the last word of a name.
import unicode
import ./mistakes { Mistake }
import ./notation
import ./prefixes { Prefixed }
import ./states

pub type Water = dry | half | whole(Prefixed)

spec fn Water.amount_text(self) -> [u8] {
  if self is :whole(count) { notation.subscript_text(count) } else { "½".bytes }
}

pub spec fn Water.ending_text(self) -> [u8] {
  if self is :dry { [] } else { "·".bytes + @amount_text() + "H2O" }
}

// Returns the formula before the dot, and the water after it.
pub fn split_formula(text: Str) -> (Text, Water) {
  // Nothing is dropped from a formula that has no water.
  claim if succeeds { notation.with_plain_digits(text).starts_with(result.0) }
  claim if succeeds {
    (result.1 == :dry) == (result.0 == notation.with_plain_digits(text))
  }

  claim if succeeds and notation.has_capital(result.0.bytes) { notation.has_capital(text.bytes) }

  // Water is read back as it's written.
  claim every dry: Text {
    every water: Water {
      if notation.is_formula_text(dry.bytes) and text.bytes == dry.bytes + water.ending_text() {
        succeeds and result.0 == dry and result.1 == water
      }
    }
  }

  plain = notation.with_plain_digits(text)
  (before, after) = cut_at_dot(plain)
  ending = after else return (before, :dry)
  (before, parse_ending(ending))
}

pub fn cut_at_dot(text: Str) -> (Text, Str?) {
  claim text.starts_with(result.0) and (result.1 is none) == (result.0 == text)
  claim if notation.is_formula_text(text.bytes) { result.0 == text and result.1 is none }
  claim every at in 0..text.size {
    if notation.is_formula_text(text.bytes[..at]) and text.bytes[at..].starts_with("·") {
      result.0.bytes == text.bytes[..at]
        and result.1 is some(after)
        and after.bytes == text.bytes[at + 2..]
    }
  }

  var before = ""
  for character in text.chars {
    invariant before.bytes + _rest.bytes == text.bytes
    invariant every at in 0..before.size { not text.bytes[at..].starts_with("·") }

    if is_dot(character) { return (before, text[before.size + character.utf8_size()..]) }
    before.push_char(character)
  }

  (before, none)
}

fn parse_ending(text: Str) -> Water {
  claim if succeeds { result != :dry }
  claim every water: Water {
    if water != :dry and text.bytes == water.amount_text() + "H2O" { succeeds and result == water }
  }

  ending = unicode.trim(text)
  parse_water(ending) else fail why_not_water(ending)
}

// Returns none unless the text ends in H2O, and fails if what's before that is no amount.
fn parse_water(text: Str) -> Water? { parse_amount(unicode.trim(try text.strip_suffix("H2O"))) }

fn why_not_water(ending: Str) -> Mistake {
  if states.is_at_end(ending, :after_water) { return states.mistake() }
  in_capitals = parse_water(ending.upper_ascii()) catch _ { none }
  if in_capitals is not none {
    return Mistake(:symbol, "H2O is written in capitals (letter case matters)")
  }

  Mistake(:water, "only H2O, with the letter O, can follow the dot")
}

// Few keyboards have the raised dot.
fn is_dot(character: Char) -> Bool { character is '·' | '.' | '*' | '•' | '⋅' | '∙' }

fn parse_amount(amount: Str) -> Water {
  // No other amount is taken for this one.
  claim if succeeds and result is :whole(count) {
    amount.bytes == signed_decimal(count) or (count == 1 and amount.is_empty())
  }

  claim every water: Water {
    if water != :dry and amount.bytes == water.amount_text() { succeeds and result == water }
  }

  if amount.is_empty() { return :whole(1) }
  if is_half(amount) { return :half }
  proof one_decimal(amount.bytes)
  if amount.parse_digits(10) is some(number) and Prefixed.of(number) is some(count) {
    if not amount.starts_with("0") { return :whole(count) }
  }

  fail Mistake(:water, "the amount of water has to be 1/2, or from 1 to {prefixes.max_count}")
}

fn is_half(amount: Str) -> Bool { amount is "½" | "1/2" | "0.5" }

// Catches CuSO45H2O, CuSO4(5H2O) and CuSO4(H2O)5, in a trimmed formula with plain digits.
pub fn ends_in_water(formula: Str) -> Bool {
  if formula.ends_with("H2O") { return true }
  (before, some(subscript)) = formula.cut_last(')') else return false
  before.ends_with("H2O") and (subscript.bytes.all(b => b.is_digit()) or is_half(subscript))
}

// Returns none for a word that isn't about water.
pub fn parse_word(word: Str) -> Water? {
  prefix = try word.strip_suffix("hydrate")
  if prefix == "hemi" { return :half }
  count = prefixes.parse(prefix)
    else fail Mistake(:water, "hydrate needs a prefix that counts the water, such as mono or penta")
  :whole(count)
}

pub fn counts_water(word: Str) -> Bool {
  (parse_word(word) is not none) catch _ { false }
}

pub fn Water.formula_ending(self) -> Text {
  claim result.bytes == @ending_text()

  match self {
    :dry => ""
    :half => "·½H2O"
    :whole(count) => "·{notation.subscript(count)}H2O"
  }
}

pub fn Water.name_ending(self) -> Text {
  claim mistakes.is_words(result.bytes)

  match self {
    :dry => ""
    :half => " hemihydrate"
    :whole(count) => " {prefixes.write(count)}hydrate"
  }
}

pub fn mark(wanted: Water, given: Water) -> List<Mistake> {
  claim result.is_empty() == (given == wanted)

  if given == wanted { return [] }
  [
    Mistake(
      :water,
      "your answer has {given.description()}, but the compound has {wanted.description()}",
    ),
  ]
}

pub fn Water.description(self) -> Text {
  claim mistakes.is_prose(result.bytes)

  match self {
    :dry => "no water"
    :half => "½ H2O (hemihydrate)"
    :whole(count) => "{count} H2O ({prefixes.write(count)}hydrate)"
  }
}
