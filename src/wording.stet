// Takes a name apart as it's worded. It only asks the table about words that could be read two
// ways.
import unicode
import ./anhydrous
import ./elements { Element }
import ./hydrates { Water }
import ./ions { Cation, Numeral, Table }
import ./mistakes { Mistake }
import ./notation
import ./roman
import ./salt_names

const signs = ascii_set("+-")

// A name whose parts are known: in iron(III) nitrate nonahydrate, `first` is iron, and `rest` is
// nitrate. The words are in small letters, and `rest` has one space between its words.
pub type NameParts {
  pub readonly first: Text,
  pub readonly numeral: Numeral?,
  pub readonly rest: Text,
  pub readonly water: Water,
}
  // So a message can repeat them, and they can't bring in a formula or a numeral.
  claim mistakes.is_words(@first.bytes) and mistakes.is_words(@rest.bytes)

// Whether the text is these words, with a space after the first if there are more.
pub spec fn NameParts.is_worded_as(self, text: [u8]) -> Bool {
  not @first.has(' ')
    and text == if @rest.is_empty() { @first.bytes } else { @first.bytes + [' '] + @rest.bytes }
}

pub fn NameParts.words(self) -> Text {
  claim mistakes.is_words(result.bytes)

  if @rest.is_empty() { @first } else { "{@first} {@rest}" }
}

// Returns the words with no numeral and no water.
pub fn NameParts.bare(self) -> NameParts { NameParts { ..self, numeral: none, water: :dry } }

// This works even on a name that can't be taken apart.
pub fn has_word(text: Str, word: Str) -> Bool {
  unicode
    .split_where(text, c => c is not 'a'..='z' | 'A'..='Z')
    .any(found => found.equals_no_case_ascii(word))
}

pub fn parse(ion_table: Table, text: Str) -> NameParts { split(ion_table, text).parts(ion_table) }

// A name's words as they were typed, less an opening anhydrous, and its numeral wherever it was
// put. That place is counted from the end, so it stays the same when anhydrous is taken off.
pub type TypedName { words: List<Text>, numeral: Numeral?, words_after_numeral: Size }
  claim every word in @words { mistakes.is_words(word.bytes) }

pub fn split(ion_table: Table, text: Str) -> TypedName {
  if notation.ends_in_state(text) { fail notation.state_mistake() }

  (start, bracketed) = text.cut('(')
  before = parse_words(start)
  var numeral: Numeral? = none, after = List<Text>()
  if bracketed is some(rest) {
    (inside, some(end)) =
      rest.cut(')') else fail Mistake(:brackets, "a bracket is opened and never closed")
    numeral = parse_numeral(unicode.trim(inside), is_expected: anhydrous.skip(before).size == 1)
    after = parse_words(end)
  }

  words = before + after
  TypedName {
    words: anhydrous.take_off(ion_table, words),
    numeral,
    words_after_numeral: after.size,
  }
}

// An acid has no right place for a numeral, so it's read as if any were after the first word.
pub fn TypedName.with_numeral_in_place(self) -> TypedName {
  numeral = (@numeral
      else @words.filter(is_bare_numeral).filter_map(word => roman.parse(word)).first())
    else return self
  words = @words.filter(word => not is_bare_numeral(word))
  TypedName { words, numeral, words_after_numeral: max(words.size - 1, 0) }
}

fn is_bare_numeral(word: Text) -> Bool { word.bytes.all(b => b is 'i' | 'v' | 'x') }

// Returns the first word, if it names no ion and the positive ion follows it.
pub fn TypedName.word_before(self, ion_table: Table, cation: Cation) -> Text? {
  [first, second, ..] = @words else return none
  if not cation.is_named(second) or is_bare_numeral(first) { return none }
  names_ion =
    ion_table.has_cation_named(first) or ion_table.anions.any(anion => anion.is_named(first))
  if names_ion { none } else { first }
}

pub fn TypedName.parts(self, ion_table: Table) -> NameParts {
  is_stray = @numeral is not none and @words.size - @words_after_numeral != 1
  if is_stray and not @has_numeral_on_metal(ion_table) {
    fail Mistake(:charge, "a numeral goes right after the metal's name")
  }

  if @words.is_empty() { fail Mistake(:notation, "the name is empty") }
  if @words.any(is_bare_numeral) { fail Mistake(:brackets, "a numeral goes in round brackets") }

  // The numeral is on a metal, so the fault is in what comes before that.
  if is_stray {
    if not ion_table.has_cation_named(@words[0]) { fail salt_names.unlisted_cation(@words[0]) }
    fail Mistake(:ion, "a name has just one positive ion, which comes first")
  }

  water: Water = match @words {
    // In sodium hydrate, the word is a slip for hydroxide or hydride.
    [first, "hydrate"] if ion_table.has_cation_named(first) => :dry
    [_, .., last] => hydrates.parse_word(last) else :dry
    else => :dry
  }

  var words = @words
  if water != :dry { _ = words.pop() }
  NameParts { first: words[0], numeral: @numeral, rest: words[1..].join(" "), water }
}

// Any of the table's positive ions counts, and so does a metal that it lacks.
fn TypedName.has_numeral_on_metal(self, ion_table: Table) -> Bool {
  word = @words.get(@words.size - @words_after_numeral - 1) else return false
  ion_table.has_cation_named(word)
    or Element.all.any(element => element.kind == :metal and element.name == word)
}

// Where no numeral is expected, what's in the brackets may not be meant as one.
fn parse_numeral(inside: Str, is_expected: Bool) -> Numeral {
  // This comes first, since (l) is also the numeral for 50.
  if not is_expected and notation.is_state(inside) { fail notation.state_mistake() }
  if roman.parse(inside) is some(numeral) { return numeral }
  if is_expected or inside.trim_chars(signs).parse_digits(10) is not none {
    fail Mistake(:charge, "the charge has to be a roman numeral")
  }

  fail Mistake(:brackets, "a name only has brackets around a roman numeral")
}

fn parse_words(text: Str) -> List<Text> {
  claim if succeeds {
    every word in result { mistakes.is_words(word.bytes) }
  }

  var plain = ""
  for character in text.chars {
    invariant mistakes.is_words(plain.bytes)

    match character {
      'a'..='z' | 'A'..='Z' => plain.push_char(character.lower_ascii())
      '(' | ')' | '[' | ']' =>
        fail Mistake(:brackets, "a name has one pair of round brackets at most")
      else => if character.is_space() {
        plain.push(' ')
      } else {
        fail mistakes.stray(character, "a name")
      }
    }
  }

  plain.words().map(word => "{word}")
}
