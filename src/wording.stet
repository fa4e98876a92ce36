// Takes a name apart as it's worded, first into a TypedName and then into its NameParts. It only
// asks the table about words that could be read two ways.
import unicode
import ./anhydrous
import ./elements { Element }
import ./hydrates { Water }
import ./ions { Numeral, Table }
import ./mistakes { Mistake }
import ./roman
import ./states

const signs = ascii_set("+-")

// A name whose parts are known: in iron(III) nitrate nonahydrate, `first` is iron, and `rest` is
// nitrate. The words are in small letters, and `rest` has one space between its words.
pub type NameParts {
  pub readonly first: Text,
  pub readonly numeral: Numeral?,
  pub readonly rest: Text,
  pub readonly water: Water,
}
  // So a message can repeat them, and they can't bring in a formula or a numeral.
  claim mistakes.is_words(@first.bytes) and mistakes.is_words(@rest.bytes)

// Whether the text is these words, with a space after the first if there are more.
pub spec fn NameParts.is_worded_as(self, text: [u8]) -> Bool {
  not @first.has(' ')
    and text == if @rest.is_empty() { @first.bytes } else { @first.bytes + [' '] + @rest.bytes }
}

pub fn NameParts.words(self) -> Text {
  claim mistakes.is_words(result.bytes)

  if @rest.is_empty() { @first } else { "{@first} {@rest}" }
}

// Returns the words with no numeral and no water.
pub fn NameParts.bare(self) -> NameParts { NameParts { ..self, numeral: none, water: :dry } }

// This works even on a name that can't be taken apart.
pub fn has_word(text: Str, word: Str) -> Bool {
  unicode
    .split_where(text, c => c is not 'a'..='z' | 'A'..='Z')
    .any(found => found.equals_no_case_ascii(word))
}

pub fn parse(ion_table: Table, text: Str) -> NameParts { split(ion_table, text).parts(ion_table) }

// A name's words as they were typed, less an opening anhydrous, and its numeral wherever it was
// put. That place is counted from the end, so it stays the same when anhydrous is taken off.
pub type TypedName { pub readonly words: List<Text>, numeral: Numeral?, words_after_numeral: Size }
  claim every word in @words { mistakes.is_words(word.bytes) }

pub fn split(ion_table: Table, text: Str) -> TypedName {
  if states.is_at_end(text, :in_name) { fail states.mistake() }

  (start, bracketed) = text.cut('(')
  var words = parse_words(start), numeral: Numeral? = none
  words_before_numeral = words.size
  if bracketed is some(rest) {
    (inside, some(end)) =
      rest.cut(')') else fail Mistake(:brackets, "a bracket is opened and never closed")
    numeral = parse_numeral(unicode.trim(inside), is_expected: anhydrous.skip(words).size == 1)
    words.append(parse_words(end))
  }

  words_after_numeral = words.size - words_before_numeral
  anhydrous.take_off(ion_table, edit words)
  TypedName { words, numeral, words_after_numeral }
}

// Fails if there's a numeral that isn't in brackets after the first word.
pub fn TypedName.parts(self, ion_table: Table) -> NameParts {
  if @numeral_mistake(ion_table) is some(mistake) { fail mistake }
  assemble(ion_table, @words, @numeral)
}

// An acid's name has no right place for a numeral, so one counts wherever it's put, with or without
// its brackets.
pub fn TypedName.acid_parts(self, ion_table: Table) -> NameParts {
  numeral = @numeral else @first_bare_numeral() else return @parts(ion_table)
  assemble(ion_table, @words.filter(word => not is_bare_numeral(word)), numeral)
}

fn TypedName.first_bare_numeral(self) -> Numeral? {
  for word in @words {
    if is_bare_numeral(word) and roman.parse(word) is some(numeral) { return numeral }
  }

  none
}

// Whether the word looks like a numeral that lacks its brackets.
pub fn is_bare_numeral(word: Str) -> Bool { word.bytes.all(b => b is 'i' | 'v' | 'x') }

// Where the numeral in brackets was put.
type NumeralPlace = nowhere | after_first_word | after_later_metal | elsewhere

fn TypedName.numeral_place(self, ion_table: Table) -> NumeralPlace {
  if @numeral is none { return :nowhere }
  follows = @words.size - @words_after_numeral - 1
  if follows == 0 { return :after_first_word }
  word = @words.get(follows) else return :elsewhere

  // Any of the table's positive ions counts, and so does a metal that it lacks.
  is_metal = ion_table.has_cation_named(word)
    or Element.all.any(element => element.kind == :metal and element.name == word)
  if is_metal { :after_later_metal } else { :elsewhere }
}

// Only one fault is told, so the order of these cases matters.
fn TypedName.numeral_mistake(self, ion_table: Table) -> Mistake? {
  match @numeral_place(ion_table) {
    // This comes first, since brackets around a second numeral wouldn't put this one right.
    :elsewhere => Mistake(:charge, "a numeral goes right after the metal's name")

    // This comes before the first word is blamed, since that word may be the numeral.
    _ if @words.any(word => is_bare_numeral(word)) =>
      Mistake(:brackets, "a numeral goes in round brackets")

    // The numeral is on a metal, so the fault is in what comes before that.
    :after_later_metal => if ion_table.has_cation_named(@words[0]) {
      Mistake(:ion, "a name has just one positive ion, which comes first")
    } else {
      mistakes.unlisted_cation(@words[0])
    }
    :nowhere | :after_first_word => none
  }
}

fn assemble(ion_table: Table, words: [Text], numeral: Numeral?) -> NameParts {
  proved require every word in words { mistakes.is_words(word.bytes) }

  water: Water = match words {
    [] => fail Mistake(:notation, "the name is empty")

    // In sodium hydrate, the word is a slip for hydroxide or hydride.
    [first, "hydrate"] if ion_table.has_cation_named(first) => :dry
    [_, .., last] => hydrates.parse_word(last) else :dry
    [_] => :dry
  }

  dry = if water == :dry { words } else { words[..words.size - 1] }
  NameParts { first: dry[0], numeral, rest: dry[1..].join(" "), water }
}

// Where no numeral is expected, what's in the brackets may not be meant as one.
fn parse_numeral(inside: Str, is_expected: Bool) -> Numeral {
  // This comes first, since (l) is also the numeral for 50.
  if not is_expected and states.read(inside, :in_name) is not none { fail states.mistake() }
  if roman.parse(inside) is some(numeral) { return numeral }
  if is_expected or inside.trim_chars(signs).parse_digits(10) is not none {
    fail Mistake(:charge, "the charge has to be a roman numeral")
  }

  fail Mistake(:brackets, "a name only has brackets around a roman numeral")
}

fn parse_words(text: Str) -> List<Text> {
  claim if succeeds {
    every word in result { mistakes.is_words(word.bytes) }
  }

  var plain = ""
  for character in text.chars {
    invariant mistakes.is_words(plain.bytes)

    match character {
      'a'..='z' | 'A'..='Z' => plain.push_char(character.lower_ascii())
      '(' | ')' | '[' | ']' =>
        fail Mistake(:brackets, "a name has one pair of round brackets at most")
      else => if character.is_space() {
        plain.push(' ')
      } else {
        fail mistakes.stray(character, "a name")
      }
    }
  }

  plain.words().map(word => "{word}")
}
