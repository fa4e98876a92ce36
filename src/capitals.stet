// Puts the capitals into a question that's typed in small letters.
import unicode
import ./elements { Element }
import ./faulty_acids
import ./formula_lookup
import ./hydrates
import ./ions { Table }
import ./mistakes { Mistake }
import ./notation
import ./splitting
import ./states
import ./typed_formulas

const small_symbols: Set<Text> = Set.of(Element.all.map(element => element.symbol.lower_ascii()))

// The sizes of symbol to try, in order.
const short_first: List<Int> = [1, 2]
const long_first: List<Int> = [2, 1]

spec fn is_capitalized_from(cased: [u8], typed: [u8]) -> Bool {
  cased.size == typed.size
    and every at, b in typed { cased[at] == b or cased[at] == b.upper_ascii() }
}

// Returns the text as it is if it has a capital, or if no capitals can turn its letters into
// symbols. Fails if they'd have to be guessed.
pub fn put_in(ion_table: Table, text: Str) -> Text {
  // Nothing changes but small letters into capitals.
  claim if succeeds { is_capitalized_from(result.bytes, text.bytes) }
  claim if notation.has_capital(text.bytes) { succeeds and result == text }

  if text.bytes.any(b => b is 'A'..='Z') { text } else { from_small_letters(ion_table, text) }
}

fn from_small_letters(ion_table: Table, text: Str) -> Text {
  claim if succeeds { is_capitalized_from(result.bytes, text.bytes) }

  // A letter such as é is in no symbol.
  if text.chars.any(c => unicode.is_letter(c) and c is not 'a'..='z') { return text }

  (before, after) = hydrates.cut_at_dot(text)
  dry = states.strip_all(before)
  water = after else ""
  in_water = symbol_starts(states.strip_all(water), short_first) else return text
  with_water = with_capitals(text, in_water.map(at => text.size - water.size + at))

  // There can be too many ways to list, but these two only agree if there's no other.
  shortest = with_capitals(with_water, symbol_starts(dry, short_first) else return text)
  longest = with_capitals(with_water, symbol_starts(dry, long_first) else return text)
  if shortest == longest { return shortest }

  // CUSO4 means nothing, so it's no guess to read cuso4 as CuSO4.
  ways = Set.of(pair_starts(ion_table, dry).map(starts => with_capitals(with_water, starts))).keys()
  meant = ways.filter(formula => means_something(ion_table, formula) catch _ { false })
  if meant is [only] {
    // Any two nonmetals have a name, so CSi is no likelier than CsI if the table lacks cesium.
    is_guess = is_molecule(ion_table, only) and ways.any(way => is_metal_and_anion(ion_table, way))
    if not is_guess { return only }
  }

  // A fault such as a state is the same whatever the capitals are.
  if meant.is_empty()
      and refusal_of(ion_table, shortest) is some(refusal)
      and refusal_of(ion_table, longest) == refusal {
    return shortest
  }

  fail Mistake(:symbol, "the capital letters could go in more than one way, so type them in")
}

// Typing the formula that I'm told it was read as is asking the same question.
pub proof fn reading_is_kept(ion_table: Table, text: Str) {
  claim if put_in(ion_table, text) returns formula {
    put_in(ion_table, formula) returns again and again == formula
  }
}

// A formula that has a name as it's typed is never read as another, since it has a capital.
pub proof fn named_formula_is_kept(ion_table: Table, text: Str) {
  claim if formula_lookup.find(ion_table, text) returns _ {
    put_in(ion_table, text) returns formula and formula == text
  }
}

fn refusal_of(ion_table: Table, formula: Str) -> Mistake? {
  _ = formula_lookup.find(ion_table, formula) catch mistake { return mistake }
  none
}

fn is_molecule(ion_table: Table, formula: Str) -> Bool {
  (formula_lookup.find(ion_table, formula).substance is :molecular(_)) catch _ { false }
}

// The metal needn't be listed, and the numbers needn't balance.
fn is_metal_and_anion(ion_table: Table, formula: Str) -> Bool {
  parts = notation.parse(hydrates.cut_at_dot(formula).0) catch _ { return false }
  parts is [:bare(first), ..]
    and ion_table.is_metal(first.element)
    and splitting.is_one_ion(ion_table.anions, parts[1..])
}

// Returns where the symbols begin, for each way that the letters alone spell one or two ions or
// elements. No other way can mean anything.
fn pair_starts(ion_table: Table, text: Str) -> List<List<Int>> {
  var places = List<Int>(), letters = ""
  for at, b in text.bytes {
    if b is not 'a'..='z' { continue }
    places.push(at)
    letters.push(b)
  }

  pieces = ion_and_element_letters(ion_table)
  firsts = pieces.filter(piece => letters.starts_with(piece.lower_ascii()))
  seconds = pieces.filter(piece => letters.ends_with(piece.lower_ascii())) + [""]
  spelled = firsts.flat_map(first => {
    seconds.filter(second => first.size + second.size == letters.size).map(second => first + second)
  })

  spelled.map(symbols => {
    var starts = List<Int>()
    for index, at in places {
      if symbols[index] is 'A'..='Z' { starts.push(at) }
    }

    starts
  })
}

// Subscripts are left out, so sulfate and sulfite are both SO.
fn ion_and_element_letters(ion_table: Table) -> List<Text> {
  var found = Set.of(Element.all.map(element => "{element.symbol}"))
  spellings = ion_table.cations.flat_map(cation => cation.spellings())
    + ion_table.anions.flat_map(anion => anion.spellings())
  for spelling in spellings {
    found.add(spelling.map(term => term.element.symbol).join(""))
  }

  found.keys()
}

// Divides the letters into symbols, each of the first size that lets the rest be divided too.
// Returns where each begins, or none if it can't be done.
fn symbol_starts(text: Str, sizes: [Int]) -> List<Int>? {
  // At each place, this is the size of the next piece, or none if the rest can't be divided.
  var steps = List<Int?>.filled(text.size + 1, 0)
  for at in reverse 0..text.size {
    fitting = if text[at].is_letter() {
      sizes.filter(size => has_symbol(text, at, size))
    } else {
      [1]
    }

    steps[at] = fitting.first_where(size => steps[at + size] is not none)
  }

  var starts = List<Int>(), at = 0
  while at < text.size {
    if text[at].is_letter() { starts.push(at) }
    at += try steps[at]
  }

  starts
}

fn has_symbol(text: Str, at: Int, size: Int) -> Bool {
  text.slice(at, at + size) is some(letters) and small_symbols.has(letters)
}

fn with_capitals(text: Str, places: [Int]) -> Text {
  claim is_capitalized_from(result.bytes, text.bytes)

  var bytes = copy text.bytes
  for at in places { bytes[at] = bytes[at].upper_ascii() }
  bytes.into_text() else panic("only ASCII letters were changed")
}

// Whether the formula is a compound, a lone ion, an element's symbol, or the ions of a salt or an
// acid with any subscripts and brackets. Fails if it can't be read.
pub fn means_something(ion_table: Table, text: Str) -> Bool {
  formula = typed_formulas.parse(text)
  parts = formula.parts
  if faulty_acids.has_ions_of_acid(ion_table, parts) { return true }
  if formula.is_aqueous { return false }

  is_element = formula.water == :dry and parts is [:bare(term)] and term.count == 1
  is_element
    or formula_lookup.is_molecule_or_salt(ion_table, parts)
    or not formula_lookup.lone_ions(ion_table, formula).is_empty()
    or not splitting.readings(ion_table, parts).is_empty()
}
