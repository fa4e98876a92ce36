// Reads and writes formulas as they're spelled, without knowing about ions.
part proofs/notation

import scan
import unicode
import ./elements { Element }
import ./mistakes { Mistake }
import ./states

// Nine digits, so that a subscript times a subscript or a charge always fits in an Int.
pub const max_count = 999_999_999

pub type Count = Int where 1 <= it <= max_count

// A symbol and its subscript, such as O4.
pub data Term { element: Element, count: Count = 1 }

pub type Part = bare(Term) | bracketed(List<Term>, Count)

pub fn Part.terms(self) -> List<Term> {
  match self {
    :bare(term) => [term]
    :bracketed(terms, _) => terms
  }
}

pub fn bare_parts(terms: [Term]) -> List<Part> { terms.map(term => Part.bare(term)) }

pub fn is_single_atom(terms: [Term]) -> Bool { terms is [term] and term.count == 1 }

// How a chemist writes a formula: each symbol exactly as it is, and no subscript of 1.
pub spec fn subscript_text(count: Int) -> [u8] {
  if count == 1 { [] } else { signed_decimal(count) }
}

pub spec fn term_text(term: Term) -> [u8] {
  claim is_alphanumeric(result)

  term.element.symbol.bytes + subscript_text(term.count)
}

pub spec fn terms_text(terms: [Term]) -> [u8] {
  claim is_alphanumeric(result)

  terms.flat_map(term => term_text(term))
}

pub spec fn part_text(part: Part) -> [u8] {
  match part {
    :bare(term) => term_text(term)
    :bracketed(terms, count) => ['('] + terms_text(terms) + [')'] + subscript_text(count)
  }
}

pub spec fn parts_text(parts: [Part]) -> [u8] { parts.flat_map(part => part_text(part)) }

pub spec fn is_alphanumeric(text: [u8]) -> Bool {
  every b in text { b is 'A'..='Z' | 'a'..='z' | '0'..='9' }
}

pub spec fn is_formula_text(text: [u8]) -> Bool {
  every b in text { b is 'A'..='Z' | 'a'..='z' | '0'..='9' | '(' | ')' }
}

pub spec fn as_parts(terms: [Term]) -> [Part] {
  claim parts_text(result) == terms_text(terms)

  proof flat_map_same(
    terms.map(term => Part.bare(term)),
    part => part_text(part),
    terms,
    term => term_text(term),
  )

  terms.map(term => Part.bare(term))
}

pub spec fn has_capital(text: [u8]) -> Bool {
  any b in text { b is 'A'..='Z' }
}

spec fn capitals_in(text: [u8]) -> Int { text.count(b => b is 'A'..='Z') }

const digits = ascii_set("0123456789")
const small_letters = ascii_set_where(c => c is 'a'..='z')

pub fn parse(text: Str) -> List<Part> { parse_plain(tidied(text)) }

pub fn tidied(text: Str) -> Text {
  claim if has_capital(result.bytes) { has_capital(text.bytes) }

  with_plain_digits(unicode.trim(text))
}

// Reads a formula that has been trimmed, and has plain digits.
pub fn parse_plain(plain: Str) -> List<Part> {
  // What's read is what was typed, letter for letter, so no case is guessed and nothing is skipped.
  claim if succeeds { parts_text(result) == plain.bytes }
  claim if succeeds { has_capital(plain.bytes) }

  // A refusal doesn't repeat the formula. It has one capital at most, and a compound needs two.
  claim if fails Mistake { message, .. } { capitals_in(message.bytes) <= 1 }

  if plain.is_empty() { fail Mistake(:notation, "the formula is empty") }
  if states.is_at_end(plain, :in_formula) { fail states.mistake() }

  var input = scan.new(plain), parts = List<Part>()
  while not input.is_at_end() {
    invariant input.text == plain and parts_text(parts) + input.rest.bytes == plain.bytes
    invariant parts.is_empty() or has_capital(plain.bytes)

    parts.push(
      if input.eat("(") { parse_bracketed(edit input) } else { :bare(parse_term(edit input)) }
    )
  }

  parts
}

// Text that's pasted from a document often has real subscripts, as in H₂O.
pub fn with_plain_digits(text: Str) -> Text {
  // Each real subscript begins with this byte.
  claim if not text.bytes.has(0xe2) { result == text }
  claim if has_capital(result.bytes) { has_capital(text.bytes) }

  var plain = ""
  for character in text.chars {
    invariant text.bytes.has(0xe2) or plain.bytes + _rest.bytes == text.bytes

    if character is '₀'..='₉' {
      plain.add_int(Int(character) - Int('₀'))
    } else {
      plain.push_char(character)
    }
  }

  plain
}

// The opening bracket has already been read.
fn parse_bracketed(edit input: scan.Scanner) -> Part {
  proved require input.text.ends_with(input.rest)
  claim input.text == old input.text
  claim if fails Mistake { message, .. } { capitals_in(message.bytes) <= 1 }
  claim if succeeds {
    part_text(result) + input.rest.bytes == ['('] + (old input).rest.bytes
  }

  claim if succeeds { has_capital(input.text.bytes) }

  var terms = List<Term>()
  while not input.eat(")") {
    invariant input.text == old input.text
      and terms_text(terms) + input.rest.bytes == (old input).rest.bytes

    terms.push(parse_term(edit input))
  }

  if terms.is_empty() {
    fail Mistake(:brackets, "there's nothing between the brackets")
  }

  :bracketed(terms, parse_subscript(edit input))
}

fn parse_term(edit input: scan.Scanner) -> Term {
  proved require input.text.ends_with(input.rest)
  claim input.text == old input.text
  claim if fails Mistake { message, .. } { capitals_in(message.bytes) <= 1 }
  claim if succeeds {
    term_text(result) + input.rest.bytes == (old input).rest.bytes
  }

  claim if succeeds { has_capital(input.text.bytes) }

  // Only the inside of a bracket asks for a term at the end of the text.
  first = input.peek() else fail Mistake(:brackets, "a bracket is opened and never closed")
  if first is not 'A'..='Z' { fail not_a_symbol(first) }

  start = input.offset()
  _ = input.next()
  input.skip_while(small_letters)
  symbol = input.text_since(start)
  prove capitals_in(symbol.bytes[1..]) == 0
  prove capitals_in(symbol.bytes) <= 1
  element = elements.from_symbol(symbol)
    else fail Mistake(:symbol, "no element has the symbol {symbol} (letter case matters)")
  Term { element, count: parse_subscript(edit input) }
}

fn not_a_symbol(found: Char) -> Mistake {
  claim capitals_in(result.message.bytes) <= 1

  match found {
    'a'..='z' => Mistake(:symbol, "a symbol begins with a capital letter, and {found} isn't one")
    '0'..='9' => Mistake(:subscript, "a number goes after the symbol that it counts")
    '(' => Mistake(:brackets, "brackets can't go inside brackets")
    ')' => Mistake(:brackets, "a bracket is closed that was never opened")
    '[' | ']' | '{' | '}' => Mistake(:brackets, "only round brackets are used")
    '+' | '-' | '−' | '^' | '⁺' | '⁻' => Mistake(:charge, "charges aren't written in a formula")
    ' ' => Mistake(:notation, "a formula has no spaces, and attached water follows a dot")
    else => mistakes.stray(found, "a formula")
  }
}

fn parse_subscript(edit input: scan.Scanner) -> Count {
  claim input.text == old input.text
  claim if fails Mistake { message, .. } { capitals_in(message.bytes) <= 1 }
  claim if succeeds {
    subscript_text(result) + input.rest.bytes == (old input).rest.bytes
  }

  written = input.eat_while(digits)
  proof one_decimal(written.bytes)
  if written.is_empty() { return 1 }
  if written == "1" { fail Mistake(:subscript, "a subscript of 1 is left out") }
  if written.starts_with("0") {
    fail Mistake(:subscript, "a subscript can't begin with a zero (oxygen is the letter O)")
  }

  parse_count(written) else fail Mistake(:subscript, "a subscript has more than nine digits")
}

fn parse_count(written: Str) -> Count? { Count.of(try written.parse_digits(10)) }

pub fn subscript(count: Int) -> Text {
  if count == 1 { "" } else { "{count}" }
}

pub fn write_terms(terms: [Term]) -> Text {
  claim result.bytes == terms_text(terms)

  terms.map(term => "{term.element.symbol}{subscript(term.count)}").join("")
}

pub fn write(parts: [Part]) -> Text {
  claim result.bytes == parts_text(parts)

  parts
    .map(part => match part {
      :bare(term) => write_terms([term])
      :bracketed(terms, count) => "({write_terms(terms)}){subscript(count)}"
    })
    .join("")
}

// Returns none if any part is in brackets.
pub fn bare_terms(parts: [Part]) -> List<Term>? {
  claim if result is some(terms) { parts == bare_parts(terms) }
  claim if result is some(terms) { parts_text(parts) == terms_text(terms) }
  claim (result is none) == parts.any(part => part is :bracketed(_, _))

  var terms = List<Term>()
  for part in parts {
    :bare(term) = part else return none
    terms.push(term)
  }

  terms
}

// Counts the atoms of each element. A few of the largest subscripts would overflow an Int.
pub fn tally(parts: [Part]) -> Map<Element, i128> {
  var atoms = Map<Element, i128>()
  for part in parts {
    outside = if part is :bracketed(_, count) { count } else { 1 }
    for term in part.terms() { atoms.get_or_insert(term.element, 0) += term.count * outside }
  }

  atoms
}
