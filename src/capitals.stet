// Puts the capitals into a question that's typed in small letters.
import unicode
import ./elements { Element }
import ./hydrates
import ./mistakes { Mistake }
import ./notation

const small_symbols: Set<Text> = Set.of(Element.all.map(element => element.symbol.lower_ascii()))

// The sizes of symbol to try, in order.
const short_first: List<Int> = [1, 2]
const long_first: List<Int> = [2, 1]

// Returns the text as it is if it has a capital, or if no capitals can turn its letters into
// symbols. Fails if they'd have to be guessed.
pub fn put_in(text: Str) -> Text {
  if text.chars.any(c => unicode.is_letter(c) and c is not 'a'..='z') { return text }

  (before, after) = hydrates.cut_at_dot(text)
  dry = notation.before_states(before)
  water = after else ""
  in_water = symbol_starts(notation.before_states(water), short_first) else return text
  ending = in_water.map(at => text.size - water.size + at)

  // There can be too many ways to list, but these two only agree if there's no other.
  shortest = symbol_starts(dry, short_first) else return text
  if symbol_starts(dry, long_first) != shortest { fail left_open() }
  with_capitals(text, shortest + ending)
}

fn left_open() -> Mistake {
  Mistake(:symbol, "the capital letters could go in more than one way, so type them in")
}

// Divides the letters into symbols, each of the first size that lets the rest be divided too.
// Returns where each begins, or none if it can't be done.
fn symbol_starts(text: Str, sizes: [Int]) -> List<Int>? {
  // At each place, this is the size of the next piece, or none if the rest can't be divided.
  var steps = List<Int?>.filled(text.size + 1, 0)
  for at in reverse 0..text.size {
    fitting = if text[at].is_letter() {
      sizes.filter(size => has_symbol(text, at, size))
    } else {
      [1]
    }

    steps[at] = fitting.first_where(size => steps[at + size] is not none)
  }

  var starts = List<Int>(), at = 0
  while at < text.size {
    if text[at].is_letter() { starts.push(at) }
    at += try steps[at]
  }

  starts
}

fn has_symbol(text: Str, at: Int, size: Int) -> Bool {
  text.slice(at, at + size) is some(letters) and small_symbols.has(letters)
}

fn with_capitals(text: Str, places: [Int]) -> Text {
  var bytes = copy text.bytes
  for at in places { bytes[at] = bytes[at].upper_ascii() }
  bytes.into_text() else panic("only ASCII letters were changed")
}
