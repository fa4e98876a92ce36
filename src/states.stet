// States, such as (s) and (aq). An acid's formula may end in (aq), and any other is a mistake.
import unicode
import ./mistakes { Mistake }
import ./notation

pub table State | letters: Str {
  solid         | "s"
  liquid        | "l"
  gas           | "g"
  aqueous       | "aq"
}

// Where the brackets are. Nothing else changes what counts as a state.
pub type Place =
  | in_formula   // (S) is sulfur, and a formula has no spaces, so a state has to be exact
  | in_name      // in either case, and with or without spaces inside the brackets
  | after_water  // as in a name, since no symbols can go there either

// Returns the state that the inside of a pair of brackets stands for.
pub fn read(inside: Str, place: Place) -> State? {
  State.all.first_where(state => match place {
    :in_formula => inside == state.letters
    :in_name | :after_water => unicode.trim(inside).equals_no_case_ascii(state.letters)
  })
}

// Returns what comes before the state that the text ends in, and that state. Spaces may follow it.
fn cut(text: Str, place: Place) -> (Str, State)? {
  (trimmed, _) = unicode.split_suffix_where(text, c => c.is_space())
  unclosed = try trimmed.strip_suffix(")")
  (before, some(inside)) = unclosed.cut_last('(') else return none
  (before, try read(inside, place))
}

pub fn is_at_end(text: Str, place: Place) -> Bool { cut(text, place) is not none }

// Returns what comes before (aq), or none if the formula doesn't end in it.
pub fn strip_aqueous(formula: Str) -> Str? {
  claim if result is some(rest) and notation.has_capital(rest.bytes) {
    notation.has_capital(formula.bytes)
  }

  (before, state) = try cut(formula, :in_formula)
  if state == :aqueous { before } else { none }
}

// Returns what comes before all of the states that the formula ends in.
pub fn strip_all(formula: Str) -> Str {
  var rest = formula
  while cut(rest, :in_formula) is some((before, _)) { rest = before }
  rest
}

pub fn mistake() -> Mistake { Mistake(:notation, "leave out the state, such as (aq)") }
