// Takes a question's formula apart, without asking the table what it means.
import ./hydrates { Water }
import ./notation { Part }
import ./states

pub type TypedFormula {
  pub readonly text: Text,         // what comes before the water and the state, tidied
  pub readonly parts: List<Part>,  // the same, as symbols, subscripts and brackets
  pub readonly water: Water,
  pub readonly is_aqueous: Bool,  // whether it ended in (aq)
}
  claim notation.parts_text(@parts) == @text.bytes

// Fails if the formula can't be read, or has any state but one (aq) at its end.
pub fn parse(text: Str) -> TypedFormula {
  claim if succeeds { notation.has_capital(text.bytes) }

  before_state = states.strip_aqueous(text)
  (dry, water) = hydrates.split_formula(before_state else text)
  plain = notation.tidied(dry)
  parts = notation.parse_plain(plain)
  TypedFormula { text: plain, parts, water, is_aqueous: before_state is not none }
}

// Returns the formula as it would be without its (aq).
pub fn TypedFormula.out_of_water(self) -> TypedFormula {
  TypedFormula { ..self, is_aqueous: false }
}
