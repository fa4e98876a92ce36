// Helpers that ask the program's own functions a question, and return what a student would be told.
import ./compounds { Compound }
import ./formula_lookup
import ./formula_marking
import ./ion_file
import ./ions { Table }
import ./name_lookup
import ./name_marking

// Returns the built-in table, with any extra lines at its end.
pub fn built_in(extra_lines: Str = "") -> Table {
  ion_file.parse(ion_file.built_in_text() + extra_lines)
}

// Returns the refusal with its label, or none if the formula is named.
pub fn refusal_of(ion_table: Table, formula: Str) -> Text? {
  _ = formula_lookup.find(ion_table, formula) catch mistake { return mistake.text() }
  none
}

pub fn name_or_refusal(ion_table: Table, formula: Str) -> Text {
  formula_lookup.find(ion_table, formula).name(ion_table) catch mistake { mistake.text() }
}

pub fn formula_or_refusal(ion_table: Table, name: Str) -> Text {
  name_lookup.find(ion_table, name).formula() catch mistake { mistake.text() }
}

pub fn formula_marks(ion_table: Table, wanted: Compound, answer: Str) -> List<Text> {
  formula_marking.mark(ion_table, wanted, answer).map(mistake => mistake.text())
}

pub fn name_marks(ion_table: Table, wanted: Compound, answer: Str) -> List<Text> {
  name_marking.mark(ion_table, wanted, answer).map(mistake => mistake.text())
}

// Expects the formula and the name to translate into each other.
pub fn expect_pair(ion_table: Table, formula: Str, name: Str) {
  expect formula_lookup.find(ion_table, formula).name(ion_table) == name
  expect name_lookup.find(ion_table, name).formula() == formula
}
