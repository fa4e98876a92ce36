// Compares the program with a plain model of the spec, on generated tables. The model works on
// strings, and calls none of the program's code.
import sim
import ./compounds
import ./formula_marking
import ./ion_file
import ./name_marking

table Positive | formula: Str | charge: Int | word: Str  | numeral: Str | is_group: Bool = false {
  sodium       | "Na"         | 1           | "sodium"   | "I"
  iron_two     | "Fe"         | 2           | "iron"     | "II"
  iron_three   | "Fe"         | 3           | "iron"     | "III"
  tin_two      | "Sn"         | 2           | "tin"      | "II"
  tin_four     | "Sn"         | 4           | "tin"      | "IV"
  chromium     | "Cr"         | 6           | "chromium" | "VI"
  mercury_one  | "Hg2"        | 2           | "mercury"  | "I"          | true
  mercury_two  | "Hg"         | 2           | "mercury"  | "II"
  ammonium     | "NH4"        | 1           | "ammonium" | "I"          | true
}

table Negative     | formula: Str | charge: Int | word: Str  | is_group: Bool = true {
  chloride         | "Cl"         | -1          | "chloride" | false
  oxide            | "O"          | -2          | "oxide"    | false
  nitride          | "N"          | -3          | "nitride"  | false
  hydroxide        | "OH"         | -1          | "hydroxide"
  hypochlorite     | "ClO"        | -1          | "hypochlorite"
  chlorite         | "ClO2"       | -1          | "chlorite"
  sulfate          | "SO4"        | -2          | "sulfate"
  hydrogen_sulfate | "HSO4"       | -1          | "hydrogen sulfate"
  phosphate        | "PO4"        | -3          | "phosphate"
  diphosphate      | "P2O7"       | -4          | "diphosphate"
}

// A compound to ask about, and the other positive ions in the table.
data Question { positive: Positive, negative: Negative, others: List<Positive> }

fn Question.listed(self) -> List<Positive> { Set.of(@others + [@positive]).keys() }

fn Question.table_text(self) -> Text {
  positives = @listed().map(ion => "{ion.formula} {ion.charge}+ {ion.word}\n")
  negatives = Negative.all.map(ion => "{ion.formula} {ion.charge} {ion.word}\n")
  (positives + negatives).join("")
}

fn Question.name(self) -> Text {
  has_several = @listed().count(ion => ion.word == @positive.word) > 1
  numeral: Text = if has_several { "({@positive.numeral})" } else { "" }
  "{@positive.word}{numeral} {@negative.word}"
}

// Finds the smallest counts that total zero by trying them in order.
fn Question.formula(self) -> Text {
  for positives in 1..=6 {
    for negatives in 1..=6 {
      if positives * @positive.charge + negatives * @negative.charge == 0 {
        return counted(@positive.formula, positives, @positive.is_group and positives > 1)
          + counted(@negative.formula, negatives, @negative.is_group and negatives > 1)
      }
    }
  }

  panic("no charge is above 6")
}

fn counted(formula: Str, count: Int, has_brackets: Bool) -> Text {
  digits: Text = if count == 1 { "" } else { "{count}" }
  if has_brackets { "({formula}){digits}" } else { "{formula}{digits}" }
}

test "both directions agree with the model" (question: Question) {
  ion_table = ion_file.parse(question.table_text())
  expect compounds.from_name(ion_table, question.name()).formula() == question.formula()
  expect compounds.from_formula(ion_table, question.formula()).name(ion_table) == question.name()
}

test "the model's formula is the only one that's marked right" (question: Question) {
  ion_table = ion_file.parse(question.table_text())
  wanted = compounds.from_name(ion_table, question.name())
  expect formula_marking.mark(ion_table, wanted, question.formula()) == []

  positive = sim.one_of([question.positive, question.positive, sim.one_of(Positive.all)])
  negative = sim.one_of([question.negative, question.negative, sim.one_of(Negative.all)])
  answer = counted(positive.formula, 1 + Sim.below(3), Sim.below(3) == 0)
    + counted(negative.formula, 1 + Sim.below(4), Sim.below(2) == 0)
  found = formula_marking.mark(ion_table, wanted, answer)
  expect found.is_empty() == (answer == question.formula())

  // The marks never print a faulty formula, and nor is one ever given a name.
  expect found.all(mistake => not mistake.message.contains(answer))
  named = compounds.from_formula(ion_table, answer) catch _ { return }
  expect named.formula() == answer
}

test "the model's name is the only one that's marked right" (question: Question) {
  ion_table = ion_file.parse(question.table_text())
  wanted = compounds.from_formula(ion_table, question.formula())
  expect name_marking.mark(ion_table, wanted, question.name()) == []

  positive = sim.one_of([question.positive, question.positive, sim.one_of(Positive.all)])
  negative = sim.one_of([question.negative, question.negative, sim.one_of(Negative.all)])
  answer = "{positive.word}{sim.one_of(["", "(I)", "(II)", "(III)", "(IV)"])} {negative.word}"
  found = name_marking.mark(ion_table, wanted, answer)
  expect found.is_empty() == (answer == question.name())
  expect found.all(mistake => not mistake.message.contains("(I"))
}

table Piece    | text: Str {
  iron         | "Fe"
  mercury      | "Hg"
  nitrogen     | "N"
  hydrogen     | "H"
  oxygen       | "O"
  small        | "o"
  open         | "("
  close        | ")"
  two          | "2"
  huge         | "999999999"
  dot          | "·"
  water        | "H2O"
  space        | " "
  iron_word    | "iron"
  carbon_word  | "carbon"
  numeral      | "(II)"
  di           | "di"
  oxide_word   | "oxide"
  hydrate_word | "hydrate"
}

test "no input makes the program panic" (pieces: List<Piece>, noise: Text, question: Question) {
  ion_table = ion_file.parse(question.table_text())
  for text in [pieces.map(piece => piece.text).join(""), noise] {
    _ = ion_file.parse("{text} 2+ {text}") catch _ {}
    _ = compounds.from_formula(ion_table, text).name(ion_table) catch _ {}
    _ = compounds.from_name(ion_table, text).formula() catch _ {}
    for name in [question.name(), "carbon dioxide monohydrate"] {
      wanted = compounds.from_name(ion_table, name)
      _ = formula_marking.mark(ion_table, wanted, text)
      _ = name_marking.mark(ion_table, wanted, text)
    }
  }
}
