// Compares the program with a plain model of the spec, on generated tables. The model works on
// strings, and calls none of the program's code.
import sim
import ./formula_lookup
import ./formula_marking
import ./ion_file
import ./mistakes { Mistake }
import ./name_lookup
import ./name_marking

// As in the instructor's file, other formulas and names follow a comma.
pub table Positive | formulas: Str | charge: Int | words: Str | numeral: Str
    | is_group: Bool = false {
  sodium      | "Na"       | 1 | "sodium, natrium"         | "I"
  iron_two    | "Fe"       | 2 | "iron, ferrous"           | "II"
  iron_three  | "Fe"       | 3 | "iron, ferric"            | "III"
  copper_one  | "Cu"       | 1 | "copper, cuprum, cuprous" | "I"
  copper_two  | "Cu"       | 2 | "copper, cuprum"          | "II"
  cobalt      | "Co"       | 2 | "cobalt"                  | "II"
  tin_two     | "Sn"       | 2 | "tin"                     | "II"
  tin_four    | "Sn"       | 4 | "tin"                     | "IV"
  chromium    | "Cr"       | 6 | "chromium"                | "VI"
  mercury_one | "Hg2"      | 2 | "mercury"                 | "I" | true
  mercury_two | "Hg"       | 2 | "mercury"                 | "II"
  ammonium    | "NH4, H4N" | 1 | "ammonium"                | "I" | true
}

// Peroxide ties with oxide in SnO2, and manganate with permanganate in CuMnO4.
pub table Negative | formulas: Str       | charge: Int | words: Str | is_group: Bool = true {
  chloride         | "Cl"                | -1          | "chloride" | false
  oxide            | "O"                 | -2          | "oxide"    | false
  nitride          | "N"                 | -3          | "nitride"  | false
  peroxide         | "O2"                | -2          | "peroxide"
  hydroxide        | "OH"                | -1          | "hydroxide"
  hypochlorite     | "ClO, OCl"          | -1          | "hypochlorite"
  chlorite         | "ClO2"              | -1          | "chlorite"
  acetate          | "C2H3O2, CH3COO"    | -1          | "acetate, ethanoate"
  formate          | "HCOO"              | -1          | "formate"
  malonate         | "C3H2O4, OOCCH2COO" | -2          | "malonate"
  permanganate     | "MnO4"              | -1          | "permanganate"
  manganate        | "MnO4"              | -2          | "manganate"
  sulfate          | "SO4"               | -2          | "sulfate"
  hydrogen_sulfate | "HSO4"              | -1          | "hydrogen sulfate, bisulfate"
  phosphate        | "PO4"               | -3          | "phosphate"
  diphosphate      | "P2O7"              | -4          | "diphosphate"
}

pub fn choices(list: Str) -> List<Text> { list.split(',').map(choice => "{choice.trim()}") }

pub fn Negative.may_come_first(self) -> Bool {
  choices(@formulas).any(formula => formula.ends_with("COO"))
}

pub fn counted(formula: Str, count: Int, has_brackets: Bool) -> Text {
  digits: Text = if count == 1 { "" } else { "{count}" }
  if has_brackets { "({formula}){digits}" } else { "{formula}{digits}" }
}

// Attached water, as it ends a formula and a name.
pub table Hydrate | written: Str | typed: Str | word: Str {
  dry             | ""           | ""         | ""
  half            | "·½H2O"      | ".1/2H2O"  | " hemihydrate"
  one             | "·H2O"       | ".H2O"     | " monohydrate"
  two             | "·2H2O"      | " * 2 H₂O" | " dihydrate"
  five            | "·5H2O"      | ".5H2O"    | " pentahydrate"
  twelve          | "·12H2O"     | ".12H2O"   | " dodecahydrate"
}

pub fn Hydrate.draw_ending(self) -> Text { sim.one_of([@written, @typed]) }

// The water is kept two times in three.
pub fn Hydrate.draw_near(self) -> Hydrate { sim.one_of([self, self, sim.one_of(Hydrate.all)]) }

// An ionic compound.
pub data Pair { positive: Positive, negative: Negative }

// Finds the smallest counts that total zero by trying them in order.
pub fn Pair.counts(self) -> (Int, Int) {
  for positives in 1..=6 {
    for negatives in 1..=6 {
      if positives * @positive.charge + negatives * @negative.charge == 0 {
        return (positives, negatives)
      }
    }
  }

  panic("no charge is above 6")
}

// Returns every right formula. The first is the one that's written.
pub fn Pair.formulas(self) -> List<Text> {
  (positives, negatives) = @counts()
  var found = List<Text>()
  for positive in choices(@positive.formulas) {
    for negative in choices(@negative.formulas) {
      start = counted(positive, positives, @positive.is_group and positives > 1)
      end = counted(negative, negatives, @negative.is_group and negatives > 1)
      found.push(start + end)
      if @negative.may_come_first() { found.push(end + start) }
    }
  }

  found
}

// A table has some of the positive ions, and all of the negative ones.
pub data Listing { positives: List<Positive> }

pub fn Listing.text(self) -> Text {
  positives = @positives.map(ion => "{ion.formulas} {ion.charge}+ {ion.words}\n")
  negatives = Negative.all.map(ion => "{ion.formulas} {ion.charge} {ion.words}\n")
  (positives + negatives).join("")
}

pub fn Listing.pairs(self) -> List<Pair> {
  @positives.flat_map(positive => Negative.all.map(negative => Pair { positive, negative }))
}

// Returns every right name. The first is the one that's written.
pub fn Listing.names(self, pair: Pair) -> List<Text> {
  choices(pair.positive.words).flat_map(word => {
    is_shared = @positives.count(ion => choices(ion.words).has(word)) > 1
    numeral: Text = if is_shared { "({pair.positive.numeral})" } else { "" }
    choices(pair.negative.words).map(end => "{word}{numeral} {end}")
  })
}

// Returns the compounds that a formula may stand for, by trying every pair of ions.
fn Listing.meanings(self, formula: Str) -> List<Pair> {
  pairs = @pairs().filter(pair => pair.formulas().has(formula))
  simple = pairs.filter(pair => not pair.negative.is_group)
  if simple.size == 1 { simple } else { pairs }
}

// Generated lists are short, so only `all_but` often makes a table with ties.
pub type Others = just(List<Positive>) | all_but(List<Positive>)

// A compound to ask about, and the other positive ions in the table.
pub data Question { pair: Pair, water: Hydrate, others: Others }

pub fn Question.listing(self) -> Listing {
  others = match @others {
    :just(listed) => listed
    :all_but(left_out) => Positive.all.filter(ion => not left_out.has(ion))
  }

  Listing { positives: Set.of(others + [@pair.positive]).keys() }
}

pub fn Question.names(self) -> List<Text> {
  @listing().names(@pair).map(name => name + @water.word)
}

// A formula is named if it has one meaning. If it has several, they're all listed.
fn expect_naming(listing: Listing, formula: Str, water: Hydrate) {
  ion_table = ion_file.parse(listing.text())
  meanings = listing.meanings(formula)
  names = meanings.map(pair => listing.names(pair)[0])
  named = formula_lookup.find(ion_table, formula + water.draw_ending()) catch mistake {
    expect names.size != 1
    readings = mistake.message.strip_prefix("the table doesn't settle whether this is ")
    expect (readings?.split_text(" or ").map(name => "{name}").sorted() else []) == names.sorted()
    return
  }

  expect [named.name(ion_table)] == names.map(name => name + water.word)
  expect named.formula() == meanings[0].formulas()[0] + water.written
}

test "both directions agree with the model" (question: Question) {
  listing = question.listing()
  ion_table = ion_file.parse(listing.text())
  for name in question.names() {
    compound = name_lookup.find(ion_table, name)
    expect compound.formula() == question.pair.formulas()[0] + question.water.written
    expect compound.name(ion_table) == question.names()[0]
  }

  for formula in question.pair.formulas() { expect_naming(listing, formula, question.water) }
}

test "every tie in the fullest table is settled as the model says" (water: Hydrate) {
  listing = Listing { positives: Positive.all }
  formulas = listing.pairs().flat_map(pair => pair.formulas())
  ties = Set.of(formulas.filter(formula => formulas.count(other => other == formula) > 1)).keys()
  expect ties == ["CuMnO4", "SnO2", "Sn(MnO4)2"]
  for formula in ties { expect_naming(listing, formula, water) }
}

// Each of the question's ions is kept two times in three.
fn draw_near(pair: Pair) -> Pair {
  Pair {
    positive: sim.one_of([pair.positive, pair.positive, sim.one_of(Positive.all)]),
    negative: sim.one_of([pair.negative, pair.negative, sim.one_of(Negative.all)]),
  }
}

test "the model's formulas are the only ones that are marked right" (question: Question) {
  listing = question.listing()
  ion_table = ion_file.parse(listing.text())
  wanted = name_lookup.find(ion_table, sim.one_of(question.names()))
  right = question.pair.formulas()
  for formula in right {
    expect formula_marking.mark(ion_table, wanted, formula + question.water.draw_ending()) == []
  }

  Pair { positive, negative } = draw_near(question.pair)
  start = counted(sim.one_of(choices(positive.formulas)), 1 + Sim.below(3), Sim.below(3) == 0)
  end = counted(sim.one_of(choices(negative.formulas)), 1 + Sim.below(4), Sim.below(2) == 0)
  answer = sim.one_of([start + end, start + end, end + start])
  water = question.water.draw_near()
  found = formula_marking.mark(ion_table, wanted, answer + water.draw_ending())
  expect found.is_empty() == (right.has(answer) and water == question.water)
  expect found.any(mistake => mistake.topic == :water) == (water != question.water)

  // The marks never print a faulty formula, and nor is one ever given a name.
  expect found.all(mistake => not mistake.message.contains(answer))
  expect_naming(listing, answer, water)
}

test "the model's names are the only ones that are marked right" (question: Question) {
  listing = question.listing()
  ion_table = ion_file.parse(listing.text())
  formula = sim.one_of(question.pair.formulas())
  [meant] = listing.meanings(formula) else {
    expect formula_lookup.find(ion_table, formula) fails Mistake { topic: :ion, .. }
    return
  }

  wanted = formula_lookup.find(ion_table, formula + question.water.draw_ending())
  right = listing.names(meant)
  for name in right {
    expect name_marking.mark(ion_table, wanted, name + question.water.word) == []
  }

  Pair { positive, negative } = draw_near(question.pair)
  numeral = sim.one_of(["", "(I)", "(II)", "(III)", "(IV)"])
  answer = "{sim.one_of(choices(positive.words))}{numeral} {sim.one_of(choices(negative.words))}"
  water = question.water.draw_near()
  found = name_marking.mark(ion_table, wanted, answer + water.word)
  expect found.is_empty() == (right.has(answer) and water == question.water)
  expect found.any(mistake => mistake.topic == :water) == (water != question.water)
  expect found.all(mistake => not mistake.message.contains("(I"))
}

table Piece    | text: Str {
  iron         | "Fe"
  mercury      | "Hg"
  nitrogen     | "N"
  hydrogen     | "H"
  oxygen       | "O"
  small        | "o"
  open         | "("
  close        | ")"
  two          | "2"
  huge         | "999999999"
  dot          | "·"
  water        | "H2O"
  space        | " "
  iron_word    | "iron"
  carbon_word  | "carbon"
  numeral      | "(II)"
  di           | "di"
  oxide_word   | "oxide"
  hydrate_word | "hydrate"
  acid_word    | "acid"
  aqueous      | "(aq)"
}

test "no input makes the program panic" (pieces: List<Piece>, noise: Text, question: Question) {
  ion_table = ion_file.parse(question.listing().text())
  for text in [pieces.map(piece => piece.text).join(""), noise] {
    _ = ion_file.parse("{text} 2+ {text}") catch _ {}
    _ = formula_lookup.find(ion_table, text).name(ion_table) catch _ {}
    _ = name_lookup.find(ion_table, text).formula() catch _ {}
    for name in [question.names()[0], "carbon dioxide monohydrate", "formic acid"] {
      wanted = name_lookup.find(ion_table, name)
      _ = formula_marking.mark(ion_table, wanted, text)
      _ = name_marking.mark(ion_table, wanted, text)
    }
  }
}
