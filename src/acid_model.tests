// Compares the program with a plain model of acids, on generated tables. Like the other models, it
// works on strings, and calls none of the program's code.
import sim
import ./compounds
import ./formula_lookup
import ./formula_marking
import ./helpers { refusal_of }
import ./ion_file
import ./ions { Table }
import ./model { Hydrate, choices, counted }
import ./name_lookup
import ./name_marking
import ./salts
import ./working

// Formate ties with carbonite in HCOOH, and chlorate with perchlorate in chloric acid. `gas` is the
// name that the acid's formula has even if the table doesn't list hydrogen.
table Source     | formulas: Str       | charge: Int | words: Str                                   | gas: Str = "" {
  chloride       | "Cl"                | 1           | "chloride, muriatic acid, hydrochloric acid" | "hydrogen chloride"
  sulfide        | "S"                 | 2           | "sulfide, sulphide"                          | "hydrogen sulfide"
  oxide          | "O"                 | 2           | "oxide"                                      | "water"
  azide          | "N3"                | 1           | "azide, hydrazoic acid"                      | "hydrogen trinitride"
  cyanide        | "CN"                | 1           | "cyanide"                                    | "hydrogen cyanide"
  hydroxide      | "OH"                | 1           | "hydroxide"
  hypochlorite   | "ClO, OCl"          | 1           | "hypochlorite"
  chlorate       | "ClO3"              | 1           | "chlorate"
  perchlorate    | "ClO4"              | 1           | "perchlorate, perchloric acid, chloric acid"
  sulfate        | "SO4"               | 2           | "sulfate, sulphate"
  bisulfate      | "HSO4"              | 1           | "bisulfate, hydrogen sulfate"
  methyl_sulfate | "CH3SO4"            | 1           | "methyl sulfate"
  phosphite      | "PO3"               | 3           | "phosphite"
  acetate        | "C2H3O2, CH3COO"    | 1           | "acetate, ethanoate"
  malonate       | "C3H2O4, OOCCH2COO" | 2           | "malonate"
  formate        | "HCOO"              | 1           | "formate"
  carbonite      | "COOH"              | 1           | "carbonite"
}

// The first name is the one that's written.
fn Source.names(self) -> List<Text> {
  given = choices(@words).filter(word => word.ends_with(" acid"))
  if not given.is_empty() { return given }
  choices(@words).filter(word => not word.has(' ')).filter_map(word => {
    stem = word[..word.size - 3]
      .replace("sulf", "sulfur")
      .replace("sulph", "sulphur")
      .replace("phosph", "phosphor")
    if word.ends_with("ate") { return "{stem}ic acid" }
    if word.ends_with("ite") { return "{stem}ous acid" }
    if @formulas is "Cl" | "S" | "CN" { "hydro{stem}ic acid" } else { none }
  })
}

// Returns the formulas of the salt with that much hydrogen, in each order that's allowed.
fn Source.with_hydrogen(self, count: Int) -> List<Text> {
  added = counted("H", count, false)
  may_come_first = choices(@formulas).any(ion => ion.ends_with("COO"))
  choices(@formulas)
    .flat_map(ion => if may_come_first { [added + ion, ion + added] } else { [added + ion] })
}

// The first formula is the one that's written.
fn Source.acid_formulas(self) -> List<Text> {
  if @names().is_empty() { return [] }
  @with_hydrogen(@charge).filter(formula => not formula.starts_with("HH"))
}

// Generated lists are short, so a table is drawn by what it leaves out.
data Listing { left_out: List<Source>, has_hydrogen: Bool }

fn Listing.sources(self) -> List<Source> { Source.all.filter(ion => not @left_out.has(ion)) }

fn Listing.acids(self) -> List<Source> {
  @sources().filter(ion => not ion.acid_formulas().is_empty())
}

fn Listing.load(self) -> Table {
  lines = @sources().map(ion => "{ion.formulas} {ion.charge}- {ion.words}\n").join("")
  ion_file.parse("Na + sodium\n{lines}{if @has_hydrogen { "H + hydrogen" } else { "" }}")
}

fn Listing.with_name(self, name: Str) -> List<Source> {
  @acids().filter(ion => ion.names().has(name))
}

fn Listing.with_formula(self, formula: Str) -> List<Source> {
  @acids().filter(ion => ion.acid_formulas().has(formula))
}

fn Listing.is_settled(self, ion: Source) -> Bool {
  @with_name(ion.names()[0]) == [ion] and @with_formula(ion.acid_formulas()[0]) == [ion]
}

fn Listing.other_name(self, ion: Source) -> Text? {
  if not ion.gas.is_empty() { return "{ion.gas}" }
  if @has_hydrogen { "hydrogen {choices(ion.words)[0]}" } else { none }
}

fn Listing.written(self, ion: Source, water: Hydrate) -> Text {
  "{ion.acid_formulas()[0]}{water.written}{if @other_name(ion) is none { "" } else { "(aq)" }}"
}

// These return none for a refusal.
fn name_of(ion_table: Table, formula: Str) -> Text? {
  formula_lookup.find(ion_table, formula).name(ion_table) catch _ { none }
}

fn formula_of(ion_table: Table, name: Str) -> Text? {
  name_lookup.find(ion_table, name).formula() catch _ { none }
}

test "an acid's name is translated as the model says" (listing: Listing, water: Hydrate) {
  ion_table = listing.load()
  for name in Source.all.flat_map(ion => ion.names()) {
    written = formula_of(ion_table, name + water.word)
    if listing.with_name(name) is [ion] and listing.is_settled(ion) {
      expect written == listing.written(ion, water)
      expect name_of(ion_table, listing.written(ion, water)) == ion.names()[0] + water.word
    } else {
      expect written is none
    }
  }

  expect name_lookup.settled_acids(ion_table).map(acid => acid.formula())
    == listing.acids().filter(ion => listing.is_settled(ion)).map(ion => listing.written(ion, :dry))
}

test "a formula is an acid's just when the model says" (listing: Listing, water: Hydrate) {
  ion_table = listing.load()
  for formula in Source.all.flat_map(
    ion => ion.with_hydrogen(1) + ion.with_hydrogen(2) + ion.with_hydrogen(3)
  ) {
    typed = formula + water.draw_ending()
    (plain, aqueous) = (name_of(ion_table, typed), name_of(ion_table, typed + "(aq)"))
    if listing.with_formula(formula) is [ion] and listing.with_name(ion.names()[0]) == [ion] {
      expect aqueous == ion.names()[0] + water.word
      expect plain == (listing.other_name(ion) else ion.names()[0]) + water.word
    } else {
      expect aqueous is none and not (plain is some(name) and name.contains("acid"))
    }
  }
}

test "the model's formulas are the only ones that pass for an acid" (
  listing: Listing,
  water: Hydrate,
) {
  ion_table = listing.load()
  for ion in listing.acids().filter(ion => listing.is_settled(ion)) {
    wanted = name_lookup.find(ion_table, ion.names()[0] + water.word)
    near = sim.one_of(Source.all).with_hydrogen(ion.charge) + ion.with_hydrogen(1 + Sim.below(3))
    for formula in ion.with_hydrogen(ion.charge) + near {
      given = water.draw_near()
      answer = formula + given.draw_ending()
      found = formula_marking.mark(ion_table, wanted, answer)
      expect found.is_empty() == (ion.acid_formulas().has(formula) and given == water)
      expect formula_marking.mark(ion_table, wanted, answer + "(aq)") == found
    }
  }
}

test "the model's names are the only ones that pass for an acid's formula" (
  listing: Listing,
  water: Hydrate,
) {
  ion_table = listing.load()
  for ion in listing.acids().filter(ion => listing.is_settled(ion)) {
    state = sim.one_of(["", "(aq)"])
    question = sim.one_of(ion.acid_formulas()) + water.draw_ending() + state
    near = sim.one_of(Source.all)
    answers =
      [ion, near].flat_map(source => source.names() + [listing.other_name(source) else "salt"])
    for answer in answers {
      given = water.draw_near()
      (wanted, found) = name_marking.mark_for_formula(ion_table, question, answer + given.word)
      other = if state.is_empty() { listing.other_name(ion) } else { none }
      expect found.is_empty() == ((ion.names().has(answer) or answer == other) and given == water)

      shown = if answer.ends_with("acid") { ion.names()[0] } else { other else ion.names()[0] }
      expect wanted.name(ion_table) == shown + water.word
    }
  }
}

// Returns a formula with some of the slips that a salt's might have.
fn draw_slip(ion: Source) -> Text {
  start = counted(sim.one_of(["H", "H", "H", "Na"]), 1 + Sim.below(4), Sim.below(6) == 0)
  spelling = sim.one_of(choices(ion.formulas) + choices(ion.formulas) + ["SO5", "BrO"])
  end = counted(spelling, sim.one_of([1, 1, 2]), Sim.below(3) == 0)
  sim.one_of([start + end, start + end, end + start])
}

test "a slip in an acid's formula gets the lines that it would in hydrogen's salt" (
  listing: Listing,
) {
  ion_table = listing.load()
  for_salts = Listing { ..listing, has_hydrogen: true }.load()
  for ion in listing.acids().filter(ion => listing.is_settled(ion)) {
    formula = draw_slip(ion)
    acid = name_lookup.find(ion_table, ion.names()[0])
    salt = salts.Salt(
      for_salts.cations[1],
      for_salts.anions.first_where(anion => anion.name == choices(ion.words)[0])
        else panic("it's listed"),
    )
    lines = formula_marking.mark(
      for_salts,
      compounds.Compound { substance: :ionic(salt), water: :dry },
      formula,
    )
    if not lines.is_empty() {
      expect formula_marking.mark(ion_table, acid, formula) == lines
    }

    // A tie lists acids in place of salts.
    if refusal_of(for_salts, formula) is some(refusal) and not refusal.contains("settle") {
      expect refusal_of(ion_table, formula) == refusal
    }
  }
}

test "nothing that's said about an acid shows a formula but an ion's" (listing: Listing) {
  ion_table = listing.load()
  allowed: List<Text> = ["H", "Na"] + Source.all.map(ion => choices(ion.formulas)[0])
  for acid in name_lookup.settled_acids(ion_table) {
    other = sim.one_of(Source.all)
    formula = draw_slip(other) + sim.one_of(["", "(aq)"])
    name = sim.one_of(other.names() + choices(other.words))
    marks =
      formula_marking.mark(ion_table, acid, formula) + name_marking.mark(ion_table, acid, name)
    lines = marks.map(mistake => mistake.message)
      + [refusal_of(ion_table, formula) else ""]
      + working.toward_name(ion_table, acid)
      + working.toward_formula(ion_table, acid)
    words = lines.flat_map(line => line.words().map(word => "{word.trim_suffix(",")}"))
    expect words.filter(word => word != word.lower_ascii() and not allowed.has(word)) == []
  }
}
