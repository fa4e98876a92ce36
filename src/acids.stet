// Acids, each of which is one of the table's negative ions with enough hydrogen to cancel it.
import ./acid_names { AcidName }
import ./ions { Anion, Cation, Ion, Spelling, Table }
import ./mistakes { Mistake }
import ./notation { Term }
import ./salts { Salt }

pub const hydrogen: Cation = Ion {
  spelling: [Term { element: :hydrogen }],
  charge: 1,
  name: "hydrogen",
}

pub type Acid { pub readonly anion: Anion, pub readonly name: AcidName }

// Returns none if the ion gives no name or no formula.
fn of(anion: Anion) -> Acid? {
  claim if result is some(acid) { acid.anion == anion }

  if anion.spellings().all(begins_with_hydrogen) and not anion.may_come_first() { return none }
  Acid { anion, name: try acid_names.of(anion).first() }
}

fn begins_with_hydrogen(spelling: Spelling) -> Bool { spelling[0].element == :hydrogen }

// Returns the acids in the table's order.
pub fn all(ion_table: Table) -> List<Acid> {
  claim every acid in result { ion_table.anions.has(acid.anion) }

  ion_table.anions.filter_map(of)
}

// Each H is 1+, so there's one for each of the ion's charges.
spec fn Acid.hydrogen_text(self) -> [u8] { "H".bytes + notation.subscript_text(-@anion.charge) }

// Whether the text is one of the ion, in any spelling, and just enough hydrogen to cancel it.
pub spec fn Acid.is_written_as(self, text: [u8]) -> Bool {
  claim if result { notation.is_alphanumeric(text) and text.has('H') }

  any spelling in @anion.accepted() {
    (spelling[0].element != :hydrogen and text == @hydrogen_text() + notation.terms_text(spelling))
      or (@anion.ends_in_coo() and text == notation.terms_text(spelling) + @hydrogen_text())
  }
}

pub fn Acid.formula(self) -> Text {
  claim @is_written_as(result.bytes)

  @formulas().first() else panic("an ion with no formula for its acid has no acid")
}

// Returns the formula in each of the spellings and orders that the table accepts.
pub fn Acid.formulas(self) -> List<Text> {
  claim every text in result { @is_written_as(text.bytes) }
  claim every text: Text {
    if @is_written_as(text.bytes) { result.has(text) }
  }

  added = notation.write_terms([Term { element: :hydrogen, count: -@anion.charge }])
  var found = List<Text>()
  for spelling in @anion.spellings() {
    ion = notation.write_terms(spelling)
    if not begins_with_hydrogen(spelling) { found.push(added + ion) }
    if @anion.may_come_first() { found.push(ion + added) }
  }

  found
}

// An acid's formula is explained as this salt's would be.
pub fn Acid.salt(self) -> Salt { Salt(hydrogen, @anion) }

// A formula that's right for that salt and wrong for the acid, such as HHCOO, gets this.
pub fn Acid.hydrogen_in_front(self) -> Mistake {
  Mistake(:ion, "that spelling of {@anion.name} begins with hydrogen, so it takes none in front")
}

// Says how the name comes from the ion's, as in "gives nitrous acid, since -ite becomes -ous".
pub fn Acid.derivation(self) -> Text {
  claim not result.has('(')

  rule = @name.rule else return "gives {@name.words}"
  "gives {@name.words}, since {rule.reason}"
}

pub fn Acid.is_named(self, words: Str) -> Bool {
  acid_names.of(@anion).any(name => name.words == words)
}

pub fn with_formula(ion_table: Table, formula: Str) -> List<Acid> {
  all(ion_table).filter(acid => acid.formulas().has(formula))
}

pub fn with_name(ion_table: Table, words: Str) -> List<Acid> {
  all(ion_table).filter(acid => acid.is_named(words))
}

// Returns none if no acid has the formula, and fails if several do.
pub fn from_formula(ion_table: Table, formula: Str) -> Acid? {
  claim if succeeds and result is some(acid) {
    ion_table.anions.has(acid.anion) and acid.is_written_as(formula.bytes)
  }

  found = with_formula(ion_table, formula)
  if found.size > 1 { fail mistakes.tie(found.map(acid => acid.name.words)) }
  found.first()
}

pub fn from_name(ion_table: Table, words: Str) -> Acid {
  claim if succeeds {
    ion_table.anions.has(result.anion) and result.is_named(words)
  }

  found = with_name(ion_table, words)
  if found.size > 1 {
    fail mistakes.tie(found.map(acid => "the acid of {acid.anion.name}"))
  }

  found.first() else fail Mistake(:acid, "no ion in the table gives that acid")
}

pub fn numeral_mistake() -> Mistake { Mistake(:charge, "an acid's name takes no numeral") }
