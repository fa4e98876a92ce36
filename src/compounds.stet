// Translates in both directions, by way of the compound that a formula or a name stands for.
import ./acid_names
import ./acids { Acid }
import ./deduction
import ./faulty_acids
import ./hydrates { Water }
import ./ions { Ion, Table }
import ./mistakes { Mistake }
import ./molecules { Molecule }
import ./notation { Part }
import ./salt_names
import ./salts { Salt }
import ./splitting
import ./typed_formulas { TypedFormula }
import ./wording { Phrase, Wording }

pub type Substance =
  | ionic(Salt)
  | molecular(Molecule)
  | acid(Acid, needs_state: Bool)  // written with (aq) if its formula is another compound's too
  | hydrogen_cyanide(Salt)         // explained as a salt, though it's none of the table's

pub data Compound { substance: Substance, water: Water }

const hydrogen_cyanide_name = "hydrogen cyanide"

// Whether the text is the substance's formula, in any spelling and order that the table accepts.
pub spec fn Substance.is_written_as(self, text: [u8]) -> Bool {
  claim if result { notation.is_formula_text(text) }

  match self {
    :ionic(salt) | :hydrogen_cyanide(salt) => salt.is_written_as(text)
    :molecular(molecule) => text == molecule.text()
    :acid(acid, _) => acid.is_written_as(text)
  }
}

pub fn from_formula(ion_table: Table, text: Str) -> Compound {
  // The compound has the formula that was typed, letter for letter, and the water that was typed.
  // Only an acid's may have (aq) after it.
  claim if succeeds {
    (hydrates.split_formula(text) returns (dry, water)
        and result.substance.is_written_as(notation.tidied(dry).bytes)
        and result.water == water)
      or (result.substance is :acid(acid, _)
        and notation.strip_aqueous(text) is some(rest)
        and hydrates.split_formula(rest) returns (dry, water)
        and acid.is_written_as(notation.tidied(dry).bytes)
        and result.water == water)
  }

  claim if succeeds and result.substance is :ionic(salt) { salt.is_in(ion_table) }
  claim if succeeds and result.substance is :acid(acid, _) { ion_table.anions.has(acid.anion) }

  // A formula in small letters is never named as it's typed.
  claim if succeeds { notation.has_capital(text.bytes) }

  // Its name leads back to its formula.
  claim if succeeds {
    read_name(ion_table, result.name(ion_table)).formula() == result.formula()
  }

  identify(ion_table, typed_formulas.parse(text))
}

// A molecule or a salt wins over an acid with the same formula, unless (aq) asks for the acid.
pub fn identify(ion_table: Table, formula: TypedFormula) -> Compound {
  other = if formula.is_aqueous { none } else { molecule_or_salt(ion_table, formula.parts) }
  substance = other else acid_with(ion_table, formula) else fail why_refused(ion_table, formula)
  compound = Compound { substance, water: formula.water }
  check_name_comes_back(ion_table, compound)
  compound
}

// Returns the acid that a formula would be with (aq) added to it, if there is one.
pub fn with_aqueous(ion_table: Table, formula: TypedFormula) -> Compound? {
  if formula.is_aqueous { return none }
  substance = try acid_with(ion_table, formula)
  compound = Compound { substance, water: formula.water }
  check_name_comes_back(ion_table, compound)
  compound
}

// Returns what a formula that ends in (aq) would be without it, if that has a name.
pub fn without_aqueous(ion_table: Table, formula: TypedFormula) -> Substance? {
  if not formula.is_aqueous { return none }
  identify(ion_table, formula.out_of_water()).substance catch _ { none }
}

// Returns each ion of two or more elements that's the whole of the formula, in the table's order.
pub fn lone_ions(ion_table: Table, formula: TypedFormula) -> List<Ion> {
  if formula.is_aqueous or formula.water != :dry { return [] }
  if notation.tally(formula.parts).size < 2 { return [] }
  terms = notation.bare_terms(formula.parts) else return []
  ion_table.ions_spelled(terms)
}

// Fails if salts tie. Two nonmetals are never a salt, even if they're no molecule either.
fn molecule_or_salt(ion_table: Table, parts: [Part]) -> Substance? {
  found = molecules.from_parts(ion_table, parts) catch _ { return none }
  if found is some(molecule) { return :molecular(molecule) }
  if deduction.identify(ion_table, parts) is some(salt) { return :ionic(salt) }
  gas = acids.hydrogen_cyanide()
  if parts == gas.parts() and acids.has_hydrogen_cyanide(ion_table) {
    :hydrogen_cyanide(gas)
  } else {
    none
  }
}

// A formula counts even if the table doesn't settle which salt it is.
fn is_molecule_or_salt(ion_table: Table, parts: [Part]) -> Bool {
  (molecule_or_salt(ion_table, parts) is not none) catch _ { true }
}

// Fails if acids tie.
fn acid_with(ion_table: Table, formula: TypedFormula) -> Substance? {
  acid_substance(ion_table, try acids.from_formula(ion_table, formula.text))
}

fn acid_substance(ion_table: Table, acid: Acid) -> Substance {
  :acid(acid, needs_state: is_molecule_or_salt(ion_table, notation.parse(acid.formula())))
}

// Explains a formula that no compound has.
fn why_refused(ion_table: Table, formula: TypedFormula) -> Mistake {
  parts = formula.parts
  if formula.is_aqueous { return why_no_acid(ion_table, parts) }
  if lone_ions(ion_table, formula).first() is some(ion) {
    return Mistake(:ion, "that's the {ion.name} ion, and not a compound")
  }

  // Two nonmetals are told why they're no molecule.
  _ = molecules.from_parts(ion_table, parts) catch mistake { return mistake }
  faulty_acids.why_refused(ion_table, parts)
    else deduction.why_refused(ion_table, parts, mended => {
      is_named(ion_table, mended, formula.water) catch _ { false }
    })
}

// Blames either the (aq) or what came before it. H2Cl is a molecule, but it has an acid's ions, so
// with (aq) it was meant as an acid.
fn why_no_acid(ion_table: Table, parts: [Part]) -> Mistake {
  if is_molecule_or_salt(ion_table, parts) and not faulty_acids.has_ions_of_acid(ion_table, parts) {
    return notation.state_mistake()
  }

  faulty_acids.why_refused(ion_table, parts) else notation.state_mistake()
}

// Whether the formula is named as a molecule or a salt. Fails if it's one, but is refused.
fn is_named(ion_table: Table, parts: [Part], water: Water) -> Bool {
  substance = molecule_or_salt(ion_table, parts) else return false
  check_name_comes_back(ion_table, Compound { substance, water })
  true
}

// Whether the formula is a compound, a lone ion, an element's symbol, or the ions of a salt or an
// acid with any subscripts and brackets. Fails if it can't be read.
pub fn means_something(ion_table: Table, text: Str) -> Bool {
  formula = typed_formulas.parse(text)
  parts = formula.parts
  if faulty_acids.has_ions_of_acid(ion_table, parts) { return true }
  if formula.is_aqueous { return false }

  is_element = formula.water == :dry and parts is [:bare(term)] and term.count == 1
  is_element
    or is_molecule_or_salt(ion_table, parts)
    or not lone_ions(ion_table, formula).is_empty()
    or not splitting.readings(ion_table, parts).is_empty()
}

// A table can give an ionic compound a molecule's name. With ions named hydrogen and disulfide,
// hydrogen disulfide is H2S2, and so it can't be given as the name of HS2.
fn check_name_comes_back(ion_table: Table, compound: Compound) {
  name = compound.name(ion_table)
  comes_back = (read_name(ion_table, name).formula() == compound.formula()) catch _ { false }
  if not comes_back {
    fail mistakes.unsettled("with this table, another compound is also named", [name])
  }
}

pub fn from_name(ion_table: Table, text: Str) -> Compound {
  // The compound has the name that was typed, and the water that was typed.
  claim if succeeds {
    wording.parse(ion_table, text) returns name and result.water == name.water
  }

  claim if succeeds and result.substance is :ionic(salt) {
    salt.is_in(ion_table)
      and wording.parse(ion_table, text) returns name
      and salt_names.is_name_of(ion_table, salt, name)
  }

  claim if succeeds and result.substance is :acid(acid, _) {
    ion_table.anions.has(acid.anion)
      and wording.parse(ion_table, text) returns name
      and acid.is_named(name.words())
      and name.numeral is none
  }

  // The formula that's written for an acid is named as that acid.
  claim if succeeds and result.substance is :acid(_, _) {
    from_formula(ion_table, result.formula()) returns named and named == result
  }

  compound = read_name(ion_table, text)
  if compound.substance is :acid(_, _) { check_formula_comes_back(ion_table, compound) }
  compound
}

// Fails if another acid has this one's written formula or its written name.
fn check_formula_comes_back(ion_table: Table, acid: Compound) {
  // Looking the formula up is what refuses it.
  named = from_formula(ion_table, acid.formula())

  // Only a bug can do this, since an acid is written with (aq) if its formula has another name.
  if named != acid { panic("an acid's formula was taken for another compound's") }
}

fn read_name(ion_table: Table, text: Str) -> Compound {
  phrase = wording.split(ion_table, text)
  name = phrase.wording(ion_table) catch fault {
    fail if is_acid_with_numeral(ion_table, phrase) { acids.numeral_mistake() } else { fault }
  }

  substance = acid_or_gas_named(ion_table, name) else substance_named(ion_table, name)
  Compound { substance, water: name.water }
}

fn is_acid_with_numeral(ion_table: Table, phrase: Phrase) -> Bool {
  name = phrase.with_numeral_in_place().wording(ion_table) catch _ { return false }
  name.numeral is not none
    and acid_names.ends_in_acid(name.words())
    and not ion_table.has_ions_named(name.first, name.rest)
}

// Returns none if the name is meant as a molecule's or a salt's.
fn acid_or_gas_named(ion_table: Table, name: Wording) -> Substance? {
  // The table may list hydrogen and cyanide, or an ion whose first name ends in acid.
  if ion_table.has_ions_named(name.first, name.rest) { return none }

  words = name.words()
  substance: Substance = if acid_names.ends_in_acid(words) {
    acid_substance(ion_table, acids.from_name(ion_table, words))
  } else if words == hydrogen_cyanide_name and acids.has_hydrogen_cyanide(ion_table) {
    :hydrogen_cyanide(acids.hydrogen_cyanide())
  } else {
    return none
  }

  if name.numeral is none { return substance }
  fail if substance is :acid(_, _) { acids.numeral_mistake() } else { molecules.numeral_mistake() }
}

// Returns each acid that translates both ways, in the table's order.
pub fn settled_acids(ion_table: Table) -> List<Compound> {
  claim every listed in result {
    listed.substance is :acid(_, _)
      and from_formula(ion_table, listed.formula()) returns named
      and named == listed
  }

  acids.all(ion_table).filter_map(acid => {
    // The name is refused for a tie, or may be a salt's.
    named = from_name(ion_table, acid.name.words) catch _ { return none }
    if named.substance is :acid(_, _) { named } else { none }
  })
}

// Reads the name of a molecule or a salt.
pub fn substance_named(ion_table: Table, name: Wording) -> Substance {
  match molecules.from_name(ion_table, name) {
    some(molecule) => :molecular(molecule)
    none => :ionic(salt_names.parse(ion_table, name))
  }
}

pub fn Substance.formula(self) -> Text {
  claim @is_written_as(result.bytes)

  match self {
    :ionic(salt) | :hydrogen_cyanide(salt) => salt.formula()
    :molecular(molecule) => molecule.formula()
    :acid(acid, _) => acid.formula()
  }
}

// Returns every formula that's right, and not just the one that's written.
pub fn Substance.formulas(self) -> List<Text> {
  claim every text in result { @is_written_as(text.bytes) }
  claim every text: Text {
    if @is_written_as(text.bytes) { result.has(text) }
  }

  match self {
    :ionic(salt) | :hydrogen_cyanide(salt) => salt.formulas()
    :molecular(molecule) => [molecule.formula()]
    :acid(acid, _) => acid.formulas()
  }
}

fn Substance.state(self) -> Str {
  if self is :acid(_, true) { "(aq)" } else { "" }
}

pub fn Compound.formula(self) -> Text {
  claim if @substance is :ionic(salt) {
    result.bytes
      == salt.text(salt.cation.spelling, salt.anion.spelling) + @water.formula_ending().bytes
  }

  claim result.bytes
    == @substance.formula().bytes
      + @water.ending_text()
      + (if @substance is :acid(_, true) { "(aq)" } else { "" }).bytes

  @substance.formula() + @water.formula_ending() + @substance.state()
}

pub fn Compound.name(self, ion_table: Table) -> Text {
  claim if @substance is :ionic(salt) {
    result.bytes == salt_names.name_text(ion_table, salt) + @water.name_ending().bytes
  }

  // No other name has a numeral, and nor does the word for the water.
  claim result.has('(')
    == (@substance is :ionic(salt) and ion_table.numeral(salt.cation) is not none)

  dry = match @substance {
    :ionic(salt) => salt_names.write(ion_table, salt)
    :molecular(molecule) => molecule.name()
    :acid(acid, _) => acid.name.words
    :hydrogen_cyanide(_) => hydrogen_cyanide_name
  }

  dry + @water.name_ending()
}
