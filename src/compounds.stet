// Translates in both directions, by way of the compound that a formula or a name stands for.
import ./acid_names
import ./acids { Acid }
import ./deduction
import ./faulty_acids
import ./hydrates { Water }
import ./ions { Ion, Table }
import ./mistakes { Mistake }
import ./molecules { Molecule }
import ./notation { Part }
import ./salt_names
import ./salts { Salt }
import ./splitting
import ./wording { Phrase, Wording }

pub type Substance =
  | ionic(Salt)
  | molecular(Molecule)
  | acid(Acid, needs_state: Bool)  // written with (aq) if its formula is another compound's too
  | hydrogen_cyanide(Salt)         // explained as a salt, though it's none of the table's

pub data Compound { substance: Substance, water: Water }

const hydrogen_cyanide_name = "hydrogen cyanide"

// Whether the text is the substance's formula, in any spelling and order that the table accepts.
pub spec fn Substance.is_written_as(self, text: [u8]) -> Bool {
  claim if result { notation.is_formula_text(text) }

  match self {
    :ionic(salt) | :hydrogen_cyanide(salt) => salt.is_written_as(text)
    :molecular(molecule) => text == molecule.text()
    :acid(acid, _) => acid.is_written_as(text)
  }
}

pub fn from_formula(ion_table: Table, text: Str) -> Compound {
  // The compound has the formula that was typed, letter for letter, and the water that was typed.
  // Only an acid's may have (aq) after it.
  claim if succeeds {
    (hydrates.split_formula(text) returns (dry, water)
        and result.substance.is_written_as(notation.tidied(dry).bytes)
        and result.water == water)
      or (result.substance is :acid(acid, _)
        and notation.strip_aqueous(text) is some(rest)
        and hydrates.split_formula(rest) returns (dry, water)
        and acid.is_written_as(notation.tidied(dry).bytes)
        and result.water == water)
  }

  claim if succeeds and result.substance is :ionic(salt) { salt.is_in(ion_table) }
  claim if succeeds and result.substance is :acid(acid, _) { ion_table.anions.has(acid.anion) }

  // A formula in small letters is never named as it's typed.
  claim if succeeds { notation.has_capital(text.bytes) }

  // Its name leads back to its formula.
  claim if succeeds {
    read_name(ion_table, result.name(ion_table)).formula() == result.formula()
  }

  // Any other formula with (aq) goes on to be refused for its state.
  if notation.strip_aqueous(text) is some(rest) {
    if as_acid(ion_table, rest) is some(acid) { return acid }
    if why_no_acid(ion_table, rest) is some(mistake) { fail mistake }
  }

  (dry, water) = hydrates.split_formula(text)
  parts = notation.parse(dry)
  is_acid = not acids.with_formula(ion_table, notation.tidied(dry)).is_empty()
  if is_acid and not is_compound(ion_table, parts) and as_acid(ion_table, text) is some(acid) {
    return acid
  }

  if lone_ions(ion_table, text).first() is some(ion) and not is_compound(ion_table, parts) {
    fail Mistake(:ion, "that's the {ion.name} ion, and not a compound")
  }

  from_parts(ion_table, parts, water) else fail why_refused(ion_table, parts, water)
}

fn why_refused(ion_table: Table, parts: [Part], water: Water) -> Mistake {
  faulty_acids.why_refused(ion_table, parts)
    else deduction.why_refused(ion_table, parts, mended => {
      (from_parts(ion_table, mended, water) is not none) catch _ { false }
    })
}

// Explains what came before (aq), or returns none if it's the (aq) that's wrong. H2Cl is a
// molecule, but with (aq) it was meant as an acid.
fn why_no_acid(ion_table: Table, text: Str) -> Mistake? {
  parts = notation.parse(hydrates.split_formula(text).0)
  if is_compound(ion_table, parts) and not faulty_acids.has_ions_of_acid(ion_table, parts) {
    return none
  }

  faulty_acids.why_refused(ion_table, parts)
}

// Returns the acid that a formula would be with (aq) added to it, if there is one.
pub fn as_acid(ion_table: Table, text: Str) -> Compound? {
  claim if succeeds and result is not none { notation.has_capital(text.bytes) }

  if notation.strip_aqueous(text) is not none { return none }
  (dry, water) = hydrates.split_formula(text)
  acid = try acids.from_formula(ion_table, notation.tidied(dry))
  compound = Compound { substance: acid_substance(ion_table, acid), water }
  check_name_comes_back(ion_table, compound)
  compound
}

// Returns what a formula that ends in (aq) would be without it, if that has a name.
pub fn without_state(ion_table: Table, text: Str) -> Substance? {
  rest = try notation.strip_aqueous(text)
  from_formula(ion_table, rest).substance catch _ { none }
}

fn acid_substance(ion_table: Table, acid: Acid) -> Substance {
  :acid(acid, needs_state: is_compound(ion_table, notation.parse(acid.formula())))
}

// Returns none if no compound but an acid has the formula.
fn from_parts(ion_table: Table, parts: [Part], water: Water) -> Compound? {
  substance: Substance = match molecules.from_parts(ion_table, parts) {
    some(molecule) => :molecular(molecule)
    none => try salt_with(ion_table, parts)
  }

  compound = Compound { substance, water }
  check_name_comes_back(ion_table, compound)
  compound
}

fn salt_with(ion_table: Table, parts: [Part]) -> Substance? {
  if deduction.identify(ion_table, parts) is some(salt) { return :ionic(salt) }
  gas = acids.hydrogen_cyanide()
  if parts == gas.parts() and acids.has_hydrogen_cyanide(ion_table) {
    :hydrogen_cyanide(gas)
  } else {
    none
  }
}

// Returns each ion of two or more elements that's the whole of the formula, in the table's order.
pub fn lone_ions(ion_table: Table, text: Str) -> List<Ion> {
  if notation.strip_aqueous(text) is not none { return [] }
  (dry, water) = hydrates.split_formula(text)
  parts = notation.parse(dry)
  if water != :dry or notation.tally(parts).size < 2 { return [] }
  terms = notation.bare_terms(parts) else return []
  ion_table.ions_spelled(terms)
}

// Whether the formula is a compound, a lone ion, an element's symbol, or the ions of a salt or an
// acid with any subscripts and brackets. Fails if it can't be read.
pub fn means_something(ion_table: Table, text: Str) -> Bool {
  before_state = notation.strip_aqueous(text)
  (dry, water) = hydrates.split_formula(before_state else text)
  parts = notation.parse(dry)
  if faulty_acids.has_ions_of_acid(ion_table, parts) { return true }
  if before_state is not none { return false }

  is_element = water == :dry and parts is [:bare(term)] and term.count == 1
  is_element
    or is_compound(ion_table, parts)
    or not lone_ions(ion_table, text).is_empty()
    or not splitting.readings(ion_table, parts).is_empty()
}

// Acids don't count. A formula counts even if the table doesn't settle which compound it is.
fn is_compound(ion_table: Table, parts: [Part]) -> Bool {
  molecule = molecules.from_parts(ion_table, parts) catch _ { return false }
  molecule is not none or ((salt_with(ion_table, parts) is not none) catch _ { true })
}

// A table can give an ionic compound a molecule's name. With ions named hydrogen and disulfide,
// hydrogen disulfide is H2S2, and so it can't be given as the name of HS2.
fn check_name_comes_back(ion_table: Table, compound: Compound) {
  name = compound.name(ion_table)
  comes_back = (read_name(ion_table, name).formula() == compound.formula()) catch _ { false }
  if not comes_back {
    fail mistakes.unsettled("with this table, another compound is also named", [name])
  }
}

pub fn from_name(ion_table: Table, text: Str) -> Compound {
  // The compound has the name that was typed, and the water that was typed.
  claim if succeeds {
    wording.parse(ion_table, text) returns name and result.water == name.water
  }

  claim if succeeds and result.substance is :ionic(salt) {
    salt.is_in(ion_table)
      and wording.parse(ion_table, text) returns name
      and salt_names.is_name_of(ion_table, salt, name)
  }

  claim if succeeds and result.substance is :acid(acid, _) {
    ion_table.anions.has(acid.anion)
      and wording.parse(ion_table, text) returns name
      and acid.is_named(name.words())
      and name.numeral is none
  }

  // The formula that's written for an acid is named as that acid.
  claim if succeeds and result.substance is :acid(_, _) {
    from_formula(ion_table, result.formula()) returns named and named == result
  }

  compound = read_name(ion_table, text)

  // An acid is refused here if another has its written formula or its written name.
  if compound.substance is :acid(_, _) and from_formula(ion_table, compound.formula()) != compound {
    panic("an acid's formula was taken for another compound's")
  }

  compound
}

fn read_name(ion_table: Table, text: Str) -> Compound {
  phrase = wording.split(ion_table, text)
  name = phrase.wording(ion_table) catch fault {
    fail if is_acid_with_numeral(ion_table, phrase) { acids.numeral_mistake() } else { fault }
  }

  substance = acid_or_gas_named(ion_table, name) else substance_named(ion_table, name)
  Compound { substance, water: name.water }
}

fn is_acid_with_numeral(ion_table: Table, phrase: Phrase) -> Bool {
  name = phrase.with_numeral_in_place().wording(ion_table) catch _ { return false }
  name.numeral is not none
    and acid_names.ends_in_acid(name.words())
    and not ion_table.has_ions_named(name.first, name.rest)
}

// Returns none if the name is meant as a molecule's or a salt's.
fn acid_or_gas_named(ion_table: Table, name: Wording) -> Substance? {
  // The table may list hydrogen and cyanide, or an ion whose first name ends in acid.
  if ion_table.has_ions_named(name.first, name.rest) { return none }

  words = name.words()
  substance: Substance = if acid_names.ends_in_acid(words) {
    acid_substance(ion_table, acids.from_name(ion_table, words))
  } else if words == hydrogen_cyanide_name and acids.has_hydrogen_cyanide(ion_table) {
    :hydrogen_cyanide(acids.hydrogen_cyanide())
  } else {
    return none
  }

  if name.numeral is none { return substance }
  fail if substance is :acid(_, _) { acids.numeral_mistake() } else { molecules.numeral_mistake() }
}

// Returns each acid that translates both ways, in the table's order.
pub fn settled_acids(ion_table: Table) -> List<Compound> {
  claim every listed in result {
    listed.substance is :acid(_, _)
      and from_formula(ion_table, listed.formula()) returns named
      and named == listed
  }

  acids.all(ion_table).filter_map(acid => {
    // The name is refused for a tie, or may be a salt's.
    named = from_name(ion_table, acid.name.words) catch _ { return none }
    if named.substance is :acid(_, _) { named } else { none }
  })
}

// Reads the name of a molecule or a salt.
pub fn substance_named(ion_table: Table, name: Wording) -> Substance {
  match molecules.from_name(ion_table, name) {
    some(molecule) => :molecular(molecule)
    none => :ionic(salt_names.parse(ion_table, name))
  }
}

pub fn Substance.formula(self) -> Text {
  claim @is_written_as(result.bytes)

  match self {
    :ionic(salt) | :hydrogen_cyanide(salt) => salt.formula()
    :molecular(molecule) => molecule.formula()
    :acid(acid, _) => acid.formula()
  }
}

// Returns every formula that's right, and not just the one that's written.
pub fn Substance.formulas(self) -> List<Text> {
  claim every text in result { @is_written_as(text.bytes) }
  claim every text: Text {
    if @is_written_as(text.bytes) { result.has(text) }
  }

  match self {
    :ionic(salt) | :hydrogen_cyanide(salt) => salt.formulas()
    :molecular(molecule) => [molecule.formula()]
    :acid(acid, _) => acid.formulas()
  }
}

fn Substance.state(self) -> Str {
  if self is :acid(_, true) { "(aq)" } else { "" }
}

pub fn Compound.formula(self) -> Text {
  claim if @substance is :ionic(salt) {
    result.bytes
      == salt.text(salt.cation.spelling, salt.anion.spelling) + @water.formula_ending().bytes
  }

  claim result.bytes
    == @substance.formula().bytes
      + @water.ending_text()
      + (if @substance is :acid(_, true) { "(aq)" } else { "" }).bytes

  @substance.formula() + @water.formula_ending() + @substance.state()
}

pub fn Compound.name(self, ion_table: Table) -> Text {
  claim if @substance is :ionic(salt) {
    result.bytes == salt_names.name_text(ion_table, salt) + @water.name_ending().bytes
  }

  // No other name has a numeral, and nor does the word for the water.
  claim result.has('(')
    == (@substance is :ionic(salt) and ion_table.numeral(salt.cation) is not none)

  dry = match @substance {
    :ionic(salt) => salt_names.write(ion_table, salt)
    :molecular(molecule) => molecule.name()
    :acid(acid, _) => acid.name.words
    :hydrogen_cyanide(_) => hydrogen_cyanide_name
  }

  dry + @water.name_ending()
}
