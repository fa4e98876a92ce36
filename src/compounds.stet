// Translates in both directions, by way of the compound that a formula or a name stands for.
import ./deduction
import ./hydrates { Water }
import ./ions { Ion, Table }
import ./mistakes { Mistake }
import ./molecules { Molecule }
import ./notation { Part }
import ./salt_names
import ./salts { Salt }
import ./wording { Wording }

pub type Substance = ionic(Salt) | molecular(Molecule)
pub data Compound { substance: Substance, water: Water }

// Whether the text is the substance's formula, in any spelling and order that the table accepts.
pub spec fn Substance.is_written_as(self, text: [u8]) -> Bool {
  claim if result { notation.is_formula_text(text) }

  match self {
    :ionic(salt) => salt.is_written_as(text)
    :molecular(molecule) => text == molecule.text()
  }
}

pub fn from_formula(ion_table: Table, text: Str) -> Compound {
  // The compound has the formula that was typed, letter for letter, and the water that was typed.
  claim if succeeds {
    hydrates.split_formula(text) returns (dry, water)
      and result.substance.is_written_as(notation.tidied(dry).bytes)
      and result.water == water
  }

  claim if succeeds and result.substance is :ionic(salt) { salt.is_in(ion_table) }

  // Its name leads back to its formula.
  claim if succeeds {
    from_name(ion_table, result.name(ion_table)).formula() == result.formula()
  }

  (dry, water) = hydrates.split_formula(text)
  parts = notation.parse(dry)
  if lone_ions(ion_table, text).first() is some(ion) and not is_compound(ion_table, parts) {
    fail Mistake(:ion, "that's the {ion.name} ion, and not a compound")
  }

  from_parts(ion_table, parts, water) else fail deduction.why_refused(ion_table, parts, mended => {
    (from_parts(ion_table, mended, water) is not none) catch _ { false }
  })
}

// Returns none if the formula is neither a molecule's nor a salt's.
fn from_parts(ion_table: Table, parts: [Part], water: Water) -> Compound? {
  substance: Substance = match molecules.from_parts(ion_table, parts) {
    some(molecule) => :molecular(molecule)
    none => :ionic(try deduction.identify(ion_table, parts))
  }

  compound = Compound { substance, water }
  check_name_comes_back(ion_table, compound)
  compound
}

// Returns each ion of two or more elements that's the whole of the formula, in the table's order.
pub fn lone_ions(ion_table: Table, text: Str) -> List<Ion> {
  (dry, water) = hydrates.split_formula(text)
  parts = notation.parse(dry)
  if water != :dry or notation.tally(parts).size < 2 { return [] }
  terms = notation.bare_terms(parts) else return []
  ion_table.ions_spelled(terms)
}

// A formula counts even if the table doesn't settle which compound it is.
fn is_compound(ion_table: Table, parts: [Part]) -> Bool {
  molecule = molecules.from_parts(ion_table, parts) catch _ { return false }
  molecule is not none or ((deduction.identify(ion_table, parts) is not none) catch _ { true })
}

// A table can give an ionic compound a molecule's name. With ions named hydrogen and disulfide,
// hydrogen disulfide is H2S2, and so it can't be given as the name of HS2.
fn check_name_comes_back(ion_table: Table, compound: Compound) {
  name = compound.name(ion_table)
  comes_back = (from_name(ion_table, name).formula() == compound.formula()) catch _ { false }
  if not comes_back {
    fail mistakes.unsettled("with this table, another compound is also named", [name])
  }
}

pub fn from_name(ion_table: Table, text: Str) -> Compound {
  // The compound has the name that was typed, and the water that was typed.
  claim if succeeds {
    wording.parse(text) returns name and result.water == name.water
  }

  claim if succeeds and result.substance is :ionic(salt) {
    salt.is_in(ion_table)
      and wording.parse(text) returns name
      and salt_names.is_name_of(ion_table, salt, name)
  }

  name = wording.parse(text)
  Compound { substance: substance_named(ion_table, name), water: name.water }
}

pub fn substance_named(ion_table: Table, name: Wording) -> Substance {
  match molecules.from_name(ion_table, name) {
    some(molecule) => :molecular(molecule)
    none => :ionic(salt_names.parse(ion_table, name))
  }
}

pub fn Substance.formula(self) -> Text {
  claim @is_written_as(result.bytes)

  match self {
    :ionic(salt) => salt.formula()
    :molecular(molecule) => molecule.formula()
  }
}

// Returns every formula that's right, and not just the one that's written.
pub fn Substance.formulas(self) -> List<Text> {
  claim every text in result { @is_written_as(text.bytes) }
  claim every text: Text {
    if @is_written_as(text.bytes) { result.has(text) }
  }

  match self {
    :ionic(salt) => salt.formulas()
    :molecular(molecule) => [molecule.formula()]
  }
}

pub fn Compound.formula(self) -> Text {
  claim if @substance is :ionic(salt) {
    result.bytes
      == salt.text(salt.cation.spelling, salt.anion.spelling) + @water.formula_ending().bytes
  }

  claim result.bytes == @substance.formula().bytes + @water.ending_text()

  @substance.formula() + @water.formula_ending()
}

pub fn Compound.name(self, ion_table: Table) -> Text {
  claim if @substance is :ionic(salt) {
    result.bytes == salt_names.name_text(ion_table, salt) + @water.name_ending().bytes
  }

  // A molecule's name has no numeral, and nor does the word for the water.
  claim result.has('(')
    == (@substance is :ionic(salt) and ion_table.numeral(salt.cation) is not none)

  dry = match @substance {
    :ionic(salt) => salt_names.write(ion_table, salt)
    :molecular(molecule) => molecule.name()
  }

  dry + @water.name_ending()
}
