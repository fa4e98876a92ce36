// What a formula or a name stands for, and how its formula and its name are written.
import ./acids { Acid }
import ./hydrates { Water }
import ./hydrogen_cyanide
import ./ions { Table }
import ./molecules { Molecule }
import ./notation
import ./salt_names
import ./salts { Salt }

pub type Substance =
  | ionic(Salt)
  | molecular(Molecule)
  | acid(Acid, needs_state: Bool)  // written with (aq) if its formula is another compound's too
  | hydrogen_cyanide(Salt)         // explained as a salt, though it's none of the table's

pub data Compound { substance: Substance, water: Water }

// Whether the text is the substance's formula, in any spelling and order that the table accepts.
pub spec fn Substance.is_written_as(self, text: [u8]) -> Bool {
  claim if result { notation.is_formula_text(text) }

  match self {
    :ionic(salt) | :hydrogen_cyanide(salt) => salt.is_written_as(text)
    :molecular(molecule) => text == molecule.text()
    :acid(acid, _) => acid.is_written_as(text)
  }
}

pub fn Substance.formula(self) -> Text {
  claim @is_written_as(result.bytes)

  match self {
    :ionic(salt) | :hydrogen_cyanide(salt) => salt.formula()
    :molecular(molecule) => molecule.formula()
    :acid(acid, _) => acid.formula()
  }
}

// Returns every formula that's right, and not just the one that's written.
pub fn Substance.formulas(self) -> List<Text> {
  claim every text in result { @is_written_as(text.bytes) }
  claim every text: Text {
    if @is_written_as(text.bytes) { result.has(text) }
  }

  match self {
    :ionic(salt) | :hydrogen_cyanide(salt) => salt.formulas()
    :molecular(molecule) => [molecule.formula()]
    :acid(acid, _) => acid.formulas()
  }
}

fn Substance.state(self) -> Str {
  if self is :acid(_, true) { "(aq)" } else { "" }
}

pub fn Compound.formula(self) -> Text {
  claim if @substance is :ionic(salt) {
    result.bytes
      == salt.text(salt.cation.spelling, salt.anion.spelling) + @water.formula_ending().bytes
  }

  claim result.bytes
    == @substance.formula().bytes
      + @water.ending_text()
      + (if @substance is :acid(_, true) { "(aq)" } else { "" }).bytes

  @substance.formula() + @water.formula_ending() + @substance.state()
}

pub fn Compound.name(self, ion_table: Table) -> Text {
  claim if @substance is :ionic(salt) {
    result.bytes == salt_names.name_text(ion_table, salt) + @water.name_ending().bytes
  }

  // No other name has a numeral, and nor does the word for the water.
  claim result.has('(')
    == (@substance is :ionic(salt) and ion_table.numeral(salt.cation) is not none)

  dry = match @substance {
    :ionic(salt) => salt_names.write(ion_table, salt)
    :molecular(molecule) => molecule.name()
    :acid(acid, _) => acid.name.words
    :hydrogen_cyanide(_) => hydrogen_cyanide.name
  }

  dry + @water.name_ending()
}
