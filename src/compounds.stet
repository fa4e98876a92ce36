// Translates in both directions, by way of the compound that a formula or a name stands for.
import ./deduction
import ./hydrates { Water }
import ./ions { Table }
import ./notation
import ./salt_names
import ./salts { Salt }
import ./wording

pub data Compound { salt: Salt, water: Water }

pub fn from_formula(ion_table: Table, text: Str) -> Compound {
  (dry, water) = hydrates.split_formula(text)
  Compound { salt: deduction.identify(ion_table, notation.parse(dry)), water }
}

pub fn from_name(ion_table: Table, text: Str) -> Compound {
  name = wording.parse(text)
  Compound { salt: salt_names.parse(ion_table, name), water: name.water }
}

pub fn Compound.formula(self) -> Text { @salt.formula() + @water.formula_ending() }

pub fn Compound.name(self, ion_table: Table) -> Text {
  salt_names.write(ion_table, @salt) + @water.name_ending()
}
