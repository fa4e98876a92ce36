// HCN has three elements, so it's no molecule here, and few tables list hydrogen as a positive ion.
// So it gets its name from this module, and is explained as a salt of ions that needn't be listed.
import ./acid_names
import ./acids
import ./ions { Ion, Table }
import ./molecules
import ./notation { Part }
import ./salts { Salt }
import ./wording { NameParts }

pub const name = "hydrogen cyanide"

fn salt() -> Salt {
  Salt(acids.hydrogen, Ion { spelling: acid_names.cyanide_spelling, charge: -1, name: "cyanide" })
}

// HCN has that name whenever it's an acid's formula.
fn is_known(ion_table: Table) -> Bool { not acids.with_formula(ion_table, "HCN").is_empty() }

// Returns none for any other formula.
pub fn from_parts(ion_table: Table, parts: [Part]) -> Salt? {
  found = salt()
  if parts == found.parts() and is_known(ion_table) { found } else { none }
}

// Returns none for any other name, or if the table has a salt of its own with this one.
pub fn from_name(ion_table: Table, given: NameParts) -> Salt? {
  if given.words() != name or ion_table.has_ions_named(given.first, given.rest) { return none }
  if not is_known(ion_table) { return none }
  if given.numeral is not none { fail molecules.numeral_mistake() }
  salt()
}

// A salt's answer is marked by looking its ions up in the table, which may lack these two or call
// them something else. So an answer is marked with this copy, which lists both.
pub fn marking_table(ion_table: Table) -> Table {
  own = salt()
  ion_table.with_ion(own.cation).with_ion(own.anion)
}
