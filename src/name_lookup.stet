// Finds the compound that a name stands for, or says why there's none.
import ./acid_names
import ./acids
import ./compounds { Compound, Substance }
import ./formula_lookup
import ./hydrogen_cyanide
import ./ions { Table }
import ./molecules
import ./salt_names
import ./wording { NameParts }

pub fn find(ion_table: Table, text: Str) -> Compound {
  // The compound has the name that was typed, and the water that was typed.
  claim if succeeds {
    wording.parse(ion_table, text) returns name and result.water == name.water
  }

  claim if succeeds and result.substance is :ionic(salt) {
    salt.is_in(ion_table)
      and wording.parse(ion_table, text) returns name
      and salt_names.is_name_of(ion_table, salt, name)
  }

  claim if succeeds and result.substance is :acid(acid, _) {
    ion_table.anions.has(acid.anion)
      and wording.parse(ion_table, text) returns name
      and acid.is_named(name.words())
      and name.numeral is none
  }

  // The formula that's written for an acid is named as that acid.
  claim if succeeds and result.substance is :acid(_, _) {
    formula_lookup.find(ion_table, result.formula()) returns named and named == result
  }

  compound = read_name(ion_table, text)
  if compound.substance is :acid(_, _) { check_formula_comes_back(ion_table, compound) }
  compound
}

// Fails if another acid has this one's written formula or its written name.
fn check_formula_comes_back(ion_table: Table, acid: Compound) {
  // Looking the formula up is what refuses it.
  named = formula_lookup.find(ion_table, acid.formula())

  // Only a bug can do this, since an acid is written with (aq) if its formula has another name.
  if named != acid { panic("an acid's formula was taken for another compound's") }
}

// Doesn't check that an acid's formula comes back, since looking that up reads the name again.
pub fn read_name(ion_table: Table, text: Str) -> Compound {
  typed = wording.split(ion_table, text)
  name = typed.parts(ion_table) catch fault {
    // If the name can be read as an acid's, the fault was its numeral, which is to be left out.
    is_acid = is_meant_as_acid(ion_table, typed.acid_parts(ion_table)) catch _ { false }
    fail if is_acid { acids.numeral_mistake() } else { fault }
  }

  substance: Substance = if is_meant_as_acid(ion_table, name) {
    acid_named(ion_table, name)
  } else if hydrogen_cyanide.from_name(ion_table, name) is some(salt) {
    :hydrogen_cyanide(salt)
  } else {
    substance_named(ion_table, name)
  }

  Compound { substance, water: name.water }
}

// A salt keeps its name, even if its negative ion's ends in acid.
fn is_meant_as_acid(ion_table: Table, name: NameParts) -> Bool {
  acid_names.ends_in_acid(name.words()) and not ion_table.has_ions_named(name.first, name.rest)
}

fn acid_named(ion_table: Table, name: NameParts) -> Substance {
  acid = acids.from_name(ion_table, name.words())
  if name.numeral is not none { fail acids.numeral_mistake() }
  formula_lookup.acid_substance(ion_table, acid)
}

// Returns each acid that translates both ways, in the table's order.
pub fn settled_acids(ion_table: Table) -> List<Compound> {
  claim every listed in result {
    listed.substance is :acid(_, _)
      and formula_lookup.find(ion_table, listed.formula()) returns named
      and named == listed
  }

  acids.all(ion_table).filter_map(acid => {
    // The name is refused for a tie, or may be a salt's.
    named = find(ion_table, acid.name.words) catch _ { return none }
    if named.substance is :acid(_, _) { named } else { none }
  })
}

// Reads the name of a molecule or a salt.
pub fn substance_named(ion_table: Table, name: NameParts) -> Substance {
  match molecules.from_name(ion_table, name) {
    some(molecule) => :molecular(molecule)
    none => :ionic(salt_names.parse(ion_table, name))
  }
}
