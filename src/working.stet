// The steps of a translation, in the order that a student would take them.
import ./compounds { Compound }
import ./hydrates { Water }
import ./ions { Ion, Table }
import ./molecules { Molecule, Place }
import ./salt_names
import ./salts { Salt }

pub fn toward_name(ion_table: Table, compound: Compound) -> List<Text> {
  steps = match compound.substance {
    :ionic(salt) => naming_steps(ion_table, salt)
    :molecular(molecule) => molecule_steps(molecule)
  }

  steps + water_steps(compound.water)
}

pub fn toward_formula(ion_table: Table, compound: Compound) -> List<Text> {
  steps = match compound.substance {
    :ionic(salt) => balancing_steps(ion_table, salt)
    :molecular(molecule) => molecule_steps(molecule)
  }

  steps + water_steps(compound.water)
}

fn naming_steps(ion_table: Table, salt: Salt) -> List<Text> {
  name = salt.cation.name
  anion = introduce(salt.anion.name, salt.anion)
  if ion_table.numeral(salt.cation) is none {
    return [
      introduce(name, salt.cation),
      anion,
      balance(salt),
      "{name} has only one charge, so it takes no numeral",
    ]
  }

  charges = ions.write_charges(ion_table.cations_named(name))
  [anion, salt.deduction(), "{name} can be {charges}, so a numeral says which"]
}

fn balancing_steps(ion_table: Table, salt: Salt) -> List<Text> {
  cation = introduce(salt_names.cation_name(ion_table, salt.cation), salt.cation)
  [cation, introduce(salt.anion.name, salt.anion), balance(salt)]
    + bracket_steps(salt.cation, salt.cation_count)
    + bracket_steps(salt.anion, salt.anion_count)
}

fn introduce(name: Str, ion: Ion) -> Text {
  "{name} is {ion.formula()}, with a charge of {ions.write_charge(ion.charge)}"
}

fn balance(salt: Salt) -> Text {
  positive = salt.cation.write_total(salt.cation_count)
  "the charges cancel: {positive}, and {salt.anion.write_total(salt.anion_count)}"
}

fn bracket_steps(ion: Ion, count: Int) -> List<Text> {
  if count == 1 or ion.is_single_atom() { return [] }
  ["{ion.formula()} goes in brackets, since it's a group and there's more than one"]
}

fn molecule_steps(molecule: Molecule) -> List<Text> {
  var steps: List<Text> = ["neither element is a metal, so prefixes count the atoms"]
  for (place, atoms) in [(Place.first, molecule.first), (Place.second, molecule.second)] {
    steps.push("{molecules.word(place, atoms)} is {atoms.count} {atoms.element.symbol}")
  }

  if molecule.name() != molecule.prefix_name() { steps.push("its usual name is {molecule.name()}") }
  steps
}

fn water_steps(water: Water) -> List<Text> {
  if water is :dry { [] } else { ["the attached water is {water.description()}"] }
}
