// The steps of a translation, in the order that a student would take them.
import ./acids { Acid }
import ./compounds { Compound }
import ./hydrates { Water }
import ./ions { Ion, Table }
import ./mistakes
import ./molecules { Molecule, Place }
import ./notation
import ./salt_names
import ./salts { Salt }

pub fn toward_name(ion_table: Table, compound: Compound) -> List<Text> {
  // No step has a numeral, or a formula with brackets.
  claim every step in result { mistakes.is_prose(step.bytes) }

  steps = match compound.substance {
    :ionic(salt) => naming_steps(ion_table, salt)
    :molecular(molecule) => molecule_steps(molecule)
    :acid(acid, _) => acid_steps(acid)
    :hydrogen_cyanide(salt) => hydrogen_cyanide_steps(salt)
  }

  steps + water_steps(compound.water)
}

pub fn toward_formula(ion_table: Table, compound: Compound) -> List<Text> {
  // The only numeral is in the positive ion's own name, which begins the first step.
  claim every at, step in result {
    if at == 0 and compound.substance is :ionic(salt) {
      step.bytes == salt_names.cation_text(ion_table, salt.cation) + description_text(salt.cation)
    } else {
      mistakes.is_prose(step.bytes)
    }
  }

  steps = match compound.substance {
    :ionic(salt) => balancing_steps(ion_table, salt)
    :molecular(molecule) => molecule_steps(molecule)
    :acid(acid, _) => acid_steps(acid)
    :hydrogen_cyanide(salt) => hydrogen_cyanide_steps(salt)
  }

  steps + water_steps(compound.water)
}

fn naming_steps(ion_table: Table, salt: Salt) -> List<Text> {
  claim every step in result { not step.has('(') }

  name = salt.cation.name
  anion = introduce(salt.anion.name, salt.anion)
  if ion_table.numeral(salt.cation) is none {
    return [introduce(name, salt.cation), anion, balance(salt), numeral_step(ion_table, salt)]
  }

  [anion, salt.deduction(), numeral_step(ion_table, salt)]
}

fn numeral_step(ion_table: Table, salt: Salt) -> Text {
  claim not result.has('(')

  name = salt.cation.name
  if ion_table.numeral(salt.cation) is none {
    return "{name} has only one charge, so it takes no numeral"
  }

  charges = ions.write_charges(ion_table.cations_named(name))
  "{name} can be {charges}, so a numeral says which"
}

fn balancing_steps(ion_table: Table, salt: Salt) -> List<Text> {
  claim result.first() is some(step)
    and step.bytes == salt_names.cation_text(ion_table, salt.cation) + description_text(salt.cation)
  claim every at in 1..result.size { not result[at].has('(') }

  cation = introduce(salt_names.cation_name(ion_table, salt.cation), salt.cation)
  [cation, introduce(salt.anion.name, salt.anion), balance(salt)]
    + bracket_steps(salt.cation, salt.cation_count)
    + bracket_steps(salt.anion, salt.anion_count)
}

spec fn description_text(ion: Ion) -> [u8] {
  claim not result.has('(')

  " is " + notation.terms_text(ion.spelling) + ", with a charge of " + ions.charge_text(ion.charge)
}

fn introduce(name: Str, ion: Ion) -> Text {
  claim result.bytes == name.bytes + description_text(ion)

  "{name} is {ion.formula()}, with a charge of {ions.write_charge(ion.charge)}"
}

fn balance(salt: Salt) -> Text {
  // The two totals that are shown are equal and opposite.
  spec total = salt.cation_count * salt.cation.charge
  claim result.bytes
    == "the charges cancel: "
      + salt.cation.total_text(salt.cation_count, total)
      + ", and "
      + salt.anion.total_text(salt.anion_count, -total)
  claim not result.has('(')

  positive = salt.cation.write_total(salt.cation_count)
  "the charges cancel: {positive}, and {salt.anion.write_total(salt.anion_count)}"
}

fn bracket_steps(ion: Ion, count: Int) -> List<Text> {
  claim every step in result { not step.has('(') }

  if count == 1 or ion.is_single_atom() { return [] }
  reason = " goes in brackets, since it's a group and there's more than one"
  prove not reason.has('(')
  [ion.formula() + reason]
}

fn molecule_steps(molecule: Molecule) -> List<Text> {
  claim every step in result { not step.has('(') }

  var steps: List<Text> = ["neither element is a metal, so prefixes count the atoms"]
  for (place, atoms) in [(Place.first, molecule.first), (Place.second, molecule.second)] {
    steps.push("{molecules.word(place, atoms)} is {atoms.count} {atoms.element.symbol}")
  }

  if molecule.name() != molecule.prefix_name() { steps.push("its usual name is {molecule.name()}") }
  steps
}

// These are a salt's steps, less the one on its numeral, since its ions needn't be the table's.
fn hydrogen_cyanide_steps(salt: Salt) -> List<Text> {
  claim every step in result { not step.has('(') }

  [introduce(salt.cation.name, salt.cation), introduce(salt.anion.name, salt.anion), balance(salt)]
}

fn acid_steps(acid: Acid) -> List<Text> {
  claim every step in result { not step.has('(') }

  name = acid.anion.name
  source = if acid.name.rule is none { "the table says that " } else { "" }
  [introduce(name, acid.anion), balance(acid.salt()), "{source}{name} {acid.derivation()}"]
}

fn water_steps(water: Water) -> List<Text> {
  if water is :dry { [] } else { ["the attached water is {water.description()}"] }
}
