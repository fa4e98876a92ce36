// Works out which ionic compound a formula stands for, from the need for balance.
import ./ions { Table }
import ./mistakes { Mistake }
import ./notation { Part }
import ./salt_names
import ./salts { Salt }
import ./splitting { Reading }

// The salt is made of the table's ions, and has the formula that was typed.
spec fn is_meant_by(salt: Salt, ion_table: Table, parts: [Part]) -> Bool {
  salt.is_in(ion_table) and salt.is_written_as(notation.parts_text(parts))
}

pub fn identify(ion_table: Table, parts: [Part]) -> Salt {
  claim if succeeds { is_meant_by(result, ion_table, parts) }

  readings = splitting.readings(ion_table, parts)
  var found = List<Salt>()
  for reading in readings {
    invariant every salt in found { is_meant_by(salt, ion_table, parts) }

    if salt_of(reading) is some(salt) { found.push_unique(salt) }
  }

  if found is [only] { return only }
  if found.is_empty() {
    closest = readings.min_by(distance) else fail why_no_reading(ion_table, parts)
    fail why_no_salt(ion_table, closest)
  }

  // PbO2 also balances as lead(II) peroxide, but chemists read it as an oxide.
  if found.filter(salt => salt.anion.is_single_atom()) is [simplest] { return simplest }
  names = found.map(salt => salt_names.write(ion_table, salt))
  fail mistakes.unsettled("the table doesn't settle whether this is", names)
}

// Returns the salt only if the reading is how it should be written.
fn salt_of(reading: Reading) -> Salt? {
  salt = Salt(reading.positive.ion, reading.negative.ion)
  has_counts =
    reading.positive.count == salt.cation_count and reading.negative.count == salt.anion_count
  if has_counts and reading.has_right_brackets() { salt } else { none }
}

// Orders the readings of a faulty formula, with the one that was most likely meant first.
fn distance(reading: Reading) -> (Bool, Bool, Bool) {
  (
    not reading.is_balanced(),
    not reading.has_right_brackets(),
    not reading.negative.ion.is_single_atom(),
  )
}

fn why_no_salt(ion_table: Table, reading: Reading) -> Mistake {
  Reading { positive, negative } = reading
  if (positive.bracket_mistake() else negative.bracket_mistake()) is some(mistake) {
    return mistake
  }

  if reading.is_balanced() and reading.subscript_mistake() is some(mistake) { return mistake }

  cation = positive.ion
  needed = -negative.total_charge()
  count = positive.count * cation.metal_atoms()
  total = "the {negative.ion.name} comes to {ions.write_charge(-needed)}"
  if needed % count != 0 {
    return Mistake(
      :charge,
      "{total}, which can't be shared evenly among {count} {cation.name} ions",
    )
  }

  charge = needed / count
  deduced = "{total}, so {cation.name} would be {ions.write_charge(charge)}"
  listed = ion_table.cations_named(cation.name)
  if listed.first_where(other => other.charge_per_atom() == charge) is some(other) {
    return Mistake(:charge, "{deduced}, and that ion is written {other.formula()}")
  }

  Mistake(:charge, "{deduced}, but it can only be {ions.write_charges(listed)}")
}

fn why_no_reading(ion_table: Table, parts: [Part]) -> Mistake {
  if splitting.is_backwards(ion_table, parts) { return splitting.backwards_mistake() }

  if parts is [:bare(term)] {
    return Mistake(:ion, "that's the element {term.element.name}, and not a compound")
  }

  if splitting.leading(ion_table.cations, parts).first() is some(side) {
    return Mistake(:ion, "what follows {side.ion.name} isn't a negative ion in the table")
  }

  Mistake(:ion, "the formula doesn't begin with a positive ion from the table")
}
