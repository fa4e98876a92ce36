// Works out which ionic compound a formula stands for, from the need for balance.
part proofs/deduction

import ./ions { Ion, Spelling, Table }
import ./mistakes { Mistake }
import ./notation { Part }
import ./salt_names
import ./salts { Salt }
import ./splitting { Reading, Side }

// The salt is made of the table's ions, and has the formula that was typed.
spec fn is_meant_by(salt: Salt, ion_table: Table, parts: [Part]) -> Bool {
  salt.is_in(ion_table) and salt.is_written_as(notation.parts_text(parts))
}

// Returns none if no salt has the formula, and fails if the table leaves it open.
pub fn identify(ion_table: Table, parts: [Part]) -> Salt? {
  claim if succeeds and result is some(salt) { is_meant_by(salt, ion_table, parts) }

  // No other salt has that formula, unless this is the only one whose negative ion is one atom.
  claim every other: Salt {
    if succeeds and is_meant_by(other, ion_table, parts) and other != result {
      result is some(salt) and salt.anion.is_single_atom() and not other.anion.is_single_atom()
    }
  }

  // A salt's formula is only refused if another salt has it too.
  claim every salt: Salt {
    if fails and is_meant_by(salt, ion_table, parts) {
      any other: Salt { other != salt and is_meant_by(other, ion_table, parts) }
    }
  }

  found = salts_of(splitting.readings(ion_table, parts))
  prove every salt in found { is_meant_by(salt, ion_table, parts) }
  prove every salt: Salt {
    if is_meant_by(salt, ion_table, parts) { found.has(salt) }
  } by {
    has_a_reading(salt, ion_table, parts)
  }

  if found is [only] { return only }
  if found.is_empty() { return none }

  // There are two or more, and they differ.
  prove found[0] != found[1]
    and is_meant_by(found[0], ion_table, parts)
    and is_meant_by(found[1], ion_table, parts)

  // PbO2 also balances as lead(II) peroxide, but chemists read it as an oxide.
  if found.filter(salt => salt.anion.is_single_atom()) is [simplest] { return simplest }
  fail mistakes.tie(found.map(salt => salt_names.write(ion_table, salt)))
}

// Whether the reading has the salt's own ions and counts, rightly bracketed.
spec fn stands_for(reading: Reading, salt: Salt) -> Bool {
  Reading { positive, negative, .. } = reading
  positive.ion == salt.cation
    and negative.ion == salt.anion
    and positive.count == salt.cation_count
    and negative.count == salt.anion_count
    and positive.has_right_brackets
    and negative.has_right_brackets
}

fn salts_of(readings: [Reading]) -> List<Salt> {
  claim every salt: Salt {
    result.has(salt) == any reading in readings { stands_for(reading, salt) }
  }

  claim every i, a in result {
    every j, b in result {
      if i != j { a != b }
    }
  }

  var found = List<Salt>()
  for reading in readings {
    if salt_of(reading) is some(salt) { found.push_unique(salt) }
  }

  found
}

// Returns the salt only if the reading is how it should be written.
fn salt_of(reading: Reading) -> Salt? {
  claim every meant: Salt { (result == meant) == stands_for(reading, meant) }

  salt = Salt(reading.positive.ion, reading.negative.ion)
  proof salts.ions_settle_salt(salt)
  has_counts =
    reading.positive.count == salt.cation_count and reading.negative.count == salt.anion_count
  if has_counts and reading.has_right_brackets() { salt } else { none }
}

// Explains a formula that no salt has. `is_named` says whether another formula would get a name.
pub fn why_refused(ion_table: Table, parts: [Part], is_named: fn([Part]) -> Bool) -> Mistake {
  // K2S2O8 isn't two sulfates that lack their brackets, since K2(SO4)2 would be refused too.
  // The subscripts have to be right too, so that the advice is about the ion that would be named.
  likely = splitting.readings(ion_table, parts).filter(reading => {
    not reading.negative.lacks_brackets()
      or (reading.subscript_mistake() is none and is_named(reading.with_right_brackets()))
  })

  closest = likely.min_by(distance) else return why_no_reading(ion_table, parts)
  why_no_salt(ion_table, closest)
}

// Orders the readings of a faulty formula, with the one that was most likely meant first.
fn distance(reading: Reading) -> (Bool, Bool, Bool) {
  (
    not reading.is_balanced(),
    not reading.has_right_brackets(),
    not reading.negative.ion.is_single_atom(),
  )
}

fn why_no_salt(ion_table: Table, reading: Reading) -> Mistake {
  Reading { positive, negative, .. } = reading
  if (positive.bracket_mistake() else negative.bracket_mistake()) is some(mistake) {
    return mistake
  }

  if reading.is_balanced() and reading.subscript_mistake() is some(mistake) { return mistake }

  cation = positive.ion
  needed = -negative.total_charge()
  count = positive.count * cation.metal_atoms()
  total = "the {negative.ion.name} comes to {ions.write_charge(-needed)}"
  if needed % count != 0 {
    return Mistake(
      :charge,
      "{total}, which can't be shared evenly among {count} {cation.name} ions",
    )
  }

  charge = needed / count
  deduced = "{total}, so {cation.name} would be {ions.write_charge(charge)}"
  listed = ion_table.cations_named(cation.name)
  if listed.first_where(other => other.charge_per_atom() == charge) is some(other) {
    return Mistake(:charge, "{deduced}, and that ion is written {other.formula()}")
  }

  Mistake(:charge, "{deduced}, but it can only be {ions.write_charges(listed)}")
}

fn why_no_reading(ion_table: Table, parts: [Part]) -> Mistake {
  if splitting.is_backwards(ion_table, parts) { return splitting.backwards_mistake() }

  if parts is [:bare(term)] {
    return Mistake(:ion, "that's the element {term.element.name}, and not a compound")
  }

  usual = splitting.in_usual_order(ion_table.cations, ion_table.anions, parts)
  if splitting.leading(ion_table.cations, usual).first() is some(side) {
    return unlisted_after(side.ion)
  }

  Mistake(:ion, "the formula doesn't begin with a positive ion from the table")
}

pub fn unlisted_after(cation: Ion) -> Mistake {
  Mistake(:ion, "what follows {cation.name} isn't a negative ion in the table")
}
