// Explains a question that's meant as an acid's formula, but isn't one.
import ./acids { hydrogen }
import ./deduction
import ./ions { Table }
import ./mistakes { Mistake }
import ./notation { Part }
import ./splitting

// Whether the formula is hydrogen and an acid's ion, in any order, numbers and brackets.
pub fn has_ions_of_acid(ion_table: Table, parts: [Part]) -> Bool {
  anions = acids.all(ion_table).map(acid => acid.anion)
  splitting.is_pair([hydrogen], anions, parts) or splitting.is_pair(anions, [hydrogen], parts)
}

// Whether the formula has hydrogen for its positive ion, and then none of the table's negative
// ones.
fn has_unlisted_ion(with_hydrogen: Table, parts: [Part]) -> Bool {
  usual = splitting.in_usual_order(with_hydrogen.cations, with_hydrogen.anions, parts)
  parts.size > 1
    and not splitting.leading([hydrogen], usual).is_empty()
    and splitting.leading(with_hydrogen.cations, usual).all(side => side.ion == hydrogen)
    and splitting.readings(with_hydrogen, parts).is_empty()
    and not splitting.is_backwards(with_hydrogen, parts)
}

// The formula is refused as a salt of hydrogen would be. Returns none if it isn't meant as an
// acid's.
pub fn why_refused(ion_table: Table, parts: [Part]) -> Mistake? {
  if not notation.tally(parts).has(:hydrogen) { return none }
  with_hydrogen = ion_table.with_ion(hydrogen)
  if has_unlisted_ion(with_hydrogen, parts) { return deduction.unlisted_after(hydrogen) }
  if not has_ions_of_acid(ion_table, parts) { return none }

  // An acid has just one negative ion, so brackets around that would never get it named.
  found = deduction.identify(with_hydrogen, parts) catch _ { return none }
  salt = found else return deduction.why_refused(with_hydrogen, parts, _ => false)
  acid = try acids.all(ion_table).first_where(acid => acid.salt() == salt)
  acid.hydrogen_in_front()
}
