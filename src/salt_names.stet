// Goes between an ionic compound and its name.
import ./ions { Anion, Cation, Numeral, Table }
import ./mistakes { Mistake }
import ./roman
import ./salts { Salt }
import ./wording { NameParts }

// The ion's name, and the charge on each atom if the table calls for a numeral.
pub spec fn cation_text(ion_table: Table, cation: Cation) -> [u8] {
  if ion_table.numeral(cation) is none { return cation.name.bytes }
  cation.name.bytes + ['('] + roman.numeral_text(cation.charge / cation.spelling[0].count) + [')']
}

pub spec fn name_text(ion_table: Table, salt: Salt) -> [u8] {
  cation_text(ion_table, salt.cation) + [' '] + salt.anion.name.bytes
}

pub fn cation_name(ion_table: Table, cation: Cation) -> Text {
  claim result.bytes == cation_text(ion_table, cation)

  numeral = ion_table.numeral(cation) else return cation.name
  "{cation.name}({roman.write(numeral)})"
}

pub fn write(ion_table: Table, salt: Salt) -> Text {
  claim result.bytes == name_text(ion_table, salt)

  // Nothing but a numeral is ever in brackets.
  claim result.has('(') == (ion_table.numeral(salt.cation) is not none)

  "{cation_name(ion_table, salt.cation)} {salt.anion.name}"
}

// Whether the name is a right one for the salt, apart from its water.
pub spec fn is_name_of(ion_table: Table, salt: Salt, name: NameParts) -> Bool {
  ion_table.is_name_of(salt.cation, name.first.bytes, name.numeral)
    and salt.anion.answers_to(name.rest.bytes)
}

pub fn parse(ion_table: Table, name: NameParts) -> Salt {
  // A name is understood exactly when it's right for a salt of the table, and it means only that
  // one.
  claim if succeeds {
    result.is_in(ion_table) and is_name_of(ion_table, result, name)
  }

  claim every salt: Salt {
    if salt.is_in(ion_table) and is_name_of(ion_table, salt, name) { succeeds and result == salt }
  }

  found = Salt(find_cation(ion_table, name.first, name.numeral), find_anion(ion_table, name.rest))
  proof salts.ions_settle_salt(found)
  found
}

// A word that several ions share, such as iron, needs a numeral. Any other, such as sodium or
// ferric, takes none.
pub fn find_cation(ion_table: Table, word: Str, numeral: Numeral?) -> Cation {
  proved require mistakes.is_words(word.bytes)

  // The ion is the table's, and has the name and the charge that were asked for.
  claim if succeeds { ion_table.cations.has(result) and result.is_named(word) }
  claim if succeeds and numeral is some(asked) { result.charge_per_atom() == asked }

  // A charge is never guessed.
  claim if succeeds and numeral is none {
    every other in ion_table.cations {
      if other.is_named(word) { other == result }
    }
  }

  // A right name always finds its ion, and no other name does.
  claim every cation in ion_table.cations {
    ion_table.is_name_of(cation, word.bytes, numeral) == (succeeds and result == cation)
  }

  named = ion_table.cations_named(word)
  prove every cation in named { ion_table.is_shared(word.bytes, cation) == (named.size > 1) }

  if named.is_empty() { fail mistakes.unlisted_cation(word) }

  if named is [only] {
    if numeral is none { return only }
    fail Mistake(:charge, "{word} has only one charge in the table, so it takes no numeral")
  }

  charges = ions.write_charges(named)
  charge =
    numeral else fail Mistake(:charge, "{word} can be {charges}, so it needs a roman numeral")
  named.first_where(cation => cation.charge_per_atom() == charge)
    else fail Mistake(:charge, "{word} can be {charges}, but not {ions.write_charge(charge)}")
}

pub fn find_anion(ion_table: Table, words: Str) -> Anion {
  proved require mistakes.is_words(words.bytes)

  claim if succeeds { ion_table.anions.has(result) }
  claim every anion in ion_table.anions {
    anion.answers_to(words.bytes) == (succeeds and result == anion)
  }

  if words.is_empty() { fail Mistake(:ion, "the negative ion is missing") }
  ion_table.anions.first_where(anion => anion.is_named(words))
    else fail Mistake(:ion, "{words} isn't a negative ion in the table")
}
