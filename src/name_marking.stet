// Says what's wrong with the name that a student wrote for a formula.
import ./acids { Acid }
import ./compounds { Compound, Substance }
import ./formula_lookup
import ./hydrates { Water }
import ./hydrogen_cyanide
import ./ions { Ion, Table }
import ./mistakes { Mistake }
import ./molecules { Atoms, Molecule, Place }
import ./name_lookup
import ./prefixes
import ./salt_names
import ./salts { Salt }
import ./typed_formulas
import ./wording { NameParts, TypedName }

// Returns the compound that the answer is marked against, and the mistakes.
pub fn mark_for_formula(ion_table: Table, formula: Str, answer: Str) -> (Compound, List<Mistake>) {
  // An answer passes exactly when it's right for the compound that `name` prints, or has the word
  // acid and is right for the acid that `name` mentions.
  claim if succeeds {
    question = typed_formulas.parse(formula)
    named = formula_lookup.find(ion_table, formula)
    is_right =
      mark(ion_table, named, answer, formula_lookup.without_aqueous(ion_table, question)).is_empty()
    if not is_right
        and wording.has_word(answer, "acid")
        and formula_lookup.with_aqueous(ion_table, question) is some(acid) {
      result.0 == acid and result.1.is_empty() == mark(ion_table, acid, answer).is_empty()
    } else {
      result.0 == named and result.1.is_empty() == is_right
    }
  }

  question = typed_formulas.parse(formula)
  asked = formula_lookup.identify(ion_table, question)
  found = mark(ion_table, asked, answer, formula_lookup.without_aqueous(ion_table, question))

  // Without (aq), the acid's name is right too, and an attempt at it is marked against it.
  if not found.is_empty()
      and wording.has_word(answer, "acid")
      and formula_lookup.with_aqueous(ion_table, question) is some(acid) {
    return (acid, mark(ion_table, acid, answer))
  }

  (asked, found)
}

// Returns no mistakes if the answer is right. `other` is what an acid would be without its (aq).
pub fn mark(
  ion_table: Table,
  wanted: Compound,
  answer: Str,
  other: Substance? = none,
) -> List<Mistake> {
  // An ionic compound's name passes exactly when its words, its numeral and its water are right.
  claim if wanted.substance is :ionic(salt) and salt.is_in(ion_table) {
    result.is_empty()
      == (wording.parse(ion_table, answer) returns name
        and salt_names.is_name_of(ion_table, salt, name)
        and name.water == wanted.water)
  }

  // A molecule's name passes if it has the words that are shown, and never with the wrong water.
  claim if wanted.substance is :molecular(molecule)
      and wording.parse(ion_table, answer) returns name
      and name.numeral is none
      and name.is_worded_as(molecule.name().bytes) {
    result.is_empty() == (name.water == wanted.water)
  }

  // An acid's name passes exactly when its words are the acid's, with no numeral and the right
  // water.
  claim if wanted.substance is :acid(acid, _) {
    result.is_empty()
      == (wording.parse(ion_table, answer) returns name
        and acid.is_named(name.words())
        and name.numeral is none
        and name.water == wanted.water)
  }

  (found, water) = mark_words(ion_table, wanted.substance, answer, other) catch mistake {
    return [mistake]
  }

  found + hydrates.mark(wanted.water, water)
}

// Returns the mistakes in all but the answer's water, and that water. Fails with the one line that
// the answer gets, if its parts aren't to be marked.
fn mark_words(
  ion_table: Table,
  wanted: Substance,
  answer: Str,
  other: Substance?,
) -> (List<Mistake>, Water) {
  typed = wording.split(ion_table, answer)
  match wanted {
    :ionic(salt) => mark_typed_salt(ion_table, salt, typed)
    :molecular(molecule) => {
      name = typed.parts(ion_table)
      (mark_molecule(ion_table, molecule, name), name.water)
    }
    :acid(acid, _) => {
      name = typed.acid_parts(ion_table)
      (mark_acid(ion_table, acid, name, other), name.water)
    }
    :hydrogen_cyanide(salt) =>
      mark_typed_salt(hydrogen_cyanide.marking_table(ion_table), salt, typed)
  }
}

fn mark_typed_salt(ion_table: Table, salt: Salt, typed: TypedName) -> (List<Mistake>, Water) {
  if word_before(ion_table, salt.cation, typed.words) is some(word) {
    fail Mistake(:notation, "leave out the word {word}")
  }

  name = typed.parts(ion_table)
  (mark_salt(ion_table, salt, name), name.water)
}

// Returns the first word, if it names no ion and the positive ion follows it.
fn word_before(ion_table: Table, cation: Ion, words: [Text]) -> Text? {
  [first, second, ..] = words else return none
  if not cation.is_named(second) or wording.is_bare_numeral(first) { return none }
  names_ion =
    ion_table.has_cation_named(first) or ion_table.anions.any(anion => anion.is_named(first))
  if names_ion { none } else { first }
}

fn mark_salt(ion_table: Table, salt: Salt, name: NameParts) -> List<Mistake> {
  mark_cation(ion_table, salt, name) + mark_anion(ion_table, salt.anion, name.rest)
}

fn mark_cation(ion_table: Table, salt: Salt, name: NameParts) -> List<Mistake> {
  // Another ion's name never passes, and nor does a wrong numeral.
  claim if result.is_empty() { salt.cation.is_named(name.first) }
  claim if result.is_empty() and name.numeral is some(given) {
    given == salt.cation.charge_per_atom()
  }

  claim if salt.is_in(ion_table) {
    result.is_empty() == ion_table.is_name_of(salt.cation, name.first.bytes, name.numeral)
  }

  named = ion_table.cations_named(name.first)
  if not named.any(cation => cation == salt.cation or cation.is_same_metal(salt.cation)) {
    return [wrong_word(salt.cation, name.first, named.first())]
  }

  given = salt_names.find_cation(ion_table, name.first, name.numeral) catch mistake {
    return [mistake]
  }

  if given == salt.cation { return [] }
  [Mistake(:charge, "{salt.deduction()}, not {ions.write_charge(given.charge_per_atom())}")]
}

fn mark_anion(ion_table: Table, wanted: Ion, words: Str) -> List<Mistake> {
  proved require mistakes.is_words(words.bytes)

  if wanted.is_named(words) { return [] }
  [wrong_word(wanted, words, ion_table.anions.first_where(anion => anion.is_named(words)))]
}

// `given` is the ion that the student's words stand for, if there is one.
fn wrong_word(wanted: Ion, words: Str, given: Ion?) -> Mistake {
  proved require mistakes.is_words(words.bytes)

  right = "{wanted.formula()} is {wanted.name}"
  if given is some(ion) {
    return Mistake(:ion, "{right}, but {words} is {ion.formula()}")
  }

  if words.is_empty() { return Mistake(:ion, "{right}, which is missing") }
  if prefixes.is_prefixed(words, wanted.name) {
    return Mistake(:prefix, "prefixes don't count ions, so write {wanted.name} and not {words}")
  }

  Mistake(:ion, "{right}, not {words}")
}

fn mark_acid(ion_table: Table, acid: Acid, name: NameParts, other: Substance?) -> List<Mistake> {
  var found = List<Mistake>()
  if not acid.is_named(name.words()) { found.push(wrong_acid(ion_table, acid, name.bare(), other)) }
  if name.numeral is not none { found.push(acids.numeral_mistake()) }
  found
}

fn wrong_acid(ion_table: Table, wanted: Acid, name: NameParts, other: Substance?) -> Mistake {
  if other is some(substance) and is_other_name(ion_table, substance, name) {
    return Mistake(:acid, "with (aq), it's named as an acid")
  }

  words = name.words()
  right = "{wanted.anion.formula()} is {wanted.anion.name}"
  if acids.with_name(ion_table, words).first() is some(given) {
    return Mistake(:ion, "{right}, but {words} comes from {given.anion.name}")
  }

  Mistake(:acid, "{right}, which {wanted.derivation()}")
}

fn is_other_name(ion_table: Table, other: Substance, name: NameParts) -> Bool {
  match other {
    :ionic(salt) => mark_salt(ion_table, salt, name).is_empty()
    :molecular(molecule) => mark_molecule(ion_table, molecule, name).is_empty()
    :acid(_, _) => false
    :hydrogen_cyanide(_) => name.words() == hydrogen_cyanide.name
  }
}

fn mark_molecule(ion_table: Table, molecule: Molecule, name: NameParts) -> List<Mistake> {
  // The words of the name that's shown pass.
  claim if name.numeral is none and name.is_worded_as(molecule.name().bytes) { result.is_empty() }

  // This accepts the names that have no prefixes, such as water.
  is_right = (name_lookup.substance_named(ion_table, name).formula()
      == molecule.formula()) catch _ {
    false
  }

  if is_right { return [] }

  var found = mark_prefix_name(molecule, name)

  // The full name with prefixes is right too, but other words are held to the name that's shown.
  if not found.is_empty() and molecule.usual_name() is some(usual) {
    found = mark_usual_name(molecule, usual, name)
  }

  if name.numeral is not none { found.push(molecules.numeral_mistake()) }
  found
}

fn mark_prefix_name(molecule: Molecule, name: NameParts) -> List<Mistake> {
  claim if molecule.prefix_name() returns full and name.is_worded_as(full.bytes) {
    result.is_empty()
  }

  mark_word(:first, molecule.first, name.first) + mark_word(:second, molecule.second, name.rest)
}

fn mark_usual_name(molecule: Molecule, usual: Str, name: NameParts) -> List<Mistake> {
  proved require mistakes.is_words(usual.bytes)
  claim if name.is_worded_as(usual.bytes) { result.is_empty() }

  (first, rest) = usual.cut(' ')
  if rest is some(second) {
    return mark_usual_word(:first, molecule.first, first, name.first)
      + mark_usual_word(:second, molecule.second, second, name.rest)
  }

  if name.first == usual and name.rest.is_empty() { return [] }
  [Mistake(:element, "this compound goes by its usual name, {usual}")]
}

fn mark_usual_word(place: Place, wanted: Atoms, right: Str, text: Str) -> List<Mistake> {
  proved require mistakes.is_words(right.bytes)

  spelled = molecules.with_sulf(text)
  if text == right or spelled == right { return [] }
  if prefixes.is_prefixed(spelled, right) {
    return [Mistake(:prefix, "the usual name has no prefix, so write {right}")]
  }

  [wrong_element(place, wanted, right)]
}

fn mark_word(place: Place, wanted: Atoms, text: Str) -> List<Mistake> {
  proved require place.stem(wanted.element) is not none
  claim if text == molecules.word(place, wanted) { result.is_empty() }

  right = molecules.word(place, wanted)
  if text == right { return [] }

  given = molecules.read_word(place, text)
  if given?.element != wanted.element { return [wrong_element(place, wanted, right)] }

  if place is :first and wanted.count == 1 {
    if given?.prefix is none { return [] }
    return [Mistake(:prefix, "one atom of the first element takes no prefix, so write {right}")]
  }

  if given?.prefix == wanted.count { return [] }
  counted = wanted.count.with_noun("atom", "atoms")
  [Mistake(:prefix, "for {counted} of {wanted.element.name}, write {right}")]
}

fn wrong_element(place: Place, wanted: Atoms, right: Str) -> Mistake {
  proved require mistakes.is_words(right.bytes)

  Mistake(:element, "the {place.name} element is {wanted.element.name}, written {right} here")
}
