// Says what's wrong with the formula that a student wrote for a name.
import unicode
import ./acids { Acid }
import ./compounds { Compound, Substance }
import ./elements { Element }
import ./hydrates
import ./hydrogen_cyanide
import ./ions { Ion, Table }
import ./mistakes { Mistake }
import ./molecules { Atoms, Molecule }
import ./notation { Part }
import ./salts { Salt }
import ./splitting { Reading }
import ./states

// Returns no mistakes if the answer is right.
pub fn mark(ion_table: Table, wanted: Compound, answer: Str) -> List<Mistake> {
  // An answer passes exactly when it's the compound's formula, with the compound's water.
  claim result.is_empty()
    == (hydrates.split_formula(without_allowed_state(wanted, answer)) returns (dry, water)
      and wanted.substance.is_written_as(unicode.trim(dry).bytes)
      and water == wanted.water)

  // So it passes if it's written as the program would write it, in any of the table's spellings.
  claim every right: Text {
    if wanted.substance.is_written_as(right.bytes)
        and answer.bytes == right.bytes + wanted.water.ending_text() {
      result.is_empty()
    }
  }

  // An acid's passes with (aq) after it too.
  claim every right: Text {
    if wanted.substance is :acid(acid, _)
        and acid.is_written_as(right.bytes)
        and answer.bytes == right.bytes + wanted.water.ending_text() + "(aq)" {
      result.is_empty()
    }
  }

  typed = without_allowed_state(wanted, answer)
  (dry, water) = hydrates.split_formula(typed) catch mistake {
    return mark_small_water(wanted, typed) else [mistake]
  }

  formula = unicode.trim(dry)

  // With no dot, nobody can tell where the last subscript stops and the water begins, so the rest
  // isn't marked. But if the whole is right for the dry compound, its H2O isn't attached water.
  lacks_dot = wanted.water != :dry and water == :dry and hydrates.ends_in_water(formula)
  no_dot = Mistake(:water, "attached water follows a dot, and a full stop will do")

  // Water may be hidden in what can't be read, so then nothing is said about its amount.
  found = mark_substance(ion_table, wanted.substance, formula) catch fault {
    return [if lacks_dot { no_dot } else { fault }]
  }

  if lacks_dot and not found.is_empty() { return [no_dot] }
  found + hydrates.mark(wanted.water, water)
}

// Only an acid's formula may end in (aq), and it never has to.
fn without_allowed_state(wanted: Compound, answer: Str) -> Str {
  from answer

  if wanted.substance is :acid(_, _) { states.strip_aqueous(answer) else answer } else { answer }
}

// Marks cuso4.5h2o as it would cuso4.5H2O. Returns none if the letters aren't the compound's.
fn mark_small_water(wanted: Compound, answer: Str) -> List<Mistake>? {
  (dry, water) = hydrates.split_formula(answer.upper_ascii()) catch _ { return none }
  mistake = try case_mistake(wanted.substance.formulas(), unicode.trim(dry))
  [mistake] + hydrates.mark(wanted.water, water)
}

// Returns none unless the answer has the letters of a right formula.
fn case_mistake(right: [Text], answer: Str) -> Mistake? {
  if not right.any(formula => answer.equals_no_case_ascii(formula)) { return none }
  Mistake(
    :symbol,
    "the letters are right, but not their case (Co is cobalt, and CO is carbon and oxygen)",
  )
}

// The formula that's shown as the right answer passes, water and all.
pub proof fn shown_formula_passes(ion_table: Table, wanted: Compound) {
  claim if wanted.formula() returns shown and mark(ion_table, wanted, shown) returns found {
    found.is_empty()
  }
}

// Fails if the answer can't be read.
fn mark_substance(ion_table: Table, wanted: Substance, answer: Str) -> List<Mistake> {
  claim (succeeds and result.is_empty()) == wanted.is_written_as(answer.bytes)

  right = wanted.formulas()
  if right.any(formula => formula == answer) { return [] }
  if case_mistake(right, answer) is some(mistake) { return [mistake] }

  parts = notation.parse_plain(answer)
  match wanted {
    :ionic(salt) => mark_salt(ion_table, salt, parts)
    :molecular(molecule) => mark_molecule(molecule, parts)
    :acid(acid, _) => mark_acid(ion_table, acid, parts)
    :hydrogen_cyanide(salt) => mark_salt(hydrogen_cyanide.marking_table(ion_table), salt, parts)
  }
}

// Explains an answer that's none of the acid's formulas.
fn mark_acid(ion_table: Table, acid: Acid, parts: [Part]) -> List<Mistake> {
  found = mark_salt(ion_table.with_ion(acids.hydrogen), acid.salt(), parts)
  if found.is_empty() { [acid.hydrogen_in_front()] } else { found }
}

fn mark_salt(ion_table: Table, salt: Salt, parts: [Part]) -> List<Mistake> {
  // An answer only passes if there's a right way to read it.
  claim if result.is_empty() {
    any reading in splitting.readings(ion_table, parts) { is_right(salt, reading) }
  }

  claim if result.is_empty() { salt.is_written_as(notation.parts_text(parts)) }

  prove every reading in splitting.readings(ion_table, parts) {
    if is_right(salt, reading) { salt.is_written_as(notation.parts_text(parts)) }
  } by {
    salts.counts_are_unique(salt, reading.positive.count, reading.negative.count)
  }

  if is_anion_alone(salt, parts) { return [missing_cation(salt)] }
  if is_reduced_from(parts, salt.parts()) { return [reduced_mistake(salt)] }

  explanations = splitting.readings(ion_table, parts)
    .filter(reading => not is_far_fetched(salt, reading))
    .map(reading => mark_reading(salt, reading))
  explanations.min_by(unlikeliness) else mark_unreadable(
    ion_table,
    salt,
    splitting.in_usual_order([salt.cation], [salt.anion], parts),
  )
}

// CrO4 could be read as chromium and oxide, but for potassium chromate it's the chromate. For
// chromium(III) chromate, it does begin with the right metal.
fn is_anion_alone(salt: Salt, parts: [Part]) -> Bool {
  terms = notation.bare_terms(parts) else return false
  salt.anion.spellings().any(spelling => spelling == terms)
    and not (salt.cation.spelling is [own] and own.element == terms[0].element)
}

fn missing_cation(salt: Salt) -> Mistake {
  Mistake(
    :ion,
    "the formula should begin with {salt.cation.name}, which is {salt.cation.formula()}",
  )
}

// ClO5 could be five hypochlorites without their brackets. If the name doesn't ask for that ion,
// it's only believed when it balances the ion that the name does ask for.
fn is_far_fetched(salt: Salt, reading: Reading) -> Bool {
  Reading { positive, negative, .. } = reading
  is_guess = (positive.ion != salt.cation and positive.lacks_brackets())
    or (negative.ion != salt.anion and negative.lacks_brackets())
  has_right_ion = positive.ion == salt.cation or negative.ion == salt.anion
  is_guess and not (has_right_ion and reading.is_balanced())
}

// The explanation with the fewest mistakes is the likeliest. In a tie, CaO2 is calcium oxide with a
// bad subscript and not a peroxide, while FeO is iron with the wrong charge and not a bad
// subscript.
fn unlikeliness(found: List<Mistake>) -> (Int, Int, Int) {
  (
    found.size,
    found.count(mistake => mistake.topic == :ion),
    found.count(mistake => mistake.topic == :subscript),
  )
}

// The right ions, balanced, in lowest terms and rightly bracketed.
spec fn is_right(salt: Salt, reading: Reading) -> Bool {
  Reading { positive, negative, .. } = reading
  positive.ion == salt.cation
    and negative.ion == salt.anion
    and positive.count * salt.cation.charge + negative.count * salt.anion.charge == 0
    and salts.in_lowest_terms(positive.count, negative.count)
    and positive.has_right_brackets
    and negative.has_right_brackets
}

fn mark_reading(salt: Salt, reading: Reading) -> List<Mistake> {
  claim result.is_empty() == is_right(salt, reading)

  Reading { positive, negative, .. } = reading
  var found = List<Mistake>()
  if positive.ion != salt.cation { found.push(wrong_cation(salt.cation, positive.ion)) }
  if negative.ion != salt.anion { found.push(wrong_ion(salt.anion, negative.ion)) }

  // The subscripts are judged by the student's own ions, so that one slip isn't counted twice.
  if reading.subscript_mistake() is some(mistake) { found.push(mistake) }
  if positive.bracket_mistake() is some(mistake) { found.push(mistake) }
  if negative.bracket_mistake() is some(mistake) { found.push(mistake) }
  found
}

fn reduced_mistake(salt: Salt) -> Mistake {
  formulas = "{salt.cation.formula()} and {salt.anion.formula()}"
  prove not formulas.has('(')
  Mistake(:subscript, "an ion's own subscripts are never reduced, and these ions are {formulas}")
}

fn wrong_cation(wanted: Ion, given: Ion) -> Mistake {
  if not wanted.is_same_metal(given) { return wrong_ion(wanted, given) }
  used = ions.write_charge(given.charge_per_atom())
  named = ions.write_charge(wanted.charge_per_atom())
  Mistake(:charge, "your formula has {wanted.name} as {used}, but the name says {named}")
}

fn wrong_ion(wanted: Ion, given: Ion) -> Mistake {
  Mistake(:ion, "{given.formula()} is {given.name}, but {wanted.name} is {wanted.formula()}")
}

// Explains an answer that can't be split into two of the table's ions.
fn mark_unreadable(ion_table: Table, salt: Salt, parts: [Part]) -> List<Mistake> {
  if splitting.is_backwards(ion_table, parts) { return [splitting.backwards_mistake()] }
  if has_stray_brackets(salt, parts) {
    return [Mistake(:brackets, "brackets go around the whole of one ion, and nothing else")]
  }

  var found = List<Mistake>()
  if splitting.leading(ion_table.cations_named(salt.cation.name), parts).is_empty() {
    found.push(missing_cation(salt))
  }

  if splitting.trailing([salt.anion], parts).is_empty() {
    found.push(
      Mistake(
        :ion,
        "the formula should end with {salt.anion.name}, which is {salt.anion.formula()}",
      )
    )
  }

  if found.is_empty() {
    found.push(
      Mistake(
        :ion,
        "the formula should have just {salt.cation.name} and {salt.anion.name}, once each",
      )
    )
  }

  found
}

// Catches (CaOH)2 and Fe2S(O4)3, where the symbols are right and the brackets cut across the ions.
fn has_stray_brackets(salt: Salt, parts: [Part]) -> Bool {
  written = symbols(parts)
  groups = parts.filter(part => part is :bracketed(_, _)).map(part => symbols([part]))
  salt.cation.spellings().any(start => salt.anion.spellings().any(end => {
    positive = start.map(term => term.element)
    negative = end.map(term => term.element)
    has_both = written == positive + negative
      or (salt.anion.may_come_first() and written == negative + positive)
    has_both and groups.any(group => group != positive and group != negative)
  }))
}

fn symbols(parts: [Part]) -> List<Element> {
  parts.flat_map(part => part.terms().map(term => term.element))
}

// Catches HgCl for Hg2Cl2, and NaO for Na2O2.
fn is_reduced_from(given: [Part], right: [Part]) -> Bool {
  few = notation.tally(given)
  many = notation.tally(right)
  if few.size != many.size { return false }
  ratios = many.filter_map((element, count) => {
    fewer = try few.get(element)
    if count % fewer == 0 { count / fewer } else { none }
  })

  ratios.size == many.size and ratios.all(ratio => ratio > 1 and ratio == ratios[0])
}

fn mark_molecule(molecule: Molecule, parts: [Part]) -> List<Mistake> {
  claim result.is_empty() == (parts == molecule.parts())

  terms = notation.bare_terms(parts)
    else return [Mistake(:brackets, "a molecule of two elements takes no brackets")]
  if terms is [first, second]
      and first.element == molecule.first.element
      and second.element == molecule.second.element {
    return mark_count(molecule.first, first.count) + mark_count(molecule.second, second.count)
  }

  order = "{with_symbol(molecule.first.element)} and then {with_symbol(molecule.second.element)}"
  [Mistake(:element, "the formula should have {order}")]
}

fn with_symbol(element: Element) -> Text {
  claim mistakes.is_prose(result.bytes)

  "{element.name} ({element.symbol})"
}

fn mark_count(wanted: Atoms, given: Int) -> List<Mistake> {
  if given == wanted.count { return [] }
  counted = wanted.count.with_noun("atom", "atoms")
  [Mistake(:subscript, "there should be {counted} of {wanted.element.name}, not {given}")]
}
