// Finds the ways to read a formula as two of the table's ions. It also finds those that are badly
// bracketed or unbalanced, so that a mistake can be explained.
import ./elements { Element }
import ./ions { Ion, Spelling, Table }
import ./mistakes { Mistake }
import ./notation { Count, Part, Term }
import ./salts

// One end of a formula, read as some number of one ion, in one of its spellings.
pub data Side { ion: Ion, spelling: Spelling, count: Count, has_right_brackets: Bool }

// Whether the text is that many of the ion, in one of its spellings.
pub spec fn Side.is_written_as(self, text: [u8]) -> Bool {
  any spelling in @ion.accepted() { text == salts.ion_text(spelling, @count) }
}

// Whether the parts are that many of one of the candidates, rightly bracketed.
pub spec fn Side.is_right_for(self, candidates: [Ion], parts: [Part]) -> Bool {
  @has_right_brackets
    and candidates.has(@ion)
    and @ion.accepted().has(@spelling)
    and parts == salts.layout(@spelling, @count)
}

pub fn Side.total_charge(self) -> Int { @count * @ion.charge }

// Whether it's several of a group, whose number is run into the group's own subscripts.
pub fn Side.lacks_brackets(self) -> Bool {
  not @has_right_brackets and @count > 1 and not @ion.is_single_atom()
}

pub fn Side.bracket_mistake(self) -> Mistake? {
  if @has_right_brackets { return none }
  name = @ion.name
  formula = @ion.formula()
  prove not name.has('(') and not formula.has('(')
  message = if @ion.is_single_atom() {
    "{name} is a single atom, so it takes no brackets"
  } else if @count == 1 {
    "there's only one {name} ion, so it takes no brackets"
  } else {
    "for more than one {name} ion, put {formula} in brackets, with the subscript outside"
  }

  prove not message.has('(')
  Mistake(:brackets, message)
}

pub data Reading { positive: Side, negative: Side, is_negative_first: Bool }

pub spec fn Reading.is_written_as(self, text: [u8]) -> Bool {
  any positive in @positive.ion.accepted() {
    any negative in @negative.ion.accepted() {
      start = salts.ion_text(positive, @positive.count)
      end = salts.ion_text(negative, @negative.count)
      text == if @is_negative_first { end + start } else { start + end }
    }
  }
}

pub fn Reading.is_balanced(self) -> Bool {
  @positive.total_charge() + @negative.total_charge() == 0
}

pub fn Reading.has_right_brackets(self) -> Bool {
  @positive.has_right_brackets and @negative.has_right_brackets
}

// Returns the formula that was read, with its brackets put right.
pub fn Reading.with_right_brackets(self) -> List<Part> {
  positive = salts.ion_parts(@positive.spelling, @positive.count)
  negative = salts.ion_parts(@negative.spelling, @negative.count)
  if @is_negative_first { negative + positive } else { positive + negative }
}

pub fn Reading.subscript_mistake(self) -> Mistake? {
  if not @is_balanced() {
    positive = @positive.ion.write_total(@positive.count)
    negative = @negative.ion.write_total(@negative.count)
    return Mistake(:subscript, "the charges don't cancel: {positive}, but {negative}")
  }

  if @positive.count.gcd(@negative.count) > 1 {
    return Mistake(:subscript, "the charges balance, but the subscripts aren't in lowest terms")
  }

  none
}

// The reading's ions are the table's, and if its brackets are right, it's the whole formula.
pub spec fn Reading.fits(self, ion_table: Table, parts: [Part]) -> Bool {
  ion_table.cations.any(cation => @positive.ion == cation)
    and ion_table.anions.any(anion => @negative.ion == anion)
    and (not @is_negative_first or @negative.ion.ends_in_coo())
    and (not @has_right_brackets() or @is_written_as(notation.parts_text(parts)))
}

// Whether the reading is a right one for the formula, when that's cut in two at `at`.
pub spec fn Reading.is_right_at(self, ion_table: Table, parts: [Part], at: Int) -> Bool {
  0 < at < parts.size
    and if @is_negative_first {
      @negative.ion.ends_in_coo()
        and @negative.is_right_for(ion_table.anions, parts[..at])
        and @positive.is_right_for(ion_table.cations, parts[at..])
    } else {
      @positive.is_right_for(ion_table.cations, parts[..at])
        and @negative.is_right_for(ion_table.anions, parts[at..])
    }
}

spec fn has_readings_before(found: [Reading], ion_table: Table, parts: [Part], end: Int) -> Bool {
  every reading: Reading {
    every at in 1..end {
      if reading.is_right_at(ion_table, parts, at) { found.has(reading) }
    }
  }
}

pub fn readings(ion_table: Table, parts: [Part]) -> List<Reading> {
  claim every reading in result { reading.fits(ion_table, parts) }

  // No right reading is missed.
  claim every reading: Reading {
    every at in 1..parts.size {
      if reading.is_right_at(ion_table, parts, at) { result.has(reading) }
    }
  }

  early_anions = ion_table.anions.filter(anion => anion.may_come_first())
  var found = List<Reading>()
  for at in 1..parts.size {
    invariant has_readings_before(found, ion_table, parts, at)

    found.append(readings_at(ion_table, early_anions, parts, at))
  }

  found
}

fn readings_at(ion_table: Table, early_anions: [Ion], parts: [Part], at: Size) -> List<Reading> {
  require at < parts.size
  proved require every ion: Ion {
    early_anions.has(ion) == (ion.ends_in_coo() and any anion in ion_table.anions { anion == ion })
  }

  claim every reading in result { reading.fits(ion_table, parts) }
  claim every reading: Reading {
    if reading.is_right_at(ion_table, parts, at) { result.has(reading) }
  }

  (start, end) = (parts[..at], parts[at..])
  var found = List<Reading>()
  positives = sides(ion_table.cations, start)
  if not positives.is_empty() {
    found.append(pair_up(positives, sides(ion_table.anions, end), is_negative_first: false))
  }

  negatives = sides(early_anions, start)
  if not negatives.is_empty() {
    found.append(pair_up(sides(ion_table.cations, end), negatives, is_negative_first: true))
  }

  found
}

fn pair_up(positives: [Side], negatives: [Side], is_negative_first: Bool) -> List<Reading> {
  claim every reading: Reading {
    result.has(reading)
      == (positives.has(reading.positive)
        and negatives.has(reading.negative)
        and reading.is_negative_first == is_negative_first)
  }

  positives.flat_map(positive => negatives.map(negative => Reading {
    positive,
    negative,
    is_negative_first,
  }))
}

// Whether the formula has its negative ion first, and that ion has to come second.
pub fn is_backwards(ion_table: Table, parts: [Part]) -> Bool {
  for at in 1..parts.size {
    if sides(ion_table.anions, parts[..at]).all(side => side.ion.may_come_first()) { continue }
    if not sides(ion_table.cations, parts[at..]).is_empty() { return true }
  }

  false
}

// Whether the parts are some of one of the ions.
pub fn is_one_ion(candidates: [Ion], parts: [Part]) -> Bool {
  not sides(candidates, parts).is_empty()
}

// Whether the formula is some of one of the first ions, and then some of one of the second.
pub fn is_pair(first: [Ion], second: [Ion], parts: [Part]) -> Bool {
  for at in 1..parts.size {
    if sides(second, parts[at..]).is_empty() { continue }
    if not sides(first, parts[..at]).is_empty() { return true }
  }

  false
}

pub fn backwards_mistake() -> Mistake { Mistake(:ion, "the positive ion is written first") }

// Turns CH4COONa into NaCH4COO, so that its slip is explained in the same way. The ions are known
// by their symbols alone, since their subscripts or brackets may be what's wrong.
pub fn in_usual_order(cations: [Ion], anions: [Ion], parts: [Part]) -> List<Part> {
  early_anions = anions.filter(anion => anion.may_come_first())
  for negative in early_anions.flat_map(anion => anion.spellings()) {
    (start, rest) = cut_after(negative, parts) else continue
    for positive in cations.flat_map(cation => cation.spellings()) {
      (middle, end) = cut_after(positive, rest) else continue
      return middle + start + end
    }
  }

  parts
}

// Returns none unless the first few parts have just the spelling's symbols.
fn cut_after(spelling: Spelling, parts: [Part]) -> ([Part], [Part])? {
  wanted = spelling.map(term => term.element)
  var seen = List<Element>()
  for at, part in parts.first_items(wanted.size) {
    seen.append(part.terms().map(term => term.element))
    if seen == wanted { return (parts[..at + 1], parts[at + 1..]) }
  }

  none
}

// Returns each of the ions that the formula could begin with.
pub fn leading(candidates: [Ion], parts: [Part]) -> List<Side> {
  var found = List<Side>()
  for at in 1..=parts.size { found.append(sides(candidates, parts[..at])) }
  found
}

// Returns each of the ions that the formula could end with.
pub fn trailing(candidates: [Ion], parts: [Part]) -> List<Side> {
  var found = List<Side>()
  for at in 0..parts.size { found.append(sides(candidates, parts[at..])) }
  found
}

// Returns each of the ions that all of `parts` could stand for.
fn sides(candidates: [Ion], parts: [Part]) -> List<Side> {
  claim every side in result { candidates.has(side.ion) }
  claim every side: Side {
    if side.is_right_for(candidates, parts) { result.has(side) }
  }

  claim every side in result {
    if side.has_right_brackets { side.is_written_as(notation.parts_text(parts)) }
  }

  candidates.flat_map(ion => sides_of(ion, parts))
}

fn sides_of(ion: Ion, parts: [Part]) -> List<Side> {
  claim every side in result { side.ion == ion }
  claim every side: Side {
    if side.is_right_for([ion], parts) { result.has(side) }
  }

  claim every side in result {
    if side.has_right_brackets { side.is_written_as(notation.parts_text(parts)) }
  }

  ion.spellings().filter_map(spelling => read_side(ion, spelling, parts))
}

fn read_side(ion: Ion, spelling: Spelling, parts: [Part]) -> Side? {
  claim if result is some(side) { side.ion == ion }
  claim every count: Count {
    if parts == salts.layout(spelling, count) {
      result == Side { ion, spelling, count, has_right_brackets: true }
    }
  }

  claim if result is some(side) and side.has_right_brackets {
    notation.parts_text(parts) == salts.ion_text(spelling, side.count)
  }

  if parts is [:bracketed(terms, outside)] {
    // In (Hg)2, the ion's own subscript has been left outside.
    if spelling is [own] and own.count > 1 and terms == [Term { element: own.element }] {
      count = try multiplied_out([Term { ..own, count: outside }], spelling)
      return Side { ion, spelling, count, has_right_brackets: false }
    }

    inside = try repeats(terms, spelling)
    has_right_brackets = inside == 1 and outside > 1 and not notation.is_single_atom(spelling)
    return Side { ion, spelling, count: try Count.of(inside * outside), has_right_brackets }
  }

  if parts.size != spelling.size { return none }
  count = try repeats(try notation.bare_terms(parts), spelling)
  Side { ion, spelling, count, has_right_brackets: count == 1 or notation.is_single_atom(spelling) }
}

// Returns how many of an ion the terms stand for. A student who leaves the brackets out of (NO3)2
// writes either NO32 or N2O6.
fn repeats(terms: [Term], spelling: Spelling) -> Count? {
  claim (result == 1) == (terms == spelling)
  claim if terms is [term] and spelling == [Term { element: term.element }] { result == term.count }
  claim if result is some(count) and notation.is_single_atom(spelling) {
    terms == [Term { element: spelling[0].element, count }]
  }

  if terms.map(term => term.element) != spelling.map(term => term.element) { return none }
  run_together(terms, spelling) else multiplied_out(terms, spelling)
}

fn run_together(terms: [Term], spelling: Spelling) -> Count? {
  claim if result is some(count) {
    count > 1
      and notation.terms_text(terms) == notation.terms_text(spelling) + signed_decimal(count)
  }

  written = notation.write_terms(terms)
  extra_digits = try written.strip_prefix(notation.write_terms(spelling))
  if extra_digits == "1" or extra_digits.starts_with("0") { return none }
  proof one_decimal(extra_digits.bytes)
  Count.of(try extra_digits.parse_digits(10))
}

fn multiplied_out(terms: [Term], spelling: Spelling) -> Count? {
  count = try Count.of(terms[0].count / spelling[0].count)
  for at, term in terms {
    if term.count != count * spelling[at].count { return none }
  }

  count
}

test "each end of a formula is matched with the table's ions" {
  nitrate = Ion {
    spelling: [Term { element: :nitrogen }, Term { element: :oxygen, count: 3 }],
    charge: -1,
    name: "nitrate",
  }

  (text, count, has_right_brackets) = each(
    ("NO3", 1, true),
    ("(NO3)2", 2, true),
    ("(NO3)", 1, false),
    ("NO32", 2, false),
    ("N2O6", 2, false),
    ("(NO32)", 2, false),
  )
  expect sides([nitrate], notation.parse(text))
    == [Side { ion: nitrate, spelling: nitrate.spelling, count, has_right_brackets }]
  expect sides([nitrate], notation.parse(each("NO2", "NO31", "N2O3", "O3N", "N(O3)", "No3"))) == []
}

test "a lone symbol in brackets is only an ion whose subscript divides the one outside" {
  azide = Ion { spelling: [Term { element: :nitrogen, count: 3 }], charge: -1, name: "azide" }
  (text, count) = each(("(N)3", 1), ("(N)6", 2))
  expect sides([azide], notation.parse(text))
    == [Side { ion: azide, spelling: azide.spelling, count, has_right_brackets: false }]
  expect sides([azide], notation.parse(each("(N)", "(N)4", "(N)32", "(N8)4", "(O)3"))) == []
}
