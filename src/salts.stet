// Ionic compounds. Every ionic formula that the program writes comes from a Salt.
part proofs/salts

import ./elements { Element }
import ./ions { Anion, Cation, Spelling, Table }
import ./notation { Count, Part, Term }

pub type IonCount = Int where 1 <= it <= ions.max_charge

pub type Salt {
  pub readonly cation: Cation,
  pub readonly anion: Anion,
  pub readonly cation_count: IonCount,
  pub readonly anion_count: IonCount,
}
  // The charges total exactly zero.
  claim @cation_count * @cation.charge + @anion_count * @anion.charge == 0

  // The counts are in lowest terms.
  claim in_lowest_terms(@cation_count, @anion_count)

pub spec fn in_lowest_terms(a: Int, b: Int) -> Bool {
  every divisor: Int {
    if divisor > 1 { a % divisor != 0 or b % divisor != 0 }
  }
}

pub fn Salt.new(take cation: Cation, take anion: Anion) -> Salt {
  claim result.cation == old cation and result.anion == old anion

  positive = cation.charge
  negative = -anion.charge
  common = positive.gcd(negative)
  prove every divisor: Int {
    if divisor > 1 {
      (positive / common) % divisor != 0 or (negative / common) % divisor != 0
    }
  } by {
    if divisor > 1 { no_divisor_is_left(positive, negative, divisor) }
  }

  Salt { cation, anion, cation_count: negative / common, anion_count: positive / common }
}

pub spec fn Salt.is_in(self, ion_table: Table) -> Bool {
  ion_table.cations.has(@cation) and ion_table.anions.has(@anion)
}

spec fn atoms_in_terms(terms: [Term], element: Element) -> Int {
  terms.sum(term => if term.element == element { term.count } else { 0 })
}

// How many atoms of an element a chemist would count in a formula.
spec fn atoms_in(parts: [Part], element: Element) -> Int {
  parts.sum(part => match part {
    :bare(term) => if term.element == element { term.count } else { 0 }
    :bracketed(terms, count) => count * atoms_in_terms(terms, element)
  })
}

pub fn Salt.parts(self) -> List<Part> {
  // The subscripts and brackets show exactly the ions that were balanced.
  claim every element: Element {
    atoms_in(result, element)
      == @cation_count * atoms_in_terms(@cation.spelling, element)
        + @anion_count * atoms_in_terms(@anion.spelling, element)
  }

  ion_parts(@cation.spelling, @cation_count) + ion_parts(@anion.spelling, @anion_count)
}

// How a chemist writes some number of one ion.
pub spec fn ion_text(spelling: [Term], count: Int) -> [u8] {
  claim if count > 0 { notation.is_formula_text(result) }

  text = notation.terms_text(spelling)
  if count == 1 { return text }
  is_group = spelling.size > 1 or spelling.any(term => term.count > 1)
  (if is_group { ['('] + text + [')'] } else { text }) + signed_decimal(count)
}

// The same, as parts.
pub spec fn layout(spelling: Spelling, count: Count) -> [Part] {
  claim result.size > 0 and notation.parts_text(result) == ion_text(spelling, count)

  if count == 1 { return notation.as_parts(spelling) }
  if spelling is [term] and term.count == 1 { return [:bare(Term { ..term, count })] }
  [:bracketed(spelling, count)]
}

pub spec fn Salt.text(self, positive: [Term], negative: [Term]) -> [u8] {
  claim notation.is_formula_text(result)

  ion_text(positive, @cation_count) + ion_text(negative, @anion_count)
}

pub spec fn Salt.text_with_negative_first(self, positive: [Term], negative: [Term]) -> [u8] {
  claim notation.is_formula_text(result)

  ion_text(negative, @anion_count) + ion_text(positive, @cation_count)
}

// Whether the text is the salt's formula, in any spelling and order that the table accepts.
pub spec fn Salt.is_written_as(self, text: [u8]) -> Bool {
  claim if result { notation.is_formula_text(text) }

  any positive in @cation.accepted() {
    any negative in @anion.accepted() {
      text == @text(positive, negative)
        or (@anion.ends_in_coo() and text == @text_with_negative_first(positive, negative))
    }
  }
}

pub fn Salt.formula(self) -> Text {
  // The text shows the counts that were balanced, each on its own ion.
  claim result.bytes == @text(@cation.spelling, @anion.spelling)

  notation.write(@parts())
}

// Returns the formula in each of the spellings and orders that the table accepts.
pub fn Salt.formulas(self) -> List<Text> {
  claim every text in result { @is_written_as(text.bytes) }
  claim every positive in @cation.accepted() {
    every negative in @anion.accepted() {
      any text in result { text.bytes == @text(positive, negative) }
    }
  }

  claim if @anion.ends_in_coo() {
    every positive in @cation.accepted() {
      every negative in @anion.accepted() {
        any text in result { text.bytes == @text_with_negative_first(positive, negative) }
      }
    }
  }

  @cation.spellings()
    .flat_map(positive => @anion.spellings().flat_map(negative => @orders(positive, negative)))
}

fn Salt.orders(self, positive: Spelling, negative: Spelling) -> List<Text> {
  claim result.size == if @anion.ends_in_coo() { 2 } else { 1 }
  claim result[0].bytes == @text(positive, negative)
  claim if result.size == 2 {
    result[1].bytes == @text_with_negative_first(positive, negative)
  }

  (start, end) = (ion_parts(positive, @cation_count), ion_parts(negative, @anion_count))
  usual = notation.write(start + end)
  if @anion.may_come_first() { [usual, notation.write(end + start)] } else { [usual] }
}

// Says how a metal's charge follows from the need for balance.
pub fn Salt.deduction(self) -> Text {
  // The charge that's shown for each atom cancels the total that's shown.
  spec per_atom = @cation.charge_per_atom()
  spec cancelled = -(@cation_count * @cation.metal_atoms() * per_atom)
  claim ("the " + @anion.name.bytes + " comes to " + ions.charge_text(cancelled)).is_prefix_of(
    result.bytes
  )
  claim result.bytes.ends_with(" is " + ions.charge_text(per_atom))
  claim not result.has('(')

  total = ions.write_charge(@anion_count * @anion.charge)
  atoms = @cation_count * @cation.metal_atoms()
  metal = if atoms == 1 { "the {@cation.name}" } else { "each of the {atoms} {@cation.name} atoms" }
  "the {@anion.name} comes to {total}, so {metal} is {ions.write_charge(@cation.charge_per_atom())}"
}

// Brackets go around a group of atoms, and only when there's more than one of that group.
pub fn ion_parts(spelling: Spelling, count: Count) -> List<Part> {
  claim every element: Element {
    atoms_in(result, element) == count * atoms_in_terms(spelling, element)
  }

  claim notation.parts_text(result) == ion_text(spelling, count)

  if count == 1 { return notation.bare_parts(spelling) }
  if notation.is_single_atom(spelling) {
    return [:bare(Term { element: spelling[0].element, count })]
  }

  [:bracketed(spelling, count)]
}
