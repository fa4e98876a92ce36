// The instructor's table of ions, and the rule for which of them take a roman numeral.
import ./elements { Element }
import ./notation { Count, Term }

pub const max_charge = 3999  // This is the largest roman numeral.

pub type Charge = Int where -max_charge <= it <= max_charge and it != 0
pub type Numeral = Int where 1 <= it <= max_charge
pub type Spelling = List<Term> where it.size > 0

const carboxylate: List<Term> = [
  Term { element: :carbon },
  Term { element: :oxygen },
  Term { element: :oxygen },
]

// A name has no brackets, so a table can't bring in a numeral of its own.
pub type Name = Text where it.size > 0 and it.bytes.all(b => b is 'a'..='z' | ' ')

// The program writes `spelling` and `name`, and also accepts the others.
pub data Ion {
  spelling: Spelling,
  charge: Charge,
  name: Name,
  other_spellings: List<Spelling> = [],
  other_names: List<Name> = [],
  acid_names: List<Name> = [],  // the table's own names for its acid, which don't name the ion
}

pub type Cation = Ion where it.charge > 0 and has_whole_charges(it)
pub type Anion = Ion where it.charge < 0

pub spec fn Ion.accepted(self) -> [Spelling] { [@spelling] + @other_spellings }

pub fn Ion.spellings(self) -> List<Spelling> {
  claim result == @accepted()

  [@spelling] + @other_spellings
}

pub fn Ion.names(self) -> List<Name> { [@name] + @other_names }

pub fn Ion.is_named(self, words: Str) -> Bool {
  claim result == @answers_to(words.bytes)

  @names().any(name => name == words)
}

pub spec fn Ion.answers_to(self, words: [u8]) -> Bool {
  @name.bytes == words or any name in @other_names { name.bytes == words }
}

pub fn Ion.formula(self) -> Text {
  claim result.bytes == notation.terms_text(@spelling)
  claim not result.has('(')

  notation.write_terms(@spelling)
}

pub fn Ion.is_single_atom(self) -> Bool { notation.is_single_atom(@spelling) }

// Textbooks write sodium acetate as CH3COONa, so a negative ion may come first if one of its
// formulas ends in COO.
pub fn Ion.may_come_first(self) -> Bool {
  claim result == @ends_in_coo()

  @spellings().any(spelling => spelling.last_items(3) == carboxylate)
}

pub spec fn Ion.ends_in_coo(self) -> Bool {
  any spelling in @accepted() {
    spelling is [.., first, second, third]
      and first == Term { element: :carbon }
      and second == Term { element: :oxygen }
      and third == Term { element: :oxygen }
  }
}

// Returns the metal of a positive ion that has nothing else in it, such as Fe or Hg2. A metalloid
// counts, since the table treats it as one.
pub fn Ion.metal(self) -> Element? {
  [term] = @spelling else return none
  if @charge > 0 and term.element.kind != :nonmetal { term.element } else { none }
}

fn has_whole_charges(ion: Ion) -> Bool { ion.charge % ion.metal_atoms() == 0 }

// A numeral gives the charge on each atom, so Hg2 with a charge of 2+ is mercury(I).
pub fn Ion.charge_per_atom(self) -> Int { @charge / @metal_atoms() }

// Any ion but a metal's counts as one unit.
pub fn Ion.metal_atoms(self) -> Count {
  if @metal() is none { 1 } else { @spelling[0].count }
}

pub fn Ion.is_same_metal(self, other: Ion) -> Bool {
  @metal() is not none and @metal() == other.metal()
}

pub spec fn charge_text(charge: Int) -> [u8] {
  claim not result.has('(')

  if charge < 0 { signed_decimal(-charge) + ['-'] } else { signed_decimal(charge) + ['+'] }
}

pub fn write_charge(charge: Int) -> Text {
  claim result.bytes == charge_text(charge)

  if charge < 0 { "{-charge}-" } else { "{charge}+" }
}

pub spec fn Ion.total_text(self, count: Int, total: Int) -> [u8] {
  signed_decimal(count)
    + " "
    + notation.terms_text(@spelling)
    + " at "
    + charge_text(@charge)
    + " is "
    + charge_text(total)
}

// Shows how a total charge comes about, as in "2 Fe at 3+ is 6+".
pub fn Ion.write_total(self, count: Count) -> Text {
  claim result.bytes == @total_text(count, count * @charge)
  claim not result.has('(')

  "{count} {@formula()} at {write_charge(@charge)} is {write_charge(count * @charge)}"
}

// Lists the charges that a metal's atoms can have, as in "2+ or 3+".
pub fn write_charges(cations: [Cation]) -> Text {
  claim not result.has('(')

  cations.map(cation => cation.charge_per_atom()).sorted().map(write_charge).join(" or ")
}

pub type Table {
  pub readonly cations: List<Cation> = [],
  pub readonly anions: List<Anion> = [],
  in_order: List<Ion> = [],  // both kinds, as the instructor listed them
}
  // A name, with its numeral, never means two ions.
  claim every i, a in @cations {
    every j, b in @cations {
      if i != j { are_apart(a, b) }
    }
  }
  claim every i, a in @anions {
    every j, b in @anions {
      if i != j { not share_a_name(a, b) }
    }
  }

spec fn share_a_name(a: Ion, b: Ion) -> Bool {
  b.answers_to(a.name.bytes) or any name in a.other_names { b.answers_to(name.bytes) }
}

// Only a metal has a name for several charges, and then it's the first name of each.
spec fn are_apart(a: Ion, b: Ion) -> Bool {
  if a.is_same_metal(b) {
    a.name == b.name and a.charge_per_atom() != b.charge_per_atom()
  } else {
    not share_a_name(a, b)
  }
}

// Whether the word is also the name of another positive ion, so that it needs a numeral.
pub spec fn Table.is_shared(self, word: [u8], cation: Cation) -> Bool {
  any other in @cations { other != cation and other.answers_to(word) }
}

// Whether a word and a numeral are a right name for the positive ion.
pub spec fn Table.is_name_of(self, cation: Cation, word: [u8], numeral: Numeral?) -> Bool {
  cation.answers_to(word) and match numeral {
    some(charge) => @is_shared(word, cation) and charge == cation.charge_per_atom()
    none => not @is_shared(word, cation)
  }
}

// The name that's written for a positive ion is a right one.
pub proof fn written_name_is_right(ion_table: Table, cation: Cation) {
  require ion_table.cations.has(cation)
  claim ion_table.is_name_of(cation, cation.name.bytes, ion_table.numeral(cation))
}

pub fn Table.new() -> Table { Table {} }

pub fn Table.cations_named(self, word: Str) -> List<Cation> {
  @cations.filter(cation => cation.is_named(word))
}

pub fn Table.ions_spelled(self, terms: [Term]) -> List<Ion> {
  @in_order.filter(ion => ion.spellings().any(spelling => spelling == terms))
}

pub fn Table.has_cation_named(self, word: Str) -> Bool {
  @cations.any(cation => cation.is_named(word))
}

pub fn Table.has_ions_named(self, positive: Str, negative: Str) -> Bool {
  @has_cation_named(positive) and @anions.any(anion => anion.is_named(negative))
}

// A metalloid counts as a metal if the table gives it a positive ion.
pub fn Table.is_metal(self, element: Element) -> Bool {
  element.kind == :metal or @cations.any(cation => cation.metal() == element)
}

// Says why an ion can't be in the table.
pub data Refusal { message: Text }

pub fn Table.add(edit self, take ion: Ion) {
  if ion.charge < 0 {
    for listed in @anions { check_apart(ion, listed) }
    @anions.push(ion)
    @in_order.push(ion)
    return
  }

  if not has_whole_charges(ion) {
    fail Refusal { message: "each atom of a metal needs a whole charge" }
  }

  if ion.names().any(name => name.has(' ')) {
    fail Refusal { message: "a positive ion's name has to be one word" }
  }

  for listed in @cations { check_apart(ion, listed) }
  @cations.push(ion)
  @in_order.push(ion)
}

// Returns a copy that lists the ion, in place of any with its formula or its name.
pub fn Table.with_ion(self, ion: Ion) -> Table {
  var changed = self
  changed.cations.retain(listed => not is_replaced_by(listed, ion))
  changed.anions.retain(listed => not is_replaced_by(listed, ion))
  changed.in_order.retain(listed => not is_replaced_by(listed, ion))
  changed.add(ion) catch refusal { panic("the ion still clashes: {refusal.message}") }
  changed
}

fn is_replaced_by(listed: Ion, ion: Ion) -> Bool {
  listed.charge.sign() == ion.charge.sign()
    and (share_a_spelling(listed, ion) or listed.is_named(ion.name))
}

// Fails unless a name, with its numeral, can tell the two ions apart.
fn check_apart(ion: Ion, listed: Ion) {
  claim if succeeds { are_apart(ion, listed) and are_apart(listed, ion) }

  if ion.is_same_metal(listed) {
    if ion.charge_per_atom() == listed.charge_per_atom() {
      fail Refusal { message: "{listed.name} is already listed with this charge" }
    }

    if ion.name != listed.name {
      fail Refusal { message: "each charge of this metal needs the same first name, {listed.name}" }
    }
  } else if ion.charge == listed.charge and share_a_spelling(ion, listed) {
    fail Refusal { message: "this ion is already listed, as {listed.name}" }
  } else if ion.names().first_where(name => listed.names().has(name)) is some(name) {
    fail Refusal {
      message: "{name} is already an ion's name, and only a metal has several charges",
    }
  }
}

fn share_a_spelling(a: Ion, b: Ion) -> Bool {
  a.spellings().any(spelling => b.spellings().has(spelling))
}

pub fn Table.numeral(self, cation: Cation) -> Numeral? {
  // There's a numeral exactly when the table gives the same metal another charge.
  claim (result is not none)
    == (cation.spelling is [term] and term.element.kind != :nonmetal and any other in @cations {
      other.spelling is [listed]
        and listed.element == term.element
        and other.charge / listed.count != cation.charge / term.count
    })

  // The numeral accounts for all of the ion's charge.
  claim if result is some(numeral) { numeral * cation.spelling[0].count == cation.charge }

  metal = try cation.metal()
  charge = cation.charge_per_atom()
  has_several = @cations.any(other => other.metal() == metal and other.charge_per_atom() != charge)
  if has_several { charge } else { none }
}
