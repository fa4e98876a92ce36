// Molecules of two nonmetals, whose names count the atoms with prefixes.
import ./elements { Element }
import ./ions { Table }
import ./mistakes { Mistake }
import ./notation { Part, Term }
import ./prefixes { Prefixed }
import ./wording { NameParts }

pub data Atoms { element: Element, count: Prefixed }

pub type Molecule { pub readonly first: Atoms, pub readonly second: Atoms }
  // It has two elements, and can always be named.
  claim @first.element != @second.element and ide_name(@second.element) is not none

pub type Place = first | second

// What an element is called in the second place. The noble gases are never there.
table ide_name(element: Element) -> Str? {
  :hydrogen   => "hydride"
  :boron      => "boride"
  :carbon     => "carbide"
  :nitrogen   => "nitride"
  :oxygen     => "oxide"
  :fluorine   => "fluoride"
  :silicon    => "silicide"
  :phosphorus => "phosphide"
  :sulfur     => "sulfide"
  :chlorine   => "chloride"
  :germanium  => "germanide"
  :arsenic    => "arsenide"
  :selenium   => "selenide"
  :bromine    => "bromide"
  :antimony   => "antimonide"
  :tellurium  => "telluride"
  :iodine     => "iodide"
  :astatine   => "astatide"
  else        => none
}

pub fn Place.stem(self, element: Element) -> Str? {
  claim if result is some(stem) { mistakes.is_words(stem.bytes) and not stem.has(' ') }

  if self is :first { element.name } else { ide_name(element) }
}

// Textbooks don't use prefixes for these.
table Familiar | formula: Str | title: Str {
  water        | "H2O"        | "water"
  ammonia      | "NH3"        | "ammonia"
  methane      | "CH4"        | "methane"
  peroxide     | "H2O2"       | "hydrogen peroxide"
  fluoride     | "HF"         | "hydrogen fluoride"
  chloride     | "HCl"        | "hydrogen chloride"
  bromide      | "HBr"        | "hydrogen bromide"
  iodide       | "HI"         | "hydrogen iodide"
  sulfide      | "H2S"        | "hydrogen sulfide"
  selenide     | "H2Se"       | "hydrogen selenide"
  telluride    | "H2Te"       | "hydrogen telluride"
  nitride      | "BN"         | "boron nitride"
  carbide      | "SiC"        | "silicon carbide"
}

pub fn Molecule.parts(self) -> List<Part> {
  claim notation.parts_text(result) == @text()

  [@first, @second].map(atoms => Part.bare(Term { element: atoms.element, count: atoms.count }))
}

pub spec fn Atoms.text(self) -> [u8] { @element.symbol.bytes + notation.subscript_text(@count) }
pub spec fn Molecule.text(self) -> [u8] { @first.text() + @second.text() }

pub fn Molecule.formula(self) -> Text {
  claim result.bytes == @text()

  notation.write(@parts())
}

pub fn Molecule.name(self) -> Text {
  claim mistakes.is_words(result.bytes)

  @usual_name() else @prefix_name()
}

pub fn Molecule.usual_name(self) -> Text? {
  claim if result is some(name) { mistakes.is_words(name.bytes) }

  formula = @formula()
  Familiar.all.first_where(familiar => familiar.formula == formula)?.title
}

pub fn Molecule.prefix_name(self) -> Text {
  // A word has no spaces, so the name can only be divided between its two words.
  claim every name: NameParts {
    if name.is_worded_as(result.bytes) {
      name.first == word(:first, @first) and name.rest == word(:second, @second)
    }
  }

  "{word(:first, @first)} {word(:second, @second)}"
}

pub fn word(place: Place, atoms: Atoms) -> Text {
  proved require place.stem(atoms.element) is not none
  claim mistakes.is_words(result.bytes) and not result.has(' ')

  stem = place.stem(atoms.element) else panic("a molecule's second element has a name in -ide")
  if place is :first and atoms.count == 1 { return stem }
  prefix = prefixes.write(atoms.count)

  // The prefix loses an a or an o before oxide, as in monoxide and pentoxide.
  if stem == "oxide" and not prefix.ends_with("i") { return prefix[..prefix.size - 1] + stem }
  prefix + stem
}

// Returns none unless the formula is two nonmetals and nothing else.
pub fn from_parts(ion_table: Table, parts: [Part]) -> Molecule? {
  claim if succeeds and result is some(molecule) { molecule.parts() == parts }

  [:bare(first), :bare(second)] = parts else return none
  if ion_table.is_metal(first.element) or ion_table.is_metal(second.element) { return none }
  pair(atoms_of(first), atoms_of(second))
}

fn atoms_of(term: Term) -> Atoms {
  count = Prefixed.of(term.count)
    else fail Mistake(:subscript, "prefixes only count up to {prefixes.max_count} atoms")
  Atoms { element: term.element, count }
}

fn pair(first: Atoms, second: Atoms) -> Molecule {
  if first.element == second.element {
    fail Mistake(:element, "{first.element.name} is there twice")
  }

  if ide_name(second.element) is none {
    fail Mistake(:element, "{second.element.name} can't be the second element")
  }

  Molecule { first, second }
}

// One word of a name, such as "dinitrogen" or "oxide".
pub data Word { element: Element, prefix: Prefixed? }

// Sulphur and sulphide are accepted in a molecule's name, and never written.
pub fn with_sulf(text: Str) -> Text { text.replace("sulph", "sulf") }

pub fn read_word(place: Place, text: Str) -> Word? {
  spelled = with_sulf(text)
  for element in Element.all {
    stem = place.stem(element) else continue
    before = spelled.strip_suffix(stem) else continue
    if before.is_empty() { return Word { element, prefix: none } }
    if prefixes.parse_before(before, stem) is some(count) { return Word { element, prefix: count } }
  }

  none
}

// Returns none if the name isn't meant as a molecule's.
pub fn from_name(ion_table: Table, name: NameParts) -> Molecule? {
  // If the table itself has the name with sulph, it's the salt's, even if it's a usual name too.
  words = with_sulf(name.words())
  if words != name.words() and ion_table.has_ions_named(name.first, name.rest) { return none }

  familiar = Familiar.all.first_where(familiar => familiar.title == words)
  if familiar is some(found) and name.numeral is none {
    return from_parts(ion_table, notation.parse(found.formula))
  }

  first = try read_word(:first, name.first)
  is_salt = ion_table.has_ions_named(with_sulf(name.first), with_sulf(name.rest))
  if is_salt or ion_table.is_metal(first.element) { return none }

  // If the table lists hydrogen, then hydrogen bromite is meant as ionic, even if it lacks bromite.
  ending = read_word(:second, name.rest)
  if ending is none and not ion_table.cations_named(name.first).is_empty() { return none }

  if name.numeral is not none { fail numeral_mistake() }
  second = ending else fail Mistake(
    :element,
    "{name.first} isn't a positive ion in the table, so it needs a second nonmetal, ending in -ide",
  )
  if ion_table.is_metal(second.element) {
    fail Mistake(:element, "the table makes {second.element.name} a metal, so it takes no prefix")
  }

  if first.prefix == 1 { fail Mistake(:prefix, "mono is left off the first element") }
  count = second.prefix else fail Mistake(:prefix, "{name.rest} needs a prefix to count its atoms")
  pair(
    Atoms { element: first.element, count: first.prefix else 1 },
    Atoms { element: second.element, count },
  )
}

pub fn numeral_mistake() -> Mistake {
  Mistake(:charge, "a molecule has no ions, so its name takes no numeral")
}
