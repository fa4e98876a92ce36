// Compares the search for capitals with trying both cases of every letter, on tables whose ions
// differ in little but their case.
import sim
import ./capitals
import ./elements { Element }
import ./formula_lookup
import ./helpers { name_or_refusal }
import ./ion_file
import ./ions { Table }
import ./model { Hydrate, counted }
import ./name_marking
import ./notation

table Listed  | formula: Str | rest: Str {
  cobalt      | "Co"         | "2+ cobalt"
  carbonyl    | "CO"         | "2+ carbonyl"
  cesium      | "Cs"         | "1+ cesium"
  calcium     | "Ca"         | "2+ calcium"
  tin         | "Sn"         | "2+ tin"
  scandium    | "Sc"         | "3+ scandium"
  nitrosyl    | "NO"         | "1+ nitrosyl"
  mixed       | "SCo"        | "1+ thiocobaltyl"
  hydrogen    | "H"          | "1+ hydrogen"
  oxide       | "O"          | "2- oxide"
  sulfide     | "S"          | "2- sulfide"
  iodide      | "I"          | "1- iodide"
  nitride     | "N"          | "3- nitride"
  silicide    | "Si"         | "4- silicide"
  cyanide     | "CN"         | "1- cyanide"
  thiocyanate | "SCN"        | "1- thiocyanate"
  carbonate   | "CO3"        | "2- carbonate"
  cobaltate   | "CoO2"       | "1- cobaltate"
  formate     | "HCOO"       | "1- formate"
}

// Generated lists are short, so a table is drawn by what it has, or by what it leaves out.
type Listing = just(List<Listed>) | all_but(List<Listed>)

fn Listing.ions(self) -> List<Listed> {
  Listed.all.filter(ion => match self {
    :just(some_ions) => some_ions.has(ion)
    :all_but(left_out) => not left_out.has(ion)
  })
}

fn Listing.load(self) -> Table {
  ion_file.parse(@ions().map(ion => "{ion.formula} {ion.rest}\n").join(""))
}

// Whether the formula is any metal and then a listed negative ion, with up to three of each.
fn Listing.is_metal_and_anion(self, formula: Str) -> Bool {
  anions = @ions().filter(ion => ion.rest.has('-'))
  ends = anions.flat_map(ion => [1, 2, 3].map(count => counted(ion.formula, count, false)))
  Element.all.filter(element => element.kind == :metal).any(metal => [1, 2, 3].any(count => {
    formula.strip_prefix(counted(metal.symbol, count, false)) is some(rest)
      and ends.any(end => end == rest)
  }))
}

// Returns one to three pieces, which are often a right formula.
fn draw_formula() -> Text {
  pieces = List.filled_by(sim.one_of([1, 2, 2, 2, 2, 3]), _ => {
    ion = sim.one_of(Listed.all).formula
    count = sim.one_of([1, 1, 1, 2, 3])
    counted(ion, count, count > 1 and ion.size > 1 and Sim.below(2) == 0)
  })

  pieces.join("")
}

// Returns each way to case the letters that can be read as symbols.
fn every_casing(formula: Str) -> List<Text> {
  var found: List<Text> = [""]
  for c in formula.lower_ascii().chars {
    found = found.flat_map(start => Set.of(["{start}{c}", "{start}{c.upper_ascii()}"]).keys())
  }

  found.filter(casing => (not notation.parse(casing).is_empty()) catch _ { false })
}

fn is_named(ion_table: Table, formula: Str) -> Bool {
  not name_or_refusal(ion_table, formula).has(':')
}

fn is_molecule(ion_table: Table, formula: Str) -> Bool {
  (formula_lookup.find(ion_table, formula).substance is :molecular(_)) catch _ { false }
}

// Returns none if I'm asked to type the capitals.
fn read_as(ion_table: Table, text: Str) -> Text? {
  capitals.put_in(ion_table, text) catch _ { none }
}

test "the capitals are those that trying every casing finds" (listing: Listing, water: Hydrate) {
  ion_table = listing.load()
  for _ in 0..10 {
    dry = draw_formula()
    ending = sim.one_of(["", water.draw_ending()]) + sim.one_of(["", "", "(aq)"])
    ways = every_casing(dry).map(casing => casing + ending)
    meant = ways.filter(way => capitals.means_something(ion_table, way))
    left = if meant.is_empty() { ways } else { meant }
    outcomes = Set.of(left.map(way => name_or_refusal(ion_table, way)))
    may_be_salt = left.any(way => is_molecule(ion_table, way))
      and every_casing(dry).any(casing => listing.is_metal_and_anion(casing))
    is_settled = not may_be_salt and (left.size == 1 or (meant.is_empty() and outcomes.size == 1))

    match read_as(ion_table, (dry + ending).lower_ascii()) {
      none => expect not is_settled
      some(formula) => {
        expect left.has(formula)

        // If no way means anything, only two of their refusals are compared.
        expect is_settled or (meant.is_empty() and not is_named(ion_table, formula))
      }
    }
  }
}

test "no formula that I might have meant is passed over for another" (listing: Listing) {
  ion_table = listing.load()
  for _ in 0..10 {
    dry = draw_formula()
    state = sim.one_of(["", "", "(aq)"])
    formula = read_as(ion_table, dry.lower_ascii() + state) else continue
    for other in every_casing(dry).map(casing => casing + state).filter(way => way != formula) {
      expect not is_named(ion_table, other)
      if is_named(ion_table, formula) {
        refusal = name_or_refusal(ion_table, other)
        expect not refusal.contains("settle") and not refusal.contains(" ion, and not a compound")
        expect not refusal.starts_with("brackets") and not refusal.starts_with("charge")
      }
    }
  }
}

// Returns each pair of nonmetals whose letters begin with a metal's symbol.
fn pairs_like_metals() -> List<Text> {
  metals = Set.of(
    Element.all.filter(element => element.kind == :metal).map(metal => metal.symbol.lower_ascii())
  )
  others = Element.all.filter(element => element.kind != :metal)
  others
    .flat_map(first => others.map(second => "{first.symbol}{second.symbol}"))
    .filter(pair => [1, 2].any(size => metals.has(pair[..size].lower_ascii())))
}

test "a molecule is read from small letters just when nothing else may have been meant" (
  listing: Listing,
) {
  ion_table = listing.load()
  ending = sim.one_of(["", ".2H2O"])
  for pair in pairs_like_metals() {
    dry = pair + sim.one_of(["", "", "2", "3"])
    if not is_molecule(ion_table, dry) { continue }
    is_open = every_casing(dry)
      .filter(casing => casing != dry)
      .any(
        other => listing.is_metal_and_anion(other)
          or capitals.means_something(ion_table, other + ending)
      )
    expect (read_as(ion_table, (dry + ending).lower_ascii()) == dry + ending) == not is_open
  }
}

test "brackets that are asked for get a formula in small letters named" (listing: Listing) {
  ion_table = listing.load()
  for cation in ion_table.cations {
    for anion in ion_table.anions.filter(anion => not anion.is_single_atom()) {
      (start, count) = (cation.formula(), sim.one_of([2, 3]))
      slip = read_as(ion_table, "{start}{anion.formula()}{count}".lower_ascii()) else continue
      if name_or_refusal(ion_table, slip).contains("put {anion.formula()} in brackets") {
        mended = read_as(ion_table, "{start}({anion.formula()}){count}".lower_ascii())
        expect mended is some(formula) and is_named(ion_table, formula)
      }
    }
  }
}

test "any text keeps all but its case, and one that was answered keeps that too" (
  listing: Listing,
  noise: Text,
) {
  ion_table = listing.load()
  formula = draw_formula()
  for text in [formula, formula.lower_ascii(), noise, "{formula}.{noise}".lower_ascii()] {
    read = read_as(ion_table, text)
    if read is some(cased) { expect cased.lower_ascii() == text.lower_ascii() }
    was_answered = (name_marking.mark_for_formula(ion_table, text, "salt").1.size > 0) catch _ {
      false
    }

    if was_answered or is_named(ion_table, text) { expect read == text }
  }
}
