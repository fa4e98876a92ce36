// Compares the program with a plain model of molecules. Like the model of ionic compounds, it works
// on strings, and calls none of the program's code.
import sim
import ./formula_lookup
import ./formula_marking
import ./ion_file
import ./mistakes { Mistake }
import ./model { Hydrate, Listing }
import ./name_lookup
import ./name_marking

// Each case is named as the element is in the first place.
pub table Nonmetal | symbol: Str | ide: Str {
  hydrogen         | "H"         | "hydride"
  oxygen           | "O"         | "oxide"
  carbon           | "C"         | "carbide"
  nitrogen         | "N"         | "nitride"
  sulfur           | "S"         | "sulfide"
  silicon          | "Si"        | "silicide"
  chlorine         | "Cl"        | "chloride"
  iodine           | "I"         | "iodide"
  arsenic          | "As"        | "arsenide"
}

// `short` is the prefix without the vowel that it may lose.
pub table Prefix | count: Int | short: Str {
  mono           | 1          | "mon"
  di             | 2          | "di"
  tri            | 3          | "tri"
  tetra          | 4          | "tetr"
  penta          | 5          | "pent"
  hexa           | 6          | "hex"
  hepta          | 7          | "hept"
  octa           | 8          | "oct"
  nona           | 9          | "non"
  deca           | 10         | "dec"
}

table usual_name(formula: Str) -> Str? {
  "H2O"  => "water"
  "NH3"  => "ammonia"
  "CH4"  => "methane"
  "H2O2" => "hydrogen peroxide"
  "HCl"  => "hydrogen chloride"
  "HI"   => "hydrogen iodide"
  "H2S"  => "hydrogen sulfide"
  "SiC"  => "silicon carbide"
  else   => none
}

pub data Binary { first: Nonmetal, first_prefix: Prefix, second: Nonmetal, second_prefix: Prefix }
  where first != second

pub fn Binary.formula(self) -> Text {
  model.counted(@first.symbol, @first_prefix.count, false)
    + model.counted(@second.symbol, @second_prefix.count, false)
}

// Returns every right name. The first is the one that's written.
pub fn Binary.names(self) -> List<Text> {
  start = if @first_prefix == :mono { "" } else { @first_prefix.name }
  var starts: List<Str> = [start]
  if @first is :oxygen | :arsenic and @first_prefix != :mono { starts.push(@first_prefix.short) }
  ends: List<Str> = match @second {
    :oxygen => [@second_prefix.short, @second_prefix.name]
    :arsenic => [@second_prefix.name, @second_prefix.short]
    else => [@second_prefix.name]
  }

  full = starts.flat_map(one => ends.map(other => "{one}{@first.name} {other}{@second.ide}"))
  names: List<Text> = if usual_name(@formula()) is some(usual) { ["{usual}"] + full } else { full }
  names + names.filter(name => name.contains("sulf")).map(name => name.replace("sulf", "sulph"))
}

fn expect_translation(listing: Listing, molecule: Binary, water: Hydrate) {
  ion_table = ion_file.parse(listing.text())
  named = formula_lookup.find(ion_table, molecule.formula() + water.draw_ending())
  expect named.name(ion_table) == molecule.names()[0] + water.word
  for name in molecule.names() {
    expect name_lookup.find(ion_table, name + water.word).formula()
      == molecule.formula() + water.written
  }
}

// Keeps each of a molecule's four parts three times in four.
fn draw_near(molecule: Binary) -> Binary {
  first = mostly(molecule.first, Nonmetal.all)
  second = mostly(molecule.second, Nonmetal.all)
  if first == second { return molecule }
  Binary {
    first,
    first_prefix: mostly(molecule.first_prefix, Prefix.all),
    second,
    second_prefix: mostly(molecule.second_prefix, Prefix.all),
  }
}

fn mostly<T: Copy>(kept: T, others: [T]) -> T {
  if Sim.below(4) > 0 { kept } else { sim.one_of(others) }
}

fn expect_marking(listing: Listing, molecule: Binary, water: Hydrate) {
  ion_table = ion_file.parse(listing.text())
  wanted = formula_lookup.find(ion_table, molecule.formula() + water.written)
  for (given, given_water) in [(molecule, water), (draw_near(molecule), water.draw_near())] {
    is_right = given == molecule and given_water == water
    formula = given.formula() + given_water.draw_ending()
    expect formula_marking.mark(ion_table, wanted, formula).is_empty() == is_right
    for name in given.names() {
      expect name_marking.mark(ion_table, wanted, name + given_water.word).is_empty() == is_right
    }
  }
}

test "a molecule is translated and marked as the model says" (
  molecule: Binary,
  question: model.Question,
) {
  expect_translation(question.listing(), molecule, question.water)
  expect_marking(question.listing(), molecule, question.water)
}

// A drawn molecule seldom has a usual name.
test "so is a molecule that has a usual name" (question: model.Question) {
  (first, first_prefix, second, second_prefix): (Nonmetal, Prefix, Nonmetal, Prefix) = sim.one_of([
    (Nonmetal.hydrogen, Prefix.di, Nonmetal.oxygen, Prefix.mono),
    (:nitrogen, :mono, :hydrogen, :tri),
    (:carbon, :mono, :hydrogen, :tetra),
    (:hydrogen, :di, :oxygen, :di),
    (:hydrogen, :mono, :chlorine, :mono),
    (:hydrogen, :mono, :iodine, :mono),
    (:hydrogen, :di, :sulfur, :mono),
    (:silicon, :mono, :carbon, :mono),
  ])
  molecule = Binary { first, first_prefix, second, second_prefix }
  expect usual_name(molecule.formula()) is not none
  expect_translation(question.listing(), molecule, question.water)
  expect_marking(question.listing(), molecule, question.water)
}

test "a metalloid that the table makes a metal is in no molecule" (molecule: Binary) {
  ion_table = ion_file.parse("As 3+ arsenic\nSi 4+ silicon")
  is_ionic = [molecule.first, molecule.second].any(element => element is :arsenic | :silicon)
  if not is_ionic {
    expect formula_lookup.find(ion_table, molecule.formula()).name(ion_table) == molecule.names()[0]
    return
  }

  expect formula_lookup.find(ion_table, molecule.formula()) fails Mistake { .. }
  expect name_lookup.find(ion_table, sim.one_of(molecule.names())) fails Mistake { .. }
}
