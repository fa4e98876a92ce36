// Questions and answers that are just one of the table's ions.
import sim
import server/scenarios
import ./command_helpers { marks_wrong, prints, prints_with_remarks, refuses, run }
import ./compounds { Compound }
import ./helpers { built_in, formula_marks }
import ./hydrates { Water }
import ./model { choices }
import ./name_lookup
import ./notation
import ./salts { Salt }

// Every table has these, so that VO2 is also an oxide, and MnO4 nearly a peroxide.
const common_lines = "V 4+ vanadium\nMn 4+ manganese\nHg2 2+ mercury\nO 2- oxide\nO2 2- peroxide\n"

table Group    | formulas: Str    | charge: Str {
  nitronium    | "NO2"            | "1+"
  nitrite      | "NO2"            | "1-"
  ammonium     | "NH4, H4N"       | "1+"
  pervanadyl   | "VO2"            | "1+"
  hypochlorite | "ClO, OCl"       | "1-"
  permanganate | "MnO4"           | "1-"
  manganate    | "MnO4"           | "2-"
  acetate      | "C2H3O2, CH3COO" | "1-"
  fluoroxenon  | "XeF, FXe"       | "1+"
}

table compound_name(formula: Str) -> Str? {
  "NO2" => "nitrogen dioxide"
  "NH4" => "nitrogen tetrahydride"
  "H4N" => "tetrahydrogen mononitride"
  "VO2" => "vanadium oxide"
  "ClO" => "chlorine monoxide"
  "OCl" => "oxygen monochloride"
  "XeF" => "xenon monofluoride"
  else  => none
}

fn expect_lookup(lines: Str, formula: Str, matches: [Group]) {
  name = compound_name(formula) else {
    refusal = refuses("ion: that's the {matches[0].name} ion, and not a compound")
    expect run("name {formula}", lines) == refusal
    expect run("check-name {formula} {matches[0].name}", lines) == refusal
    return
  }

  remarks = matches.map(ion => "with a charge of {ion.charge}, that would be the {ion.name} ion")
  expect run("name {formula}", lines) == prints_with_remarks(name, remarks)
  expect run("check-name {formula} {name}", lines) == prints("Correct")

  // With water, the ion isn't the whole formula.
  expect run("name {formula}.H2O", lines) == prints("{name} monohydrate")
}

test "an ion that I look up is named, in the table's order" (drawn: List<Group>) with scenarios {
  listed = Set.of(drawn).keys()
  lines = common_lines + listed.map(ion => "{ion.formulas} {ion.charge} {ion.name}\n").join("")
  for formula in Set.of(listed.flat_map(ion => choices(ion.formulas))) {
    expect_lookup(lines, formula, listed.filter(ion => choices(ion.formulas).has(formula)))
  }
}

test "an ion of one element, or in brackets, isn't taken for a lone ion" with scenarios {
  (formula, refusal) = each(
    ("O2", "ion: that's the element oxygen, and not a compound"),
    ("Hg2", "ion: that's the element mercury, and not a compound"),
    ("NNN", "ion: the formula doesn't begin with a positive ion from the table"),
    ("(SCN)", "ion: the formula doesn't begin with a positive ion from the table"),
    ("SCN.H2O", "ion: the formula doesn't begin with a positive ion from the table"),
    (" S₂CN ", "ion: that's the other ion, and not a compound"),
  )
  lines = common_lines + "NNN - azide\nSCN - thiocyanate\nS2CN - other"
  expect run("name '{formula}'", lines) == refuses(refusal)
}

test "an ion that's also two compounds is refused for the tie" with scenarios {
  lines = "Cu + copper\nCu 2+ copper\nMnO4 - permanganate\nMnO4 2- manganate\nCuMnO4 - odd"
  expect run("name CuMnO4", lines) == refuses(
    "ion: the table doesn't settle whether this is copper(I) permanganate or copper(II) manganate"
  )
}

test "a formula that's one of the table's ions is said to be that ion" with scenarios {
  not_a_compound = refuses("ion: that's the permanganate ion, and not a compound")
  expect run("name NO2") == prints_with_remarks("nitrogen dioxide", [
    "with a charge of 1-, that would be the nitrite ion",
  ])
  expect run("name MnO4") == not_a_compound
  expect run("check-name MnO4 permanganate") == not_a_compound
  expect run("check-name SO4 sulfur tetroxide") == prints("Correct")
}

test "an answer that's just the negative ion is told only about its metal" with scenarios {
  expect run("check-formula 'potassium chromate' CrO4") == marks_wrong(
    ["ion: the formula should begin with potassium, which is K"],
    "The formula is K2CrO4",
  )
}

test "a negative ion that begins with the compound's own metal is read as that metal's oxide" {
  ion_table = built_in()
  wanted = name_lookup.find(ion_table, "chromium(III) chromate")
  expect formula_marks(ion_table, wanted, "CrO4") == [
    "ion: O is oxide, but chromate is CrO4",
    "subscript: the charges don't cancel: 1 Cr at 3+ is 3+, but 4 O at 2- is 8-",
  ]
}

test "if I leave out the positive ion, my negative ion isn't blamed" (water: Water, given: Water) {
  // With hydrogen listed, HSO4 looks like a salt too, and OH like one that's backwards.
  ion_table = built_in(sim.one_of(["", "H + hydrogen"]))
  cation = sim.one_of(ion_table.cations)
  for anion in ion_table.anions {
    wanted = Compound { substance: :ionic(Salt(cation, anion)), water }
    for spelling in anion.spellings() {
      answer = notation.write_terms(spelling) + given.formula_ending()
      lines = formula_marks(ion_table, wanted, answer)
      line = "ion: the formula should begin with {cation.name}, which is {cation.formula()}"
      if spelling[0].element.name == cation.name {
        expect not lines.is_empty() and not lines.has(line)
      } else {
        expect lines == [line] + hydrates.mark(water, given).map(mistake => mistake.text())
      }
    }
  }
}
