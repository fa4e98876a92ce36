// Looks up each ion of a drawn table, as a student would, by running the real main.
import server/scenarios
import ./command_helpers { prints, prints_with_remarks, refuses, run }
import ./model { choices }

// Every table has these, so that VO2 is also an oxide, and MnO4 nearly a peroxide.
const common_lines = "V 4+ vanadium\nMn 4+ manganese\nHg2 2+ mercury\nO 2- oxide\nO2 2- peroxide\n"

table Group    | formulas: Str    | charge: Str {
  nitronium    | "NO2"            | "1+"
  nitrite      | "NO2"            | "1-"
  ammonium     | "NH4, H4N"       | "1+"
  pervanadyl   | "VO2"            | "1+"
  hypochlorite | "ClO, OCl"       | "1-"
  permanganate | "MnO4"           | "1-"
  manganate    | "MnO4"           | "2-"
  acetate      | "C2H3O2, CH3COO" | "1-"
  fluoroxenon  | "XeF, FXe"       | "1+"
}

table compound_name(formula: Str) -> Str? {
  "NO2" => "nitrogen dioxide"
  "NH4" => "nitrogen tetrahydride"
  "H4N" => "tetrahydrogen mononitride"
  "VO2" => "vanadium oxide"
  "ClO" => "chlorine monoxide"
  "OCl" => "oxygen monochloride"
  "XeF" => "xenon monofluoride"
  else  => none
}

fn expect_lookup(lines: Str, formula: Str, matches: [Group]) {
  name = compound_name(formula) else {
    refusal = refuses("ion: that's the {matches[0].name} ion, and not a compound")
    expect run("name {formula}", lines) == refusal
    expect run("check-name {formula} {matches[0].name}", lines) == refusal
    return
  }

  remarks = matches.map(ion => "with a charge of {ion.charge}, that would be the {ion.name} ion")
  expect run("name {formula}", lines) == prints_with_remarks(name, remarks)
  expect run("check-name {formula} {name}", lines) == prints("Correct")

  // With water, the ion isn't the whole formula.
  expect run("name {formula}.H2O", lines) == prints("{name} monohydrate")
}

test "an ion that I look up is named, in the table's order" (drawn: List<Group>) with scenarios {
  listed = Set.of(drawn).keys()
  lines = common_lines + listed.map(ion => "{ion.formulas} {ion.charge} {ion.name}\n").join("")
  for formula in Set.of(listed.flat_map(ion => choices(ion.formulas))) {
    expect_lookup(lines, formula, listed.filter(ion => choices(ion.formulas).has(formula)))
  }
}

test "an ion of one element, or in brackets, isn't taken for a lone ion" with scenarios {
  (formula, refusal) = each(
    ("O2", "ion: that's the element oxygen, and not a compound"),
    ("Hg2", "ion: that's the element mercury, and not a compound"),
    ("NNN", "ion: the formula doesn't begin with a positive ion from the table"),
    ("(SCN)", "ion: the formula doesn't begin with a positive ion from the table"),
    ("SCN.H2O", "ion: the formula doesn't begin with a positive ion from the table"),
    (" S₂CN ", "ion: that's the other ion, and not a compound"),
  )
  lines = common_lines + "NNN - azide\nSCN - thiocyanate\nS2CN - other"
  expect run("name '{formula}'", lines) == refuses(refusal)
}

test "an ion that's also two compounds is refused for the tie" with scenarios {
  lines = "Cu + copper\nCu 2+ copper\nMnO4 - permanganate\nMnO4 2- manganate\nCuMnO4 - odd"
  expect run("name CuMnO4", lines) == refuses(
    "ion: the table doesn't settle whether this is copper(I) permanganate or copper(II) manganate"
  )
}
