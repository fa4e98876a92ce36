// Looks up each ion of a drawn table, as a student would, by running the real main.
import server/scenarios { CommandResult, run_command }
import ./main
import ./model { choices }

// Every table has these, so that VO2 is also an oxide, and MnO4 nearly a peroxide.
const common_lines = "V 4+ vanadium\nMn 4+ manganese\nHg2 2+ mercury\nO 2- oxide\nO2 2- peroxide\n"

table Group    | formulas: Str    | charge: Str {
  nitronium    | "NO2"            | "1+"
  nitrite      | "NO2"            | "1-"
  ammonium     | "NH4, H4N"       | "1+"
  pervanadyl   | "VO2"            | "1+"
  hypochlorite | "ClO, OCl"       | "1-"
  permanganate | "MnO4"           | "1-"
  manganate    | "MnO4"           | "2-"
  acetate      | "C2H3O2, CH3COO" | "1-"
  fluoroxenon  | "XeF, FXe"       | "1+"
}

table compound_name(formula: Str) -> Str? {
  "NO2" => "nitrogen dioxide"
  "NH4" => "nitrogen tetrahydride"
  "H4N" => "tetrahydrogen mononitride"
  "VO2" => "vanadium oxide"
  "ClO" => "chlorine monoxide"
  "OCl" => "oxygen monochloride"
  "XeF" => "xenon monofluoride"
  else  => none
}

fn with_table(text: Str, scene: fn()) {
  scenarios.run(main.main, autostart: false, files: [("table", text.bytes)], scene)
}

fn run(command: Str) -> CommandResult { run_command("--ions table {command}") }

fn expect_lookup(formula: Str, matches: [Group]) {
  name = compound_name(formula) else {
    stderr = "formulas: ion: that's the {matches[0].name} ion, and not a compound\n"
    expect run("name {formula}") == CommandResult { exit_code: 2, stderr }
    expect run("check-name {formula} {matches[0].name}") == CommandResult { exit_code: 2, stderr }
    return
  }

  notes = matches.map(
    ion => "formulas: with a charge of {ion.charge}, that would be the {ion.name} ion\n"
  )
  expect run("name {formula}") == CommandResult { stdout: "{name}\n", stderr: notes.join("") }
  expect run("check-name {formula} {name}") == CommandResult { stdout: "Correct\n" }

  // With water, the ion isn't the whole formula.
  expect run("name {formula}.H2O") == CommandResult { stdout: "{name} monohydrate\n" }
}

test "an ion that I look up is named, in the table's order" (drawn: List<Group>) with scenarios {
  listed = Set.of(drawn).keys()
  lines = listed.map(ion => "{ion.formulas} {ion.charge} {ion.name}\n")
  with_table(common_lines + lines.join(""), () => {
    for formula in Set.of(listed.flat_map(ion => choices(ion.formulas))) {
      expect_lookup(formula, listed.filter(ion => choices(ion.formulas).has(formula)))
    }
  })
}

test "an ion of one element, or in brackets, isn't taken for a lone ion" with scenarios {
  (formula, refusal) = each(
    ("O2", "ion: that's the element oxygen, and not a compound"),
    ("Hg2", "ion: that's the element mercury, and not a compound"),
    ("NNN", "ion: the formula doesn't begin with a positive ion from the table"),
    ("(SCN)", "ion: the formula doesn't begin with a positive ion from the table"),
    ("SCN.H2O", "ion: the formula doesn't begin with a positive ion from the table"),
    (" S₂CN ", "ion: that's the other ion, and not a compound"),
  )
  with_table(common_lines + "NNN - azide\nSCN - thiocyanate\nS2CN - other", () => {
    expect run("name '{formula}'")
      == CommandResult { exit_code: 2, stderr: "formulas: {refusal}\n" }
  })
}

test "an ion that's also two compounds is refused for the tie" with scenarios {
  lines = "Cu + copper\nCu 2+ copper\nMnO4 - permanganate\nMnO4 2- manganate\nCuMnO4 - odd"
  with_table(lines, () => {
    expect run("name CuMnO4").stderr
      == "formulas: ion: the table doesn't settle whether this is copper(I) permanganate or copper(II) manganate\n"
  })
}
