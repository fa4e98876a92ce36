// States in formulas and in names. Those after attached water are in hydrates.tests.
import sim
import server/scenarios
import ./command_helpers { marks_wrong, prints, refuses, run }
import ./draw_helpers { draw_compounds }
import ./helpers { built_in, formula_or_refusal, name_marks }
import ./hydrates { Water }

test is_at_end {
  "NaCl(s)", :in_formula    => true
  "NaCl (aq) ", :in_formula => true
  "Na2(S)", :in_formula     => false
  "NaCl( s )", :in_formula  => false
  "Na(s)Cl", :in_formula    => false
  "water (G)", :in_name     => true
  "water ( aq ) ", :in_name => true
  "water (a q)", :in_name   => false
  "water aq)", :in_name     => false
  "5H2O( S )", :after_water => true
}

test "only the last (aq) is stripped, or else every state" {
  expect strip_aqueous("HCl(aq) (aq) ") == "HCl(aq) "
  expect strip_aqueous(each("HCl", "HCl(g)", "HCl(AQ)")) is none
  expect strip_all(" nacl(s) (aq) ") == " nacl"
}

test "sulfur in brackets isn't taken for a state" with scenarios {
  expect run("check-formula 'sodium sulfide' 'Na2(S)'") == marks_wrong(
    ["brackets: sulfide is a single atom, so it takes no brackets"],
    "The formula is Na2S",
  )
}

test "any acid's formula may end in (aq), in any spelling" with scenarios {
  formula = each("CH3COOH(aq)", "CH3COOH", " HC₂H₃O₂ (aq) ", "CH3CO2H")
  expect run("name '{formula}'") == prints("acetic acid")
}

test "a state anywhere else is still a mistake" with scenarios {
  formula = each("NaCl(aq)", "H2O(aq)", "NH3(aq)", "HCl(g)", "HCl(aq)(aq)", "H2C2O4(aq).2H2O")
  expect run("name '{formula}'") == refuses("notation: leave out the state, such as (aq)")
}

test "a name that ends in a state is told to leave it out" with scenarios {
  line = "notation: leave out the state, such as (aq)"
  expect run("check-name 'HCl(aq)' 'hydrochloric acid (aq)'")
    == marks_wrong([line], "The name is hydrochloric acid")
  expect run(each("formula 'copper(II) sulfate (s)'", "check-formula 'water(l)' H2O"))
    == refuses(line)
}

test "any name that ends in a state is told only that" (water: Water, noise: Text) {
  ion_table = built_in()
  line = "notation: leave out the state, such as (aq)"
  for wanted in draw_compounds(ion_table, water) {
    state = sim.one_of(["(s)", " (l)", " (g) ", " (aq)", "(AQ)", " ( s )\u{a0}"])
    name = sim.one_of([wanted.name(ion_table), noise]) + state
    expect name_marks(ion_table, wanted, name) == [line]
    expect formula_or_refusal(ion_table, name) == line
  }
}
