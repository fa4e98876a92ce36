// Names that begin with anhydrous.
import sim
import server/scenarios
import ./command_helpers { marks_wrong, prints, refuses, run }
import ./compounds { Compound }
import ./draw_helpers { draw_compounds, draw_insertion }
import ./helpers { built_in, formula_or_refusal, name_marks }
import ./hydrates { Water }
import ./name_marking

test "a name may begin with anhydrous, which says that there's no water" with scenarios {
  (command, expected) = each(
    ("check-name CuSO4 'anhydrous copper(II) sulphate'", prints("Correct")),
    ("formula 'anhydrous copper(II) sulfate'", prints("CuSO4")),
    ("check-formula 'anhydrous ammonia' NH3", prints("Correct")),
    (
      "check-name CuSO4.5H2O 'anhydrous copper(II) sulfate'",
      marks_wrong(
        ["water: your answer has no water, but the compound has 5 H2O (pentahydrate)"],
        "The name is copper(II) sulfate pentahydrate",
      ),
    ),
    (
      "formula 'anhydrous copper(II) sulfate pentahydrate'",
      refuses("water: anhydrous says that there's no water, but another word counts some"),
    ),
  )
  expect run(command) == expected
}

test "a table's own name that begins with anhydrous keeps its meaning" with scenarios {
  lines = """
    Na + sodium
    K + anhydrous
    PO4 3- phosphate
    P2O7 4- diphosphate, anhydrous phosphoric acid
    """
  (name, formula) = each(
    ("anhydrous phosphoric acid", "H4P2O7"),
    ("anhydrous phosphoric acid dihydrate", "H4P2O7·2H2O"),
    ("anhydrous phosphate", "K3PO4"),
  )
  expect run("formula {name}", lines) == prints(formula)
  expect run("name {formula}", lines) == prints(name)
  expect run("formula anhydrous sodium phosphate", lines) == prints("Na3PO4")
}

test "so does an acid's name that the rules make anhydrous" with scenarios {
  expect run("formula anhydrous acid", "NO2 - anhydrite") == prints("HNO2")
}

test "anhydrous doesn't hide a numeral that's out of place" with scenarios {
  expect run("check-name FeCl3 'anhydrous iron chloride(III)'") == marks_wrong(
    ["charge: a numeral goes right after the metal's name"],
    "The name is iron(III) chloride",
  )
}

test "anhydrous changes nothing about a name that counts no water, right or wrong" (water: Water) {
  ion_table = built_in()
  drawn = draw_compounds(ion_table, sim.one_of([Water.dry, water]))
  for wanted in drawn {
    right = Compound { ..sim.one_of([wanted, sim.one_of(drawn)]), water: :dry }.name(ion_table)
    slip = draw_insertion(right, sim.one_of(["(II)", "(2)", "(IIII)", "(l)", "II", "oxide"]))
    name = sim.one_of([right, slip])
    expect name_marks(ion_table, wanted, "Anhydrous {name}") == name_marks(ion_table, wanted, name)
    expect formula_or_refusal(ion_table, "anhydrous {name}") == formula_or_refusal(ion_table, name)
  }
}

test "anhydrous with a word that counts water is a slip of water" (water: Water, given: Water) {
  if given == :dry { return }
  ion_table = built_in()
  for wanted in draw_compounds(ion_table, sim.one_of([given, water])) {
    name = "anhydrous {Compound { ..wanted, water: given }.name(ion_table)}"
    expect name_marking.mark(ion_table, wanted, name).map(mistake => mistake.topic) == [:water]
    expect formula_or_refusal(ion_table, name).starts_with("water: ")
  }
}
