// Gives names with a word or a numeral too many, by running the real main.
import server/scenarios
import ./command_helpers { marks_wrong, refuses, run }

test "an acid's name takes no numeral, wherever it's put" with scenarios {
  line = "charge: an acid's name takes no numeral"
  name = each("sulfuric acid (VI)", "sulfuric VI acid", "sulfuric(VI) acid")
  expect run("check-name H2SO4 '{name}'") == marks_wrong([line], "The name is sulfuric acid")
  expect run("formula '{name}'") == refuses(line)
}

test "a word before the positive ion is blamed, and the numeral isn't" with scenarios {
  name = each("hydrated copper(II) sulfate", "hydrated cupric sulfate")
  expect run("check-name CuSO4.5H2O '{name}'") == marks_wrong(
    ["notation: leave out the word hydrated"],
    "The name is copper(II) sulfate pentahydrate",
  )
  expect run("formula '{name}'") == refuses("ion: hydrated isn't a positive ion in the table")
}

test "any other fault before a numeral on a metal is blamed on the ion" with scenarios {
  (name, line) = each(
    ("hydrated iron(II) sulfate", "ion: hydrated isn't a positive ion in the table"),
    ("sulfate of copper(II)", "ion: sulfate isn't a positive ion in the table"),
    ("sodium copper(II) sulfate", "ion: a name has just one positive ion, which comes first"),
    ("copper sulfate(II)", "charge: a numeral goes right after the metal's name"),
  )
  expect run("check-name CuSO4 '{name}'") == marks_wrong([line], "The name is copper(II) sulfate")
  expect run("formula '{name}'") == refuses(line)
}

test "of two faults around a numeral, the same one is always told" with scenarios {
  (name, line) = each(
    ("II copper sulfate(II)", "charge: a numeral goes right after the metal's name"),
    ("II copper(II) sulfate", "brackets: a numeral goes in round brackets"),
    ("sulfuric IIII acid", "brackets: a numeral goes in round brackets"),
    ("bogus(V) acid", "acid: no ion in the table gives that acid"),
    ("bogus acid(V)", "charge: an acid's name takes no numeral"),
  )
  expect run("formula '{name}'") == refuses(line)
}
