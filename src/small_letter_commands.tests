// Asks questions in small letters, by running the real main.
import server/scenarios { CommandResult }
import ./command_helpers { marks_wrong, prints, refuses, run }

fn read_as(formula: Str, result: CommandResult) -> CommandResult {
  CommandResult { ..result, stderr: "formulas: read as {formula}\n{result.stderr}" }
}

test "a formula in small letters is named, and I'm told how it was read" with scenarios {
  (formula, name) = each(
    ("NaCl", "sodium chloride"),
    ("MgSO4.7H2O", "magnesium sulfate heptahydrate"),
    ("CuSO4.5H2O", "copper(II) sulfate pentahydrate"),
    ("HBr(aq)", "hydrobromic acid"),
    ("N₂O₅", "dinitrogen pentoxide"),
  )
  expect run("name '{formula.lower_ascii()}'") == read_as(formula, prints(name))
}

test "the working is that of the formula with its capitals" with scenarios {
  expect run("name 'fe2(so4)3' --explain") == read_as("Fe2(SO4)3", prints("""
    iron(III) sulfate
      sulfate is SO4, with a charge of 2-
      the sulfate comes to 6-, so each of the 2 iron atoms is 3+
      iron can be 2+ or 3+, so a numeral says which
    """))
}

test "how it was read comes before any other remark" with scenarios {
  expect run("name hcl").stderr
    == "formulas: read as HCl\nformulas: in water, that would be hydrochloric acid\n"
  expect run("name so4").stderr
    == "formulas: read as SO4\nformulas: with a charge of 2-, that would be the sulfate ion\n"
}

test "a name is marked for a question in small letters" with scenarios {
  expect run("check-name feo 'iron(III) oxide'") == read_as(
    "FeO",
    marks_wrong(
      ["charge: the oxide comes to 2-, so the iron is 2+, not 3+"],
      "The name is iron(II) oxide",
    ),
  )
  expect run("check-name hcl hydrochloric acid") == read_as("HCl", prints("Correct"))
}

test "a faulty formula is refused as it is with its capitals, and no more" with scenarios {
  formula = each(
    "AlOH3",
    "NaCl2",
    "ClNa",
    "MnO4",
    "NaCl(s)",
    "H2Cl(aq)",
    "NaCl.0H2O",
    "Fe",
    // The rest can take their capitals in other ways too.
    "CuOH2",
    "CaNO32",
    "NaCO3",
    "HCO3",
    "Cu",
    "NaHCO4",
    "CuSO4(aq)",
    "CaS(aq)",
    "CoCl1",
    "CuSO4.5H20",
  )
  refusal = run("name '{formula}'")
  expect refusal.exit_code == 2
  expect run("name '{formula.lower_ascii()}'") == refusal
  expect run("check-name '{formula.lower_ascii()}' salt") == refusal
}

test "a question that's refused for its answer isn't said to be read" with scenarios {
  lines = "Cl - chloride\nBr - bromide, hydrochloric acid"
  refusal = run("check-name HCl nitric acid", lines)
  expect refusal.exit_code == 2
  expect run("check-name hcl nitric acid", lines) == refusal
}

test "other formulas, and a student's answer, get no capitals" with scenarios {
  expect run("name xq2")
    == refuses("symbol: a symbol begins with a capital letter, and x isn't one")
  expect run("name Nacl") == refuses("symbol: no element has the symbol Nacl (letter case matters)")
  expect run("check-formula 'sodium chloride' nacl") == marks_wrong(
    [
      "symbol: the letters are right, but not their case (Co is cobalt, and CO is carbon and oxygen)",
    ],
    "The formula is NaCl",
  )
}

test "I'm asked for the capitals if they'd have to be guessed" with scenarios {
  command = each("name co", "name cas", "check-name csi cesium iodide")
  expect run(command)
    == refuses("symbol: the capital letters could go in more than one way, so type them in")
}

test "I'm asked for the capitals even if the table lacks the metal that I meant" with scenarios {
  lines = "Na 1+ sodium\nK 1+ potassium\nCl 1- chloride\nI 1- iodide\nO 2- oxide\n"
  expect run(each("name csi", "check-name csi cesium iodide"), lines)
    == refuses("symbol: the capital letters could go in more than one way, so type them in")
}

test "a metal's symbol with no negative ion after it doesn't keep a molecule from its name"
    with scenarios {
  (formula, name) =
    each(("CO2", "carbon dioxide"), ("CS2", "carbon disulfide"), ("PB2", "phosphorus diboride"))
  expect run("name {formula.lower_ascii()}") == read_as(formula, prints(name))
}
