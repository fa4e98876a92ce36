// Asks about acids, by running the real main.
import server/scenarios { CommandResult }
import ./command_helpers {
  marks_wrong, prints, prints_with_acid, prints_with_remarks, refuses, run,
}

test "an acid is translated both ways, with (aq) only if its formula has another name"
    with scenarios {
  (formula, name) = each(
    ("HNO3", "nitric acid"),
    ("HClO", "hypochlorous acid"),
    ("H3AsO4", "arsenic acid"),
    ("H2C2O4·2H2O", "oxalic acid dihydrate"),
    ("H2S(aq)", "hydrosulfuric acid"),
    ("HCl·½H2O(aq)", "hydrochloric acid hemihydrate"),
  )
  expect run("name '{formula}'") == prints(name)
  expect run("formula {name}") == prints(formula)
}

test "an acid is written with (aq) if a salt has its formula" with scenarios {
  expect run("formula nitric acid", "H 1+ hydrogen\nNO3 1- nitrate\n") == prints("HNO3(aq)")
}

test "so it is if two salts have it, and the tie is still refused" with scenarios {
  lines = "H + hydrogen\nHCOO - formate\nHCO + formyl\nOH - hydroxide"
  (command, expected) = each(
    ("formula formic acid", prints("HCOOH(aq)")),
    ("name 'HCOOH(aq)'", prints("formic acid")),
    (
      "name HCOOH",
      refuses("ion: the table doesn't settle whether this is formyl hydroxide or hydrogen formate"),
    ),
  )
  expect run(command, lines) == expected
}

test "with (aq), a molecule that has an acid's ions is refused as a faulty acid" with scenarios {
  expect run("name 'H2Cl(aq)'") == refuses(
    "charge: the chloride comes to 1-, which can't be shared evenly among 2 hydrogen ions"
  )
}

test "a name that no acid has is refused" with scenarios {
  name = each("hydronitric acid", "bicarbonic acid", "hydrohydroxic acid", "acid")
  expect run("formula '{name}'") == refuses("acid: no ion in the table gives that acid")
  expect run("formula 'nitric(V) acid'") == refuses("charge: an acid's name takes no numeral")
}

test "an acid's name in the table replaces the rule's, and doesn't name the ion" with scenarios {
  lines = "Na + sodium\nC4H4O6 2- tartrate, tartaric acid\nHSO4 - odd acid"
  (command, expected) = each(
    ("name H2C4H4O6", prints("tartaric acid")),
    ("formula tartric acid", refuses("acid: no ion in the table gives that acid")),
    ("formula sodium tartaric acid", refuses("acid: no ion in the table gives that acid")),
    ("formula sodium odd acid", prints("NaHSO4")),
  )
  expect run(command, lines) == expected
}

test "no formula is written for an acid if it wouldn't be named as that acid" with scenarios {
  lines = "HCOO - formate\nCOOH - carbonite\nClO3 - chlorate, potate\nClO4 - other, chloric acid"
  (command, refusal) = each(
    (
      "formula formic acid",
      "the table doesn't settle whether this is formic acid or carbonous acid",
    ),
    ("name 'HCOOH(aq)'", "the table doesn't settle whether this is formic acid or carbonous acid"),
    ("formula potic acid", "with this table, another compound is also named chloric acid"),
    ("name HClO4", "with this table, another compound is also named chloric acid"),
  )
  expect run(command, lines) == refuses("ion: {refusal}")
}

test "an acid's name is refused if another acid has its formula" with scenarios {
  expect run("formula 'formic acid'", "Na 1+ sodium\nHCOO 1- formate\nCOOH 1- carbonite\n")
    == refuses("ion: the table doesn't settle whether this is formic acid or carbonous acid")
}

test "an acid's formula that's also an ion's is named, and the ion is mentioned" with scenarios {
  lines = "HPO3 2- phosphite\nPO3 - metaphosphate"
  expect run("name 'HPO3(aq)'", lines) == prints("metaphosphoric acid")
  expect run("name HPO3", lines) == prints_with_remarks("metaphosphoric acid", [
    "with a charge of 2-, that would be the phosphite ion",
  ])
}

test "--explain shows an acid's ion, its charges and the rule for its ending" with scenarios {
  expect run("name -e H2SO3") == prints("""
    sulfurous acid
      sulfite is SO3, with a charge of 2-
      the charges cancel: 2 H at 1+ is 2+, and 1 SO3 at 2- is 2-
      sulfite gives sulfurous acid, since -ite becomes -ous
    """)
  expect run("formula -e hydrazoic acid monohydrate", "N3 - azide, hydrazoic acid") == prints("""
    HN3·H2O(aq)
      azide is N3, with a charge of 1-
      the charges cancel: 1 H at 1+ is 1+, and 1 N3 at 1- is 1-
      the table says that azide gives hydrazoic acid
      the attached water is 1 H2O (monohydrate)
    """)
}

test "a wrong formula for an acid gets a salt's lines, and its (aq) isn't blamed" with scenarios {
  expect run("check-formula 'phosphoric acid' 'H2PO4(aq)'") == marks_wrong(
    ["subscript: the charges don't cancel: 2 H at 1+ is 2+, but 1 PO4 at 3- is 3-"],
    "The formula is H3PO4",
  )
  expect run("check-formula 'hydrochloric acid' HClO3")
    == marks_wrong(["ion: ClO3 is chlorate, but chloride is Cl"], "The formula is HCl(aq)")
}

test "without (aq), a formula keeps its other name, and the acid is mentioned" with scenarios {
  (formula, name, acid) = each(
    ("HCl", "hydrogen chloride", "hydrochloric acid"),
    ("HCl.2H2O", "hydrogen chloride dihydrate", "hydrochloric acid dihydrate"),
    ("HNO3", "hydrogen nitrate", "nitric acid"),
    ("HN3", "hydrogen trinitride", "hydrazoic acid"),
  )
  lines = "H + hydrogen\nCl - chloride\nNO3 - nitrate\nN3 - azide, hydrazoic acid"
  expect run("name {formula}", lines) == prints_with_acid(name, acid)
  expect run("check-name {formula} {each(name, acid)}", lines) == prints("Correct")
}

test "a wrong name is marked against the acid if it has the word acid" with scenarios {
  (answer, line, name) = each(
    (
      "sulfuric acid",
      "ion: S is sulfide, but sulfuric acid comes from sulfate",
      "hydrosulfuric acid",
    ),
    (
      "ACID sulfide",
      "acid: S is sulfide, which gives hydrosulfuric acid, since -ide becomes hydro- and -ic",
      "hydrosulfuric acid",
    ),
    ("hydrosulfuric acid.", "notation: \".\" doesn't belong in a name", "hydrosulfuric acid"),
    (
      "hydrogen antacid",
      "element: the second element is sulfur, written sulfide here",
      "hydrogen sulfide",
    ),
  )
  expect run("check-name H2S '{answer}'") == marks_wrong([line], "The name is {name}")
}

test "with (aq), the formula's other name is wrong" with scenarios {
  answer = each("hydrogen chloride", "hydrogen monochloride")
  expect run("check-name 'HCl(aq)' {answer}")
    == marks_wrong(["acid: with (aq), it's named as an acid"], "The name is hydrochloric acid")
}

test "any other wrong words get the rule that gives the name, if there is one" with scenarios {
  expect run("check-name HNO2 hydronitrous acid") == marks_wrong(
    ["acid: NO2 is nitrite, which gives nitrous acid, since -ite becomes -ous"],
    "The name is nitrous acid",
  )
  expect run("check-name 'HNO3(aq)' hydrogen nitrate") == marks_wrong(
    ["acid: NO3 is nitrate, which gives nitric acid, since -ate becomes -ic"],
    "The name is nitric acid",
  )
  expect run("check-name H2C4H4O6 tartric acid", "C4H4O6 2- tartrate, tartaric acid")
    == marks_wrong(
      ["acid: C4H4O6 is tartrate, which gives tartaric acid"],
      "The name is tartaric acid",
    )
}

test "lines about a numeral and about water follow the one about the words" with scenarios {
  expect run("check-name 'HCl.H2O(aq)' hydrochloric acid") == marks_wrong(
    ["water: your answer has no water, but the compound has 1 H2O (monohydrate)"],
    "The name is hydrochloric acid monohydrate",
  )
  expect run("check-name 'HCl(aq)' 'hydrogen(I) chloride monohydrate'") == marks_wrong(
    [
      "acid: with (aq), it's named as an acid",
      "charge: an acid's name takes no numeral",
      "water: your answer has 1 H2O (monohydrate), but the compound has no water",
    ],
    "The name is hydrochloric acid",
  )
}

test "a numeral gets the line of the compound that the answer is marked against" with scenarios {
  for_acid = "charge: an acid's name takes no numeral"
  expect run("check-name HNO3 'nitric(V) acid'")
    == marks_wrong([for_acid], "The name is nitric acid")
  expect run("check-name HCl 'hydrochloric(I) acid'")
    == marks_wrong([for_acid], "The name is hydrochloric acid")
  expect run("check-name HCl 'hydrogen(I) chloride'") == marks_wrong(
    ["charge: a molecule has no ions, so its name takes no numeral"],
    "The name is hydrogen chloride",
  )
}

test "the acids are listed in the table's order" with scenarios {
  lines = """
    Na 1+ sodium
    Cl 1- chloride
    O 2- oxide
    OH 1- hydroxide
    CN 1- cyanide
    SO3 2- sulphite, sulfite
    HCO3 1- bicarbonate
    PO4 3- phosphate
    HCOO 1- formate
    N3 1- azide
    C4H4O6 2- tartrate, tartaric acid
    """
  expect run("acids", lines) == prints("""
    HCl(aq) hydrochloric acid
    HCN(aq) hydrocyanic acid
    H2SO3 sulphurous acid
    H3PO4 phosphoric acid
    HCOOH formic acid
    H2C4H4O6 tartaric acid
    """)
}

test "an acid that doesn't translate both ways isn't listed" with scenarios {
  lines = each(
    "",
    "HCOO - formate\nCOOH - carbonite",
    "ClO3 - chlorate\nClO4 - perchlorate, chloric acid",
    "Na + sodium\nHSO4 - odd acid\nN3 - azide, sodium odd acid",
  )
  expect run("acids", lines) == CommandResult {}
}

test "a tie between acids leaves a formula's other name alone, and refuses the acid's"
    with scenarios {
  lines = "Cl - chloride\nClO3 - hydrochlorate"
  (command, expected) = each(
    ("name HCl", prints("hydrogen chloride")),
    ("check-name HCl hydrogen chloride", prints("Correct")),
    (
      "check-name HCl hydrochloric acid",
      refuses("ion: with this table, another compound is also named hydrochloric acid"),
    ),
  )
  expect run(command, lines) == expected
}
