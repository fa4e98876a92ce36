// Asks about HCN, by running the real main.
import server/scenarios { CommandResult }
import ./command_helpers { marks_wrong, prints, prints_with_acid, run }

test "HCN is hydrogen cyanide whenever it's an acid's formula" with scenarios {
  lines = each("CN - cyanide", "H + hydrogen\nCN - cyanide", "CN - nitrile, hydrocyanic acid")
  (command, expected) = each(
    ("name HCN", prints_with_acid("hydrogen cyanide", "hydrocyanic acid")),
    ("name 'HCN(aq)'", prints("hydrocyanic acid")),
    ("formula hydrogen cyanide", prints("HCN")),
    ("formula hydrocyanic acid", prints("HCN(aq)")),
    ("check-name HCN hydrogen cyanide", prints("Correct")),
    ("check-name HCN hydrocyanic acid", prints("Correct")),
    (
      "check-name HCN hydrogen cyanate",
      marks_wrong(["ion: CN is cyanide, not cyanate"], "The name is hydrogen cyanide"),
    ),
    (
      "check-name 'HCN(aq)' hydrogen cyanide",
      marks_wrong(["acid: with (aq), it's named as an acid"], "The name is hydrocyanic acid"),
    ),
    ("check-formula 'hydrogen cyanide' HCN", prints("Correct")),
    (
      "check-formula 'hydrogen cyanide' 'HCN(aq)'",
      marks_wrong(["notation: leave out the state, such as (aq)"], "The formula is HCN"),
    ),
    (
      "check-formula 'hydrogen cyanide' 'H(CN)'",
      marks_wrong(
        ["brackets: there's only one cyanide ion, so it takes no brackets"],
        "The formula is HCN",
      ),
    ),
  )
  expect run(command, lines) == expected
}

test "HCN has no name if it's no acid's formula" with scenarios {
  lines = each("Cl - chloride", "CN - nitrile", "CN 2- cyanide")
  expect run(each("name HCN", "formula hydrogen cyanide"), lines).exit_code == 2
}

test "a salt of the table's keeps HCN, and only that spelling needs (aq)" with scenarios {
  (lines, command, expected) = each(
    (
      "H + hydron\nCN - cyanide",
      "name HCN",
      prints_with_acid("hydron cyanide", "hydrocyanic acid"),
    ),
    ("H3O + hydrogen\nCN - cyanide", "formula hydrogen cyanide", prints("H3OCN")),
    ("NC, CN - cyanide", "formula hydrocyanic acid", prints("HNC")),
    ("NC, CN - cyanide", "name HCN", prints_with_acid("hydrogen cyanide", "hydrocyanic acid")),
  )
  expect run(command, lines) == expected
}

test "--explain shows the ions of hydrogen cyanide" with scenarios {
  expect run("formula -e hydrogen cyanide") == prints("""
    HCN
      hydrogen is H, with a charge of 1+
      cyanide is CN, with a charge of 1-
      the charges cancel: 1 H at 1+ is 1+, and 1 CN at 1- is 1-
    """)
}

test "hydrogen cyanide may have water, and be typed in small letters" with scenarios {
  expect run("name hcn.2h2o --explain") == CommandResult {
    stdout: """
      hydrogen cyanide dihydrate
        hydrogen is H, with a charge of 1+
        cyanide is CN, with a charge of 1-
        the charges cancel: 1 H at 1+ is 1+, and 1 CN at 1- is 1-
        the attached water is 2 H2O (dihydrate)

      """,
    stderr: """
      formulas: read as HCN.2H2O
      formulas: in water, that would be hydrocyanic acid dihydrate

      """,
  }
}

test "with (aq), hydrogen cyanide is known for the other name even with a numeral" with scenarios {
  expect run("check-name 'HCN(aq)' 'hydrogen cyanide (II)'") == marks_wrong(
    ["acid: with (aq), it's named as an acid", "charge: an acid's name takes no numeral"],
    "The name is hydrocyanic acid",
  )
}

test "a word before hydrogen cyanide is marked as one before a salt" with scenarios {
  expect run("check-name HCN liquid hydrogen cyanide")
    == marks_wrong(["notation: leave out the word liquid"], "The name is hydrogen cyanide")
}
