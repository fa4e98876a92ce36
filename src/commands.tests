// Tries each command, by running the real main.
import server/scenarios { CommandResult }
import ./command_helpers { prints, refuses, run, run_with_file }

const small_table = "Fe 3+ iron\nCl 1- chloride\n"

test "a formula becomes a name, with a numeral only if the table calls for one" with scenarios {
  expect run("name 'Fe2(SO4)3'") == prints("iron(III) sulfate")
  expect run_with_file("name FeCl3 --ions table", small_table) == prints("iron chloride")
}

test "a name becomes a formula, with or without quotes" with scenarios {
  expect run("formula 'iron(III) sulfate'") == prints("Fe2(SO4)3")
  expect run("formula sodium chloride") == prints("NaCl")
  expect run("formula iron chloride")
    == refuses("charge: iron can be 2+ or 3+, so it needs a roman numeral")
}

test "the instructor's table replaces the built-in one" with scenarios {
  expect run("formula iron chloride", small_table) == prints("FeCl3")
  expect run_with_file("formula sodium chloride --ions table", small_table)
    == refuses("ion: sodium isn't a positive ion in the table")
  expect run("ions", small_table) == CommandResult { stdout: small_table }
}

test "a table that can't be read is reported" with scenarios {
  expect run("--ions absent ions") == refuses("\"absent\": no such file or folder")
  expect run("ions", "Na 1+ sodium\nCl chloride\n") == refuses(
    "line 2 of the table: expected a formula, a charge and a name, as in: SO4 2- sulfate"
  )
}

test "a student's formula is marked, and a faulty question is refused" with scenarios {
  expect run("check-formula 'iron(III) sulfate' 'Fe2(SO4)3'") == prints("Correct")
  expect run("check-formula 'iron(III) sulfate' FeSO4") == CommandResult {
    exit_code: 1,
    stdout: "Wrong\n  charge: your formula has iron as 2+, but the name says 3+\nThe formula is Fe2(SO4)3\n",
  }

  expect run("check-formula sodium Na") == refuses("ion: the negative ion is missing")
}

test "a student's name is marked" with scenarios {
  expect run("check-name NaCl sodium chloride") == prints("Correct")
  expect run("check-name NaClO3 sodium chlorite") == CommandResult {
    exit_code: 1,
    stdout: "Wrong\n  ion: ClO3 is chlorate, but chlorite is ClO2\nThe name is sodium chlorate\n",
  }
}

test "--explain shows the working" with scenarios {
  expect run("name --explain 'Fe2(SO4)3.9H2O'") == prints("""
    iron(III) sulfate nonahydrate
      sulfate is SO4, with a charge of 2-
      the sulfate comes to 6-, so each of the 2 iron atoms is 3+
      iron can be 2+ or 3+, so a numeral says which
      the attached water is 9 H2O (nonahydrate)
    """)
  expect run("name -e K2O") == prints("""
    potassium oxide
      potassium is K, with a charge of 1+
      oxide is O, with a charge of 2-
      the charges cancel: 2 K at 1+ is 2+, and 1 O at 2- is 2-
      potassium has only one charge, so it takes no numeral
    """)
  expect run("formula -e cupric nitrate") == prints("""
    Cu(NO3)2
      copper(II) is Cu, with a charge of 2+
      nitrate is NO3, with a charge of 1-
      the charges cancel: 1 Cu at 2+ is 2+, and 2 NO3 at 1- is 2-
      NO3 goes in brackets, since it's a group and there's more than one
    """)
  expect run("name -e N2O5") == prints("""
    dinitrogen pentoxide
      neither element is a metal, so prefixes count the atoms
      dinitrogen is 2 N
      pentoxide is 5 O
    """)
  expect run("formula -e ammonia") == prints("""
    NH3
      neither element is a metal, so prefixes count the atoms
      nitrogen is 1 N
      trihydride is 3 H
      its usual name is ammonia
    """)
}

test "a table's lines may end in a carriage return alone" with scenarios {
  lines = "# week 3\rK 1+ potassium\rHCOO 1- formate\r"
  expect run("name HCOOK", lines) == prints("potassium formate")
  expect run("ions", lines) == prints("# week 3\nK 1+ potassium\nHCOO 1- formate")
}
