// These tests run the real main on a simulated machine.
import server/scenarios { CommandResult, run_command }

const small_table = "Fe 3+ iron\nCl 1- chloride\n"

fn with_tool(scene: fn()) {
  files = [("small", small_table), ("broken", "Na 1+ sodium\nCl chloride\n")]
  scenarios.run(main, autostart: false, files: files.map(x => (x.0, x.1.bytes)), scene)
}

fn prints(line: Str) -> CommandResult { CommandResult { stdout: "{line}\n" } }

fn refuses(message: Str) -> CommandResult {
  CommandResult { exit_code: 2, stderr: "formulas: {message}\n" }
}

test "a formula becomes a name, with a numeral only if the table calls for one" with scenarios {
  with_tool(() => {
    expect run_command("name 'Fe2(SO4)3'") == prints("iron(III) sulfate")
    expect run_command("name FeCl3 --ions small") == prints("iron chloride")
  })
}

test "a name becomes a formula, with or without quotes" with scenarios {
  with_tool(() => {
    expect run_command("formula 'iron(III) sulfate'") == prints("Fe2(SO4)3")
    expect run_command("formula sodium chloride") == prints("NaCl")
    expect run_command("formula iron chloride")
      == refuses("charge: iron can be 2+ or 3+, so it needs a roman numeral")
  })
}

test "the instructor's table replaces the built-in one" with scenarios {
  with_tool(() => {
    expect run_command("--ions small formula iron chloride") == prints("FeCl3")
    expect run_command("formula sodium chloride --ions small")
      == refuses("ion: sodium isn't a positive ion in the table")
    expect run_command("--ions small ions") == CommandResult { stdout: small_table }
  })
}

test "a table that can't be read is reported" with scenarios {
  with_tool(() => {
    expect run_command("--ions absent ions") == refuses("\"absent\": no such file or folder")
    expect run_command("--ions broken ions") == refuses(
      "line 2 of the table: expected a formula, a charge and a name, as in: SO4 2- sulfate"
    )
  })
}

test "a student's formula is marked, and a faulty question is refused" with scenarios {
  with_tool(() => {
    expect run_command("check-formula 'iron(III) sulfate' 'Fe2(SO4)3'") == prints("Correct")
    expect run_command("check-formula 'iron(III) sulfate' FeSO4") == CommandResult {
      exit_code: 1,
      stdout: "Wrong\n  charge: your formula has iron as 2+, but the name says 3+\nThe formula is Fe2(SO4)3\n",
    }

    expect run_command("check-formula sodium Na") == refuses("ion: the negative ion is missing")
  })
}

test "a student's name is marked" with scenarios {
  with_tool(() => {
    expect run_command("check-name NaCl sodium chloride") == prints("Correct")
    expect run_command("check-name NaClO3 sodium chlorite") == CommandResult {
      exit_code: 1,
      stdout: "Wrong\n  ion: ClO3 is chlorate, but chlorite is ClO2\nThe name is sodium chlorate\n",
    }
  })
}
