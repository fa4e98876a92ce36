// Names that are spelled with sulph in place of sulf.
import server/scenarios
import ./acid_commands { prints, run }

test "a name may be spelled with sulph, and is still written with sulf" with scenarios {
  (command, line) = each(
    ("check-name H2SO4 'sulphuric acid'", "Correct"),
    ("check-name SO2 'sulphur dioxide'", "Correct"),
    ("check-formula 'sodium thiosulphate' Na2S2O3", "Correct"),
    ("formula 'sulphur hexafluoride'", "SF6"),
    ("name H2SO4", "sulfuric acid"),
  )
  expect run(command) == prints(line)
}
