// Names that are spelled with sulph in place of sulf.
import sim
import server/scenarios
import ./acid_names
import ./acids
import ./command_helpers { prints, refuses, run }
import ./formula_lookup
import ./helpers { built_in }
import ./ion_file
import ./name_lookup
import ./name_marking
import ./salt_names

test "a name may be spelled with sulph, and is still written with sulf" with scenarios {
  (command, line) = each(
    ("check-name H2SO4 'sulphuric acid'", "Correct"),
    ("check-name SO2 'sulphur dioxide'", "Correct"),
    ("check-formula 'sodium thiosulphate' Na2S2O3", "Correct"),
    ("formula 'sulphur hexafluoride'", "SF6"),
    ("name H2SO4", "sulfuric acid"),
  )
  expect run(command) == prints(line)
}

test "every built-in name with sulf means the same with sulph" {
  ion_table = built_in()
  of_salts = ion_table.cations.flat_map(cation => {
    start = salt_names.cation_name(ion_table, cation)
    ion_table.anions.flat_map(anion => anion.names().map(end => "{start} {end}"))
  })

  of_acids =
    acids.all(ion_table).flat_map(acid => acid_names.of(acid.anion).map(name => "{name.words}"))
  for name in (of_salts + of_acids).filter(name => name.contains("sulf")) {
    wanted = name_lookup.find(ion_table, name)
    respelled = name.replace("sulf", "sulph")
    expect name_lookup.find(ion_table, respelled) == wanted
    expect name_marking.mark(ion_table, wanted, respelled) == []
    expect not wanted.name(ion_table).contains("sulph")
  }
}

test "a molecule's name gets the same labels in either spelling, right or wrong" (_seed: Int) {
  ion_table = ion_file.parse(sim.one_of(["", "H + hydrogen\nS 2- sulfide", "S 2- sulphide"]))
  wanted = formula_lookup.find(ion_table, sim.one_of(["SO2", "S2Cl2", "CS2", "H2S", "H2S2"]))
  first = sim.one_of(["", "mono", "di"]) + sim.one_of(["sulfur", "carbon", "hydrogen"])
  second = sim.one_of(["", "mono", "di"]) + sim.one_of(["sulfide", "sulfate", "oxide", "chloride"])
  answer = "{first} {second}"
  labels = [answer, answer.replace("sulf", "sulph")].map(
    spelled => name_marking.mark(ion_table, wanted, spelled).map(mistake => mistake.topic)
  )
  expect labels[0] == labels[1]
}

test "sulph doesn't turn a salt's name into a molecule's" with scenarios {
  (lines, name, expected) = each(
    ("H3O + hydrogen\nS 2- sulphide", "hydrogen sulphide", prints("(H3O)2S")),
    ("H + hydrogen\nS 2- sulfide", "hydrogen sulphide", prints("H2S")),
    ("H + hydrogen\nS2 2- disulphide", "hydrogen disulphide", prints("H2S2")),
    (
      "H + hydrogen\nS2 2- disulfide",
      "hydrogen disulphide",
      refuses("ion: disulphide isn't a negative ion in the table"),
    ),
  )
  expect run("formula {name}", lines) == expected
}
