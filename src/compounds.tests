import ./ion_file

fn built_in() -> Table { ion_file.parse(ion_file.built_in_text()) }

fn expect_pair(ion_table: Table, formula: Str, name: Str) {
  expect from_formula(ion_table, formula).name(ion_table) == name
  expect from_name(ion_table, name).formula() == formula
}

test "attached water is translated both ways" {
  ion_table = built_in()
  expect_pair(ion_table, "CuSO4·5H2O", "copper(II) sulfate pentahydrate")
  expect_pair(ion_table, "Na2CO3·H2O", "sodium carbonate monohydrate")
  expect_pair(ion_table, "CaSO4·½H2O", "calcium sulfate hemihydrate")
  expect_pair(ion_table, "Al2(SO4)3·18H2O", "aluminum sulfate octadecahydrate")
}

test "every pair of built-in ions comes back from its name and from its formula" {
  ion_table = built_in()
  var read_as_oxides = List<Text>()
  for cation in ion_table.cations {
    for anion in ion_table.anions {
      compound = Compound { salt: Salt(cation, anion), water: :dry }
      expect from_name(ion_table, compound.name(ion_table)) == compound
      read_back = from_formula(ion_table, compound.formula())
      if read_back != compound {
        expect anion.name == "peroxide" and read_back.name(ion_table).ends_with("(IV) oxide")
        read_as_oxides.push(compound.formula())
      }
    }
  }

  expect read_as_oxides == ["TiO2", "VO2", "CrO2", "MnO2", "SnO2", "PtO2", "PbO2"]
}
