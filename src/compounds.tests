import ./formula_lookup
import ./helpers { built_in }
import ./name_lookup

test "every pair of built-in ions comes back from its name and from its formula" {
  ion_table = built_in()
  var read_as_oxides = List<Text>()
  for cation in ion_table.cations {
    for anion in ion_table.anions {
      compound = Compound { substance: :ionic(Salt(cation, anion)), water: :dry }
      expect name_lookup.find(ion_table, compound.name(ion_table)) == compound
      read_back = formula_lookup.find(ion_table, compound.formula())
      if read_back != compound {
        expect anion.name == "peroxide" and read_back.name(ion_table).ends_with("(IV) oxide")
        read_as_oxides.push(compound.formula())
      }
    }
  }

  expect read_as_oxides == ["TiO2", "VO2", "CrO2", "MnO2", "SnO2", "PtO2", "PbO2"]
}
