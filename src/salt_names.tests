import ./helpers { built_in }

fn formula_of(name: Str) -> Text {
  ion_table = built_in()
  parse(ion_table, wording.parse(ion_table, name)).formula() catch mistake { mistake.text() }
}

test formula_of {
  "iron(III) sulfate"            => "Fe2(SO4)3"
  "ferric sulfate"               => "Fe2(SO4)3"
  "calcium oxide"                => "CaO"
  "lead(IV) oxide"               => "PbO2"
  "calcium hydroxide"            => "Ca(OH)2"
  "ammonium phosphate"           => "(NH4)3PO4"
  "sodium bicarbonate"           => "NaHCO3"
  "calcium dihydrogen phosphate" => "Ca(H2PO4)2"
  "sodium peroxide"              => "Na2O2"
  "mercury(I) chloride"          => "Hg2Cl2"
  "mercury(I) phosphate"         => "(Hg2)3(PO4)2"
  "mercury(II) chloride"         => "HgCl2"
  "iron(V) oxide"                => "charge: iron can be 2+ or 3+, but not 5+"
  "sodium(I) chloride"           => "charge: sodium has only one charge in the table, so it takes no numeral"
  "chloride sodium"              => "ion: chloride isn't a positive ion in the table"
  "sodium chlorine"              => "ion: chlorine isn't a negative ion in the table"
  "sodium"                       => "ion: the negative ion is missing"
}
