import ./formula_lookup
import ./helpers { built_in }
import ./ion_file

fn marks(formula: Str, answer: Str) -> List<Mistake> {
  ion_table = built_in()
  mark(ion_table, formula_lookup.find(ion_table, formula), answer)
}

fn topics(formula: Str, answer: Str) -> Text {
  marks(formula, answer).map(mistake => mistake.topic.name).join(" ")
}

test topics {
  "Fe2(SO4)3", "Iron (III) sulfate"               => ""
  "Fe2(SO4)3", "ferric sulfate"                   => ""
  "Fe2(SO4)3", "ferrous sulfate"                  => "charge"
  "Fe2(SO4)3", "iron sulfate"                     => "charge"
  "Fe2(SO4)3", "iron(V) sulfate"                  => "charge"
  "Fe2(SO4)3", "iron(II) sulfide"                 => "charge ion"
  "Fe2(SO4)3", "cobalt(III) sulfate"              => "ion"
  "Fe2(SO4)3", "iron(III)"                        => "ion"
  "Fe2(SO4)3", "iron III sulfate"                 => "brackets"
  "Fe2(SO4)3", "diiron trisulfate"                => "prefix prefix"
  "Fe2(SO4)3", ""                                 => "notation"
  "NaCl", "sodium(I) chloride"                    => "charge"
  "NaCl", "sodium chlorine"                       => "ion"
  "K2CrO4", "potassium dichromate"                => "ion"
  "Hg2Cl2", "mercury(II) chloride"                => "charge"
  "CuSO4.5H2O", "copper(II) sulfate pentahydrate" => ""
  "CuSO4.5H2O", "copper(II) sulfate"              => "water"
  "CuSO4.5H2O", "copper(II) sulfate hexahydrate"  => "water"
  "HNO3", "Nitric  ACID"                          => ""
  "HNO3", "nitric"                                => "acid"
  "HNO3", "nitric(V) acid"                        => "charge"
  "H2C2O4.2H2O", "oxalic acid"                    => "water"
  "H2C2O4.2H2O", "acetic acid dihydrate"          => "ion"
  "CO", "carbon monoxide"                         => ""
  "CO", "carbon oxide"                            => "prefix"
  "CO", "monocarbon monoxide"                     => "prefix"
  "CO", "cobalt"                                  => "element element"
  "CO", "carbon(II) monoxide"                     => "charge"
  "N2O4", "nitrogen dioxide"                      => "prefix prefix"
  "N2O4", "dinitrogen tetraoxide"                 => ""
  "H2O", "water"                                  => ""
  "H2O", "dihydrogen monoxide"                    => ""
  "H2O", "hydrogen peroxide"                      => "element"
  "H2O", "hydrogen oxide"                         => "element"
  "H2O", "water vapor"                            => "element"
  "H2O", "water(II)"                              => "charge"
  "CH4", "dimethane"                              => "element"
  "NH3.H2O", "ammonia"                            => "water"
  "NH3.H2O", "ammonium(I) dihydrate"              => "element charge water"
  "H2O2", "dihydrogen dioxide"                    => ""
  "H2O2", "dihydrogen peroxide"                   => "prefix"
  "H2O2", "hydrogen dioxide"                      => "element"
  "H2S", "Hydrogen SULFIDE"                       => ""
  "H2S", "dihydrogen disulfide"                   => "prefix prefix"
  "H2S", "hydrogen"                               => "element"
  "H2S", "sulfide hydrogen"                       => "element element"
  "H2S", "hydrogen sulfide gas"                   => "element"
  "H2S", "hydrogen(I) sulfide"                    => "charge"
  "H2S", "dihydrogen(I) monosulfide"              => "charge"
  "H2S", "dihydrogen monosulfide monohydrate"     => "water"
  "H2S", "dihydrogen(I) sulfate monohydrate"      => "prefix element charge water"
}

test "a usual name's first word is explained like its second" {
  expect marks("SiC", "sulfur dicarbide").map(mistake => mistake.message) == [
    "the first element is silicon, written silicon here",
    "the usual name has no prefix, so write carbide",
  ]
}

test "the table's own name for a molecule with a usual name is right" {
  ion_table = ion_file.parse("H + hydrogen\nS 2- sulfide, sulphide")
  expect mark(ion_table, formula_lookup.find(ion_table, "H2S"), "hydrogen sulphide") == []
}

test "a mistake shows how the charge is worked out" {
  expect marks("Fe2(SO4)3", "iron(II) sulfite").map(mistake => mistake.message) == [
    "the sulfate comes to 6-, so each of the 2 iron atoms is 3+, not 2+",
    "SO4 is sulfate, but sulfite is SO3",
  ]
}
