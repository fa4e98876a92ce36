import ./helpers { built_in }
import ./ion_file
import ./name_lookup

fn marks(name: Str, answer: Str) -> List<Mistake> {
  ion_table = built_in()
  mark(ion_table, name_lookup.find(ion_table, name), answer)
}

fn topics(name: Str, answer: Str) -> Text {
  marks(name, answer).map(mistake => mistake.topic.name).join(" ")
}

test topics {
  "iron(III) sulfate", "Fe₂(SO₄)₃"                   => ""
  "iron(III) sulfate", "Fe2(SO3)3"                   => "ion"
  "iron(III) sulfate", "Fe2(SO5)3"                   => "ion"
  "iron(III) sulfate", "Ir2(SO4)3"                   => "ion"
  "iron(III) sulfate", "(SO4)3Fe2"                   => "ion"
  "iron(III) sulfate", "FeSO4"                       => "charge"
  "iron(III) sulfate", "FeSO3"                       => "charge ion"
  "iron(III) sulfate", "Fe3(SO4)2"                   => "subscript"
  "iron(III) sulfate", "Fe4(SO4)6"                   => "subscript"
  "iron(III) sulfate", "Fe2SO43"                     => "brackets"
  "iron(III) sulfate", "Fe2S3O12"                    => "brackets"
  "iron(III) sulfate", "Fe2S(O4)3"                   => "brackets"
  "iron(III) sulfate", "(Fe)2(SO4)3"                 => "brackets"
  "iron(III) sulfate", "Fe2(SO4"                     => "brackets"
  "iron(III) sulfate", ""                            => "notation"
  "calcium hydroxide", "CaOH"                        => "subscript"
  "calcium hydroxide", "CaOH3"                       => "subscript brackets"
  "calcium nitrate", "CaNO22"                        => "ion brackets"
  "calcium nitrate", "CaNO23"                        => "ion"
  "calcium chloride", "Ca(Br)3"                      => "ion subscript brackets"
  "sodium sulfate", "NH42SO4"                        => "ion brackets"
  "calcium hypochlorite", "CaClO2"                   => "brackets"
  "calcium hypochlorite", "(CaOCl)2"                 => "brackets"
  "sodium hypochlorite", "NaClO3"                    => "ion"
  "calcium oxide", "CaO2"                            => "subscript"
  "copper(II) oxide", "Cu2O2"                        => "subscript"
  "lead(II) oxide", "PbO2"                           => "charge"
  "sodium peroxide", "NaO"                           => "subscript"
  "sodium peroxide", "Na2O"                          => "ion"
  "mercury(I) chloride", "HgCl"                      => "subscript"
  "mercury(I) chloride", "HgCl2"                     => "charge"
  "sodium chloride", "NaKCl"                         => "ion"
  "sodium acetate", "NaCH3COO"                       => ""
  "sodium acetate", "NaCH3CoO"                       => "symbol"
  "sodium acetate", "CH3COOK"                        => "ion"
  "sodium chloride", "CH3COONa"                      => "ion"
  "lead(II) acetate", "CH3(COO)2Pb"                  => "brackets"
  "sodium acetate", "CH3COOIr"                       => "ion ion"
  "cobalt(II) chloride", "COCl2"                     => "symbol"
  "copper(II) sulfate pentahydrate", "CuSO4.5H2O"    => ""
  "copper(II) sulfate pentahydrate", "Cu2SO4"        => "charge water"
  "copper(II) sulfate pentahydrate", "Cu2SO4.5H2O"   => "charge"
  "copper(II) sulfate pentahydrate", "CuSO4H2O.5H2O" => "ion"
  "copper(II) sulfate pentahydrate", "Cu2SO4(H₂O)₅ " => "water"
  "copper(II) sulfate pentahydrate", "cuso4.4h2o"    => "symbol water"
  "copper(II) sulfate pentahydrate", "CuSO3.5h2o"    => "symbol"
  "copper(II) sulfate pentahydrate", "cuso4.5h20"    => "water"
  "copper(II) sulfate", "CuSO45H2O"                  => "ion"
  "nitric acid", "HNO3 (aq) "                        => ""
  "hydrochloric acid", "HCl"                         => ""
  "hypochlorous acid", "HOCl"                        => ""
  "acetic acid", "CH3COOH(aq)"                       => ""
  "oxalic acid dihydrate", "H2C2O4.2H2O(aq)"         => ""
  "oxalic acid dihydrate", "H2C2O4(aq)"              => "water"
  "oxalic acid dihydrate", "H2C2O42H2O(aq)"          => "water"
  "oxalic acid dihydrate", "H2C2O4(aq).2H2O"         => "notation"
  "hydrochloric acid", "HCl(g)"                      => "notation"
  "hydrochloric acid", "(aq)"                        => "notation"
  "hydrogen chloride", "HCl(aq)"                     => "notation"
  "hydrochloric acid", "HCL(aq)"                     => "symbol"
  "hydrochloric acid", "NaCl(aq)"                    => "ion"
  "hydrochloric acid", "ClH"                         => "ion"
  "sulfuric acid", "H2S"                             => "ion"
  "sulfuric acid", "HSO4"                            => "subscript"
  "sulfuric acid", "H2(SO4)"                         => "brackets"
  "carbonic acid", "HHCO3"                           => "ion"
  "carbon monoxide", "CO"                            => ""
  "carbon monoxide", "Co"                            => "symbol"
  "carbon monoxide", "OC"                            => "element"
  "dinitrogen tetroxide", "NO2"                      => "subscript subscript"
  "carbon dioxide", "C(O)2"                          => "brackets"
}

test "a mistake says what was written and what was needed" {
  expect marks("sodium sulfate", "NaSO3").map(mistake => mistake.message) == [
    "SO3 is sulfite, but sulfate is SO4",
    "the charges don't cancel: 1 Na at 1+ is 1+, but 1 SO3 at 2- is 2-",
  ]
}

test "a second spelling is right, even if only its case sets it apart from the first" {
  ion_table = ion_file.parse("Na + sodium\nCoCO, COCo - carbonylcobaltate")
  wanted = name_lookup.find(ion_table, "sodium carbonylcobaltate")
  expect mark(ion_table, wanted, each("NaCoCO", "NaCOCo")) == []
}

test "a wrong number of atoms in an ion isn't blamed on the brackets or the balance" {
  (name, answer, ending) = each(
    ("potassium perchlorate", "KClO5", "perchlorate, which is ClO4"),
    ("calcium chlorate", "Ca(ClO5)2", "chlorate, which is ClO3"),
    ("potassium dichromate", "K2Cr2O8", "dichromate, which is Cr2O7"),
    ("manganese(II) oxalate", "MnC2O6", "oxalate, which is C2O4"),
  )
  expect marks(name, answer).map(mistake => mistake.text())
    == ["ion: the formula should end with {ending}"]
}

test "an ion of one element isn't taken for another because of its brackets" {
  (name, answer) = each(
    ("mercury(I) chloride", "(Hg)2Cl2"),
    ("mercury(I) phosphate", "(Hg)6(PO4)2"),
    ("sodium peroxide", "Na2(O)2"),
  )
  expect topics(name, answer) == "brackets"
}

test "an acid's hydrogen is hydrogen at 1+, whatever the table lists" {
  listed = each("", "H + proton", "H3O + hydrogen", "H 2+ hydrogen", "H - hydrogen")
  ion_table = ion_file.parse("{listed}\nNa + sodium\nSO4 2- sulfate")
  found = mark(ion_table, name_lookup.find(ion_table, "sulfuric acid"), "NaSO4")
  expect found.map(mistake => mistake.message) == [
    "Na is sodium, but hydrogen is H",
    "the charges don't cancel: 1 Na at 1+ is 1+, but 1 SO4 at 2- is 2-",
  ]
}

test "a spelling that begins with hydrogen takes none in front" {
  ion_table = ion_file.parse(each("HCOO - formate", "H + hydrogen\nHCOO - formate"))
  wanted = name_lookup.find(ion_table, "formic acid")
  expect mark(ion_table, wanted, "HCOOH") == []
  expect mark(ion_table, wanted, "HHCOO").map(mistake => mistake.text())
    == ["ion: that spelling of formate begins with hydrogen, so it takes none in front"]
}
