import ./helpers { built_in, name_or_refusal }
import ./ion_file

fn name_with(table_text: Str, formula: Str) -> Text {
  name_or_refusal(ion_file.parse(table_text), formula)
}

fn name_of(formula: Str) -> Text { name_or_refusal(built_in(), formula) }

test name_of {
  "Fe2(SO4)3"   => "iron(III) sulfate"
  "FeSO4"       => "iron(II) sulfate"
  "CoCO3"       => "cobalt(II) carbonate"
  "NH4NO3"      => "ammonium nitrate"
  "(NH4)2Cr2O7" => "ammonium dichromate"
  "KMnO4"       => "potassium permanganate"
  "Pb(CH3COO)2" => "lead(II) acetate"
  "Hg2Cl2"      => "mercury(I) chloride"
  "PbO2"        => "lead(IV) oxide"
  "CrO2"        => "chromium(IV) oxide"
  "BaO2"        => "barium peroxide"
  "FeCl5"       => "charge: the chloride comes to 5-, so iron would be 5+, but it can only be 2+ or 3+"
  "NaCl2"       => "charge: the chloride comes to 2-, so sodium would be 2+, but it can only be 1+"
  "Fe3O4"       => "charge: the oxide comes to 8-, which can't be shared evenly among 3 iron ions"
  "Ca2S2"       => "subscript: the charges balance, but the subscripts aren't in lowest terms"
  "HgCl"        => "charge: the chloride comes to 1-, so mercury would be 1+, and that ion is written Hg2"
  "CaOH2"       => "brackets: for more than one hydroxide ion, put OH in brackets, with the subscript outside"
  "CH3COO2Pb"   => "brackets: for more than one acetate ion, put C2H3O2 in brackets, with the subscript outside"
  "NH42SO4"     => "brackets: for more than one ammonium ion, put NH4 in brackets, with the subscript outside"
  "K2(S2O8)"    => "ion: what follows potassium isn't a negative ion in the table"
  "NH42S2O8"    => "ion: what follows ammonium isn't a negative ion in the table"
  "Ca2S2O8"     => "ion: what follows calcium isn't a negative ion in the table"
  "CH3COO3Pb"   => "ion: what follows lead isn't a negative ion in the table"
  "Ca2O4"       => "charge: the oxide comes to 8-, so calcium would be 4+, but it can only be 2+"
  "Ca(Cl)2"     => "brackets: chloride is a single atom, so it takes no brackets"
  "Na(OH)"      => "brackets: there's only one hydroxide ion, so it takes no brackets"
  "Ba(O)2"      => "brackets: there's only one peroxide ion, so it takes no brackets"
  "Pb(O)2"      => "brackets: oxide is a single atom, so it takes no brackets"
  "ClNa"        => "ion: the positive ion is written first"
  "Na2SO5"      => "ion: what follows sodium isn't a negative ion in the table"
  "COCl2"       => "ion: the formula doesn't begin with a positive ion from the table"
  "Co"          => "ion: that's the element cobalt, and not a compound"
}

test "a formula with two equally good readings is refused" {
  text = "Cu + copper\nCu 2+ copper\nMnO4 - permanganate\nMnO4 2- manganate"
  expect name_with(text, "CuMnO4")
    == "ion: the table doesn't settle whether this is copper(I) permanganate or copper(II) manganate"
  expect name_with(text, "Cu2MnO4") == "copper(I) manganate"
}
