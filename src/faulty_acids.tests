import ./helpers { built_in, refusal_of }

fn answer_to(formula: Str) -> Text {
  refusal_of(built_in("HCOO - formate\nH3O + hydronium"), formula) else "named"
}

test answer_to {
  "H3SO4"      => "charge: the sulfate comes to 2-, which can't be shared evenly among 3 hydrogen ions"
  "H3SO4(aq)"  => "charge: the sulfate comes to 2-, which can't be shared evenly among 3 hydrogen ions"
  "HS(aq)"     => "charge: the sulfide comes to 2-, so hydrogen would be 2+, but it can only be 1+"
  "HS"         => "named"
  "H2(NO3)2"   => "subscript: the charges balance, but the subscripts aren't in lowest terms"
  "H2(SO4)"    => "brackets: there's only one sulfate ion, so it takes no brackets"
  "H2NO32"     => "ion: what follows hydrogen isn't a negative ion in the table"
  "CrO4H2"     => "ion: the positive ion is written first"
  "HBrO"       => "ion: what follows hydrogen isn't a negative ion in the table"
  "HBrO(aq)"   => "ion: what follows hydrogen isn't a negative ion in the table"
  "CH4COOH"    => "ion: what follows hydrogen isn't a negative ion in the table"
  "HHCOO"      => "ion: that spelling of formate begins with hydrogen, so it takes none in front"
  "HCL(aq)"    => "symbol: no element has the symbol L (letter case matters)"
  "HSO4"       => "ion: that's the hydrogen sulfate ion, and not a compound"
  "HOH"        => "ion: the formula doesn't begin with a positive ion from the table"
  "HHCO3"      => "ion: the formula doesn't begin with a positive ion from the table"
  "H2"         => "ion: that's the element hydrogen, and not a compound"
  "H3OXe"      => "ion: what follows hydronium isn't a negative ion in the table"
  "HCOO3Pb"    => "ion: what follows lead isn't a negative ion in the table"
  "H3OCl(aq)"  => "notation: leave out the state, such as (aq)"
  "H2Te(aq)"   => "notation: leave out the state, such as (aq)"
  "NaHCO3(aq)" => "notation: leave out the state, such as (aq)"
  "HCOONa(aq)" => "notation: leave out the state, such as (aq)"
  "HCO3Na(aq)" => "notation: leave out the state, such as (aq)"
  "NaCl2(aq)"  => "notation: leave out the state, such as (aq)"
}
