import ./ion_file

fn formulas_for(line: Str) -> Text {
  all(ion_file.parse(line)).flat_map(acid => acid.formulas()).join(" ")
}

test formulas_for {
  "SO4 2- sulfate"                    => "H2SO4"
  "ClO, OCl - hypochlorite"           => "HClO HOCl"
  "C2H3O2, CH3COO - acetate"          => "HC2H3O2 C2H3O2H HCH3COO CH3COOH"
  "OOCCOO 2- oxalate"                 => "H2OOCCOO OOCCOOH2"
  "HCOO - formate"                    => "HCOOH"
  "HCOO, CHO2 - formate"              => "HCOOH HCHO2 CHO2H"
  "HCO2, CHO2 - formate"              => "HCHO2"
  "HgI4 2- iodomercurate"             => "H2HgI4"
  "HCO3 - bicarbonate"                => ""
  "HCO3 - bicarbonate, carbonic acid" => ""
  "OH - hydroxide"                    => ""
}

test "a formula that two acids share is refused, and both are listed" {
  ion_table = ion_file.parse("HCOO, CHO2 - formate\nCOOH - carbonite")
  expect from_formula(ion_table, "CHO2H")?.name.words == "formic acid"
  expect from_formula(ion_table, "HCOO") is none
  expect from_formula(ion_table, "HCOOH") fails Mistake { topic: :ion, message }
    and message == "the table doesn't settle whether this is formic acid or carbonous acid"
}

test "so is a name" {
  ion_table = ion_file.parse("ClO3 - chlorate\nClO4 - perchlorate, chloric acid, strong acid")
  expect from_name(ion_table, "strong acid").formula() == "HClO4"
  expect from_name(ion_table, "perchloric acid") fails Mistake { topic: :acid, .. }
  expect from_name(ion_table, "chloric acid") fails Mistake { topic: :ion, message }
    and message
      == "the table doesn't settle whether this is the acid of chlorate or the acid of perchlorate"
}
