fn refusal_of(text: Str) -> Text {
  _ = parse(text) catch e { return "{e.line_number}: {e.message}" }
  "accepted"
}

fn numerals(text: Str) -> List<Int> {
  ion_table = parse(text)
  ion_table.cations.map(cation => ion_table.numeral(cation) else 0)
}

test "the built-in table is valid" { expect refusal_of(built_in_text()) == "accepted" }

test "a line may have other formulas and names, and a comment" {
  ion_table =
    parse("\u{feff}# Ions\r\n\r\nHCO3, HOCO2\t-1  Hydrogen  carbonate,bicarbonate # soda\r\n")
  [anion] = ion_table.anions else panic("expected one ion")
  expect anion.spellings().map(terms => notation.write_terms(terms)) == ["HCO3", "HOCO2"]
  expect anion.charge == -1
  expect anion.names() == ["hydrogen carbonate", "bicarbonate"]
}

test "a negative ion's later name that ends in the word acid is its acid's" {
  ion_table = parse("H + hydrogen, acid\nN3 - azo acid, Azoic  ACID, antacid, acid azide, acid")
  expect ion_table.cations[0].names() == ["hydrogen", "acid"]
  expect ion_table.anions[0].names() == ["azo acid", "antacid", "acid azide"]
  expect ion_table.anions[0].acid_names == ["azoic acid", "acid"]
}

test parse_charge {
  "2+"    => 2
  "+2"    => 2
  "+"     => 1
  "3−"    => -3
  "-"     => -1
  "2"     => none
  "0+"    => none
  "+2-"   => none
  "--"    => none
  "4000+" => none
}

test "only a metal with several charges has a numeral" {
  expect numerals("Fe 2+ iron\nNa + sodium\nNH4 + ammonium\nFe 3+ iron") == [2, 0, 0, 3]
  expect numerals("Fe 3+ iron") == [0]
  expect numerals("Hg2 2+ mercury\nHg 2+ mercury") == [1, 2]
  expect numerals("VO2 1+ pervanadyl\nVO 2+ vanadyl\nV 3+ vanadium") == [0, 0, 0]
}

test refusal_of {
  "OH - monohydrate"                        => "1: monohydrate would be read as a numeral or as water"
  "Na + sodium\nOH - hydrate"               => "2: hydrate would be read as a numeral or as water"
  "Na sodium"                               => "1: expected a formula, a charge and a name, as in: SO4 2- sulfate"
  "Na 1+"                                   => "1: expected a formula, a charge and a name, as in: SO4 2- sulfate"
  "1+ sodium"                               => "1: expected a formula, a charge and a name, as in: SO4 2- sulfate"
  "\nNA 1+ sodium"                          => "2: no element has the symbol A (letter case matters)"
  "Fe(CN)6 4- ferrocyanide"                 => "1: write the ion without brackets"
  "Fe 3+ iron(III)"                         => "1: a name needs letters alone, with no numeral"
  "Na 1+ sodium,"                           => "1: a name needs letters alone, with no numeral"
  "NO3, NO2 1- nitrate"                     => "1: each formula of an ion needs the same atoms"
  "Hg3 2+ mercury"                          => "1: each atom of a metal needs a whole charge"
  "Na 1+ sodium ion"                        => "1: a positive ion's name has to be one word"
  "Hg2 2+ mercury\nHg 1+ mercury"           => "2: mercury is already listed with this charge"
  "Fe 2+ ferrous\nFe 3+ ferric"             => "2: each charge of this metal needs the same first name, ferrous"
  "OH - hydroxide\nOH - hydroxyl"           => "2: this ion is already listed, as hydroxide"
  "N 3+ nitrogen\nN 5+ nitrogen"            => "2: nitrogen is already an ion's name, and only a metal has several charges"
  "MnO4 1- permanganate\nMnO4 2- manganate" => "accepted"
}

table Ending | text: Str {
  lf         | "\n"
  cr         | "\r"
  cr_lf      | "\r\n"
}

table Line | text: Str {
  blank    | " "
  comment  | "# week 3"
  sodium   | "Na + sodium"
  iron     | "Fe 2+ iron  # ferrous"
  chloride | "Cl - chloride"
  faulty   | "O oxide"
}

test "how a table's lines end changes neither its ions nor the line that's blamed" (
  drawn: List<(Line, Ending)>,
) {
  plain = drawn.map(((line, _)) => "{line.text}\n").join("")
  mixed = drawn.map(((line, ending)) => "{line.text}{ending.text}").join("")
  expect refusal_of(mixed) == refusal_of(plain)
  if refusal_of(plain) == "accepted" { expect parse(mixed) == parse(plain) }
}
