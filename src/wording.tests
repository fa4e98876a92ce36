import ./helpers { built_in }
import ./mistakes { Topic }

fn topic_of(text: Str) -> Topic? {
  ion_table = built_in()
  _ = parse(ion_table, text) catch mistake { return mistake.topic }
  none
}

test "case and spacing mean nothing in a name" {
  text = each("iron(III) hydrogen sulfate", " Iron ( iii )Hydrogen\u{a0} SULFATE\n")
  expect parse(built_in(), text)
    == NameParts { first: "iron", numeral: 3, rest: "hydrogen sulfate", water: :dry }
}

test topic_of {
  "sodium chloride"     => none
  "iron(3) oxide"       => :charge
  "iron() oxide"        => :charge
  "iron oxide(III)"     => :charge
  "(III) oxide"         => :charge
  "iron oxide(3+)"      => :charge
  "iron oxide (rust)"   => :brackets
  "mercury(l) chloride" => none
  "mercury(l)"          => :notation
  "iron III oxide"      => :brackets
  "iron(III oxide"      => :brackets
  "iron[III] oxide"     => :brackets
  "iron(II)(III) oxide" => :brackets
  "Fe2O3"               => :notation
  " "                   => :notation
}
