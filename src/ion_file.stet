// The table's file format. Each line has an ion's formulas, its charge and its names.
import unicode
import ./acid_names
import ./ions { Charge, Ion, Name, Refusal, Spelling, Table }
import ./notation
import ./wording

const built_in_bytes: [u8] = embed "ions.txt"

pub data LineError { line_number: Int, message: Text }

pub fn built_in_text() -> Str { built_in_bytes.utf8() else panic("ions.txt isn't UTF-8") }

// A line ends in LF, CR LF or a CR alone.
pub fn lines(text: Str) -> List<Text> {
  text.replace("\r\n", "\n").replace("\r", "\n").lines().map(line => "{line}")
}

pub fn parse(text: Str) -> Table {
  var ion_table = Table()
  for index, line in lines(text) {
    (content, _) = line.cut('#')
    words = unicode.split_where(content, c => c.is_space()).filter(word => not word.is_empty())
    if words.is_empty() { continue }
    ion_table.add(parse_ion(words)) catch refusal {
      fail LineError { line_number: index + 1, message: refusal.message }
    }
  }

  ion_table
}

fn parse_ion(words: [Str]) -> Ion {
  some(at) = words.find_where(word => parse_charge(word) is not none) else fail bad_layout()
  if at == 0 or at == words.size - 1 { fail bad_layout() }
  charge = parse_charge(words[at]) else fail bad_layout()

  spellings = words[..at].join(" ").split(',').map(parse_spelling)
  names = words[at + 1..].join(" ").split(',').map(parse_name)
  tallies = spellings.map(spelling => notation.tally(notation.bare_parts(spelling)))
  if tallies.any(tally => tally != tallies[0]) {
    fail Refusal { message: "each formula of an ion needs the same atoms" }
  }

  later = names[1..]
  for_acid = later.filter(name => charge < 0 and acid_names.ends_in_acid(name))
  Ion {
    spelling: spellings[0],
    charge,
    name: names[0],
    other_spellings: spellings[1..],
    other_names: later.filter(name => not for_acid.has(name)),
    acid_names: for_acid,
  }
}

fn bad_layout() -> Refusal {
  Refusal { message: "expected a formula, a charge and a name, as in: SO4 2- sulfate" }
}

// Accepts 2-, -2 and a sign alone, with a hyphen or a real minus sign.
fn parse_charge(word: Str) -> Charge? {
  plain = word.replace("−", "-")
  sign = if plain.has('-') { "-" } else { "+" }
  digits = try (plain.strip_suffix(sign) else plain.strip_prefix(sign))
  size = if digits.is_empty() { 1 } else { try digits.parse_digits(10) }
  Charge.of(if sign == "-" { -size } else { size })
}

fn parse_spelling(text: Str) -> Spelling {
  parts = notation.parse(text) catch mistake { fail Refusal { message: mistake.message } }
  notation.bare_terms(parts) else fail Refusal { message: "write the ion without brackets" }
}

fn parse_name(text: Str) -> Name {
  name = Name.of(text.trim().lower_ascii())
    else fail Refusal { message: "a name needs letters alone, with no numeral" }

  // The table is an empty one, since after a listed ion, hydrate would read back too.
  reads_back = (wording.parse(Table(), "sodium {name}").rest == name) catch _ { false }
  if not reads_back {
    fail Refusal { message: "{name} would be read as a numeral or as water" }
  }

  name
}
