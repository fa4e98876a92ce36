// Helpers that draw compounds, and slips in their formulas and names.
import sim
import ./compounds { Compound }
import ./elements { Element }
import ./formula_lookup
import ./hydrates { Water }
import ./ions { Table }
import ./model { Pair, Question, choices, counted }
import ./name_lookup
import ./notation
import ./salts { Salt }

const usual_formulas: List<Text> = [
  "H2O", "NH3", "CH4", "H2O2", "HF", "HCl", "HBr", "HI", "H2S", "H2Se", "H2Te", "BN", "SiC",
]

fn draw_nonmetal() -> Text {
  element = sim.one_of(Element.all.filter(element => element.kind != :metal))
  "{element.symbol}{notation.subscript(1 + Sim.below(5))}"
}

// Returns each molecule that has a usual name, and a drawn molecule, salt and acid.
pub fn draw_compounds(ion_table: Table, water: Water) -> List<Compound> {
  salt = Salt(sim.one_of(ion_table.cations), sim.one_of(ion_table.anions))
  acid = sim.one_of(name_lookup.settled_acids(ion_table))
  var drawn: List<Compound> = [
    Compound { substance: :ionic(salt), water },
    Compound { ..acid, water },
  ]
  for formula in usual_formulas + [draw_nonmetal() + draw_nonmetal()] {
    dry = formula_lookup.find(ion_table, formula) catch mistake {
      // The same element was drawn twice, or a noble gas came second.
      expect mistake.topic == :element
      continue
    }

    drawn.push(Compound { ..dry, water })
  }

  drawn
}

// Changes the case of one letter, and of each of the others one time in four.
pub fn draw_miscased(formula: Str) -> Text {
  letters = List.filled_by(formula.size, at => at).filter(at => formula[at].is_letter())
  chosen = sim.one_of(letters)
  var bytes = copy formula.bytes
  for at in letters {
    if at == chosen or Sim.below(4) == 0 { bytes[at] ^= 0x20 }
  }

  bytes.into_text() else panic("only ASCII letters were changed")
}

// Puts the text before, between or after the name's words.
pub fn draw_insertion(name: Str, text: Str) -> Text {
  var words = name.words().map(word => "{word}")
  words.insert(Sim.below(words.size + 1), text)
  words.join(" ")
}

// One ion as a student writes it.
pub data Written { formula: Text, count: Int, is_group: Bool }

pub fn Written.needs_brackets(self) -> Bool { @is_group and @count > 1 }

pub fn Written.text(self) -> Text { counted(@formula, @count, @needs_brackets()) }

// Writes a compound rightly, in any of its spellings.
pub fn draw_right(pair: Pair) -> (Written, Written) {
  Pair { positive, negative } = pair
  (positives, negatives) = pair.counts()
  (
    Written {
      formula: sim.one_of(choices(positive.formulas)),
      count: positives,
      is_group: positive.is_group,
    },
    Written {
      formula: sim.one_of(choices(negative.formulas)),
      count: negatives,
      is_group: negative.is_group,
    },
  )
}

// Returns the compounds that differ from the question's only in the metal's charge.
pub fn with_other_charges(question: Question) -> List<Pair> {
  metal = choices(question.pair.positive.words)[0]
  question.listing().positives
    .filter(ion => ion != question.pair.positive and choices(ion.words)[0] == metal)
    .map(positive => Pair { ..question.pair, positive })
}

// Returns the group with each of its subscripts changed, in turn, to each number up to 9.
pub fn miscounted(group: Str) -> List<Text> {
  var ways = List<Text>()
  for at in 1..group.size {
    if not group[at].is_digit() { continue }
    for count in 1..=9 {
      ways.push(counted(group[..at], count, false) + group[at + 1..])
    }
  }

  ways
}

// Returns each way to bracket an ion wrongly, while keeping its atoms.
pub fn Written.misbracketed(self) -> List<Text> {
  digits = counted("", @count, false)
  var ways: List<Text> = [
    "[{@formula}]{digits}",
    "({@formula}{digits}",
    "{@formula}){digits}",
    "(({@formula})){digits}",
  ]
  ways.push(counted(@formula, @count, not @needs_brackets()))
  if @count > 1 { ways.push("({@formula}{digits})") }
  ways
}

// Returns the ways to write several of a group without brackets around just the group.
pub fn Written.unbracketed(self) -> List<Text> {
  terms = notation.parse(@formula).flat_map(part => part.terms())
  multiplied = terms.map(term => "{term.element.symbol}{term.count * @count}").join("")
  ["{@formula}{@count}", "({@formula}{@count})", multiplied, "({multiplied})"]
}
