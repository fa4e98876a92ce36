// Helpers that draw compounds, and slips in their formulas and names.
import sim
import ./compounds { Compound }
import ./elements { Element }
import ./formula_lookup
import ./hydrates { Water }
import ./ions { Table }
import ./name_lookup
import ./notation
import ./salts { Salt }

const usual_formulas: List<Text> = [
  "H2O", "NH3", "CH4", "H2O2", "HF", "HCl", "HBr", "HI", "H2S", "H2Se", "H2Te", "BN", "SiC",
]

fn draw_nonmetal() -> Text {
  element = sim.one_of(Element.all.filter(element => element.kind != :metal))
  "{element.symbol}{notation.subscript(1 + Sim.below(5))}"
}

// Returns each molecule that has a usual name, and a drawn molecule, salt and acid.
pub fn draw_compounds(ion_table: Table, water: Water) -> List<Compound> {
  salt = Salt(sim.one_of(ion_table.cations), sim.one_of(ion_table.anions))
  acid = sim.one_of(name_lookup.settled_acids(ion_table))
  var drawn: List<Compound> = [
    Compound { substance: :ionic(salt), water },
    Compound { ..acid, water },
  ]
  for formula in usual_formulas + [draw_nonmetal() + draw_nonmetal()] {
    dry = formula_lookup.find(ion_table, formula) catch mistake {
      // The same element was drawn twice, or a noble gas came second.
      expect mistake.topic == :element
      continue
    }

    drawn.push(Compound { ..dry, water })
  }

  drawn
}

// Changes the case of one letter, and of each of the others one time in four.
pub fn draw_miscased(formula: Str) -> Text {
  letters = List.filled_by(formula.size, at => at).filter(at => formula[at].is_letter())
  chosen = sim.one_of(letters)
  var bytes = copy formula.bytes
  for at in letters {
    if at == chosen or Sim.below(4) == 0 { bytes[at] ^= 0x20 }
  }

  bytes.into_text() else panic("only ASCII letters were changed")
}

// Puts the text before, between or after the name's words.
pub fn draw_insertion(name: Str, text: Str) -> Text {
  var words = name.words().map(word => "{word}")
  words.insert(Sim.below(words.size + 1), text)
  words.join(" ")
}
