// Reads every line that explains something, and checks the formulas and numerals in it.
import sim
import ./elements { Element }
import ./formula_lookup
import ./formula_marking
import ./ion_file
import ./model { Listing, Negative, Pair, Positive, Question, choices, counted }
import ./name_lookup
import ./name_marking
import ./working

// Only formulas and numerals have capitals.
fn capitalized_words(line: Str) -> List<Text> {
  line.words()
    .filter(word => word.bytes.any(b => b is 'A'..='Z'))
    .map(word => "{word.trim_suffix(",")}")
}

// A line may show one of the table's ions, or water. It may give a listed metal its own numeral.
fn expect_only_ions(listing: Listing, line: Str, may_have_numerals: Bool = false) {
  formulas = listing.positives.map(ion => ion.formulas) + Negative.all.map(ion => ion.formulas)
  var allowed = formulas.map(list => choices(list)[0]) + ["H2O"]
  if may_have_numerals {
    allowed.append(listing.pairs().map(pair => "{listing.names(pair)[0].cut(' ').0}"))
  }

  expect capitalized_words(line).filter(word => not allowed.has(word)) == []
}

test "a mark or a refusal shows no formula but an ion's, and no numeral but a listed name's" (
  question: Question,
  positive: Positive,
  negative: Negative,
) {
  listing = question.listing()
  ion_table = ion_file.parse(listing.text())
  wanted = name_lookup.find(ion_table, question.names()[0])
  given = Pair {
    positive: sim.one_of([question.pair.positive, positive]),
    negative: sim.one_of([question.pair.negative, negative]),
  }

  start = counted(sim.one_of(choices(given.positive.formulas)), 1 + Sim.below(3), Sim.below(3) == 0)
  end = counted(sim.one_of(choices(given.negative.formulas)), 1 + Sim.below(4), Sim.below(2) == 0)
  formula = sim.one_of([start + end, start + end, end + start, start + end + end])
    + question.water.draw_near().draw_ending()
  for mistake in formula_marking.mark(ion_table, wanted, formula) {
    expect_only_ions(listing, mistake.message)
  }

  _ = formula_lookup.find(ion_table, formula) catch mistake {
    is_tie = mistake.message.starts_with("the table doesn't settle")
    expect_only_ions(listing, mistake.message, may_have_numerals: is_tie)
  }

  numeral = sim.one_of(["", "(I)", "(II)", "(III)", " IV", "(V)"])
  name = "{sim.one_of(choices(given.positive.words))}{numeral} {sim.one_of(choices(given.negative.words) + [start])}"
  for mistake in name_marking.mark(ion_table, wanted, name) {
    expect_only_ions(listing, mistake.message)
  }

  _ = name_lookup.find(ion_table, name) catch mistake { expect_only_ions(listing, mistake.message) }
}

test "the working shows no formula but the compound's own ions" (question: Question) {
  ion_table = ion_file.parse(question.listing().text())
  compound = name_lookup.find(ion_table, question.names()[0])
  Pair { positive, negative } = question.pair
  allowed: List<Text> = [
    choices(positive.formulas)[0],
    choices(negative.formulas)[0],
    "H2O",
    "{question.names()[0].cut(' ').0}",
  ]
  for step in working.toward_name(ion_table, compound)
      + working.toward_formula(ion_table, compound) {
    expect capitalized_words(step).filter(word => not allowed.has(word)) == []
  }
}

test "a refusal never says that a listed ion isn't in the table" (element: Element) {
  ion_table = ion_file.parse("{element.symbol} + {element.name}\nO 2- oxide\nSO4 2- sulfate")
  for start in ["{element.name}", "di{element.name}", "{element.name}(I)", "ammonium"] {
    for end in ["", "oxide", "dioxide", "nitride", "sulfate", "sulfat"] {
      _ = name_lookup.find(ion_table, "{start} {end}") catch mistake {
        (words, some(_)) = mistake.message.cut_text(" isn't a ") else continue
        expect words != element.name and words is not "oxide" | "sulfate"
      }
    }
  }
}
