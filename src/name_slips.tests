// Makes a slip in the wording of a name, whatever the compound, and checks that just that is
// blamed.
import sim
import ./compounds { Compound }
import ./draw_helpers { draw_compounds, draw_insertion }
import ./helpers { built_in, formula_or_refusal, name_marks }
import ./hydrates { Water }
import ./ion_file
import ./model { Question }
import ./name_lookup

test "I'm never told where a numeral goes if my brackets hold something else" (water: Water) {
  ion_table = built_in()
  for wanted in draw_compounds(ion_table, water) {
    aside = sim.one_of(["(s)", "(l)", "(aq)", "(solid)", "(table salt)", "()", "("])
    name = draw_insertion(wanted.name(ion_table), aside)
    lines = name_marks(ion_table, wanted, name)
    expect lines.size == 1 or aside == "(l)"  // After the first word, that's a numeral for 50.
    expect (lines + [formula_or_refusal(ion_table, name)]).all(
      line => not line.contains("numeral goes")
    )
  }
}

test "a numeral anywhere in an answer for an acid adds the acid's line, and no other" (
  water: Water,
) {
  ion_table = built_in()
  line = "charge: an acid's name takes no numeral"
  listed = name_lookup.settled_acids(ion_table)
  for dry in listed {
    wanted = Compound { ..dry, water }
    numeral = sim.one_of(["(VI)", "(i)", "( XL )", "V", "iii"])
    expect formula_or_refusal(ion_table, draw_insertion(wanted.name(ion_table), numeral)) == line

    name = sim.one_of([wanted, dry, sim.one_of(listed)]).name(ion_table)
    answer = sim.one_of([name, name, "hydrogen sulfate"])
    expect name_marks(ion_table, wanted, draw_insertion(answer, numeral)).sorted()
      == (name_marks(ion_table, wanted, answer) + [line]).sorted()
  }
}

test "a word before a salt's right positive ion gets one line, unless it names an ion" (
  question: Question,
) {
  ion_table = ion_file.parse(question.listing().text())
  name = sim.one_of(question.names())
  wanted = name_lookup.find(ion_table, name)
  word = sim.one_of(["hydrated", "solid", "tungsten", "pentahydrate"])
  metal = name.cut(' ').0.cut('(').0
  slip = "{metal}{sim.one_of(["", "(V)", " II"])} {sim.one_of(["", "oxide", "hydrate", "rust"])}"
  expect name_marks(ion_table, wanted, "{word} {sim.one_of([name, slip])}")
    == ["notation: leave out the word {word}"]
  expect formula_or_refusal(ion_table, "{word} {name}")
    == "ion: {word} isn't a positive ion in the table"

  lines = name_marks(ion_table, wanted, "{sim.one_of([metal, "oxide"])} {name}")
  expect not lines.is_empty() and lines.all(line => not line.contains("leave out"))
}

table Piece | text: Str  | is_metal: Bool = false {
  copper    | "copper"   | true
  ferric    | "ferric"   | true
  unlisted  | "tungsten" | true
  ammonium  | "ammonium"
  carbon    | "carbon"
  sulfate   | "sulfate"
  acid      | "acid"
  anhydrous | "anhydrous"
  hydrated  | "hydrated"
  water     | "dihydrate"
  numeral   | "(II)"
  state     | "(l)"
  aside     | "(blue)"
}

test "I'm only told where a numeral goes if I have one, and it isn't right after a metal" (
  water: Water,
) {
  ion_table = built_in()
  drawn = draw_compounds(ion_table, water)
  for _ in 0..50 {
    var pieces = List.filled_by(Sim.below(5), _ => sim.one_of(Piece.all))
    if Sim.below(4) > 0 { pieces.insert(Sim.below(pieces.size + 1), :numeral) }
    name = pieces.map(piece => piece.text).join(" ")
    lines = drawn.flat_map(wanted => name_marks(ion_table, wanted, name))
      + [formula_or_refusal(ion_table, name)]
    if lines.any(line => line.contains("numeral goes")) {
      expect pieces.find(:numeral) is some(at) and (at == 0 or not pieces[at - 1].is_metal)
    }
  }
}
