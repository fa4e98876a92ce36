// Attached water, in formulas and in names, and how a slip in it is marked.
import sim
import server/scenarios
import ./command_helpers { marks_wrong, refuses, run }
import ./compounds { Compound }
import ./draw_helpers { draw_compounds, draw_miscased }
import ./formula_marking
import ./helpers {
  built_in, expect_pair, formula_marks, formula_or_refusal, name_marks, refusal_of,
}
import ./ion_file
import ./mistakes { Mistake }
import ./model { Hydrate, Question, choices }
import ./name_lookup

test "each amount of water reads back the same" (water: Water) {
  expect split_formula("CuSO4{water.formula_ending()}") == ("CuSO4", water)
  expect (parse_word(water.name_ending().trim()) else :dry) == water
}

test "the dot and the amount can be typed in several ways" {
  expect split_formula(each("X.5H2O", "X*5H2O", "X• 5 H₂O ")) == ("X", :whole(5))
  expect split_formula(each("X.0.5H2O", "X.1/2H2O")) == ("X", :half)
  expect split_formula(
    each("X.", "X.5H20", "X.xh2o", "X.0H2O", "X.05H2O", "X.100H2O", "X..5H2O", "X.6NH3")
  ) fails Mistake { topic: :water, .. }
  expect split_formula(each("X.5h2o", "X.5H2o")) fails Mistake { topic: :symbol, .. }
  expect parse_word(each("hydrate", "pentohydrate")) fails Mistake { topic: :water, .. }
}

test ends_in_water {
  "H2O"            => true
  "Ca(NO3)24H2O"   => true
  "CuSO4(5H2O)"    => true
  "CuSO4(H2O)5"    => true
  "CaSO4(H2O)½"    => true
  ""               => false
  "Ca(NO3)2"       => false
  "CuSO4H2O5"      => false
  "CuSO45H20"      => false
  "CuSO45h2o"      => false
  "CuSO4[H2O]5"    => false
  "Cu(H2O)5SO4"    => false
  "Cu(H2O)6(NO3)2" => false
}

test "attached water is translated both ways" {
  ion_table = built_in()
  expect_pair(ion_table, "CuSO4·5H2O", "copper(II) sulfate pentahydrate")
  expect_pair(ion_table, "Na2CO3·H2O", "sodium carbonate monohydrate")
  expect_pair(ion_table, "CaSO4·½H2O", "calcium sulfate hemihydrate")
  expect_pair(ion_table, "Al2(SO4)3·18H2O", "aluminum sulfate octadecahydrate")
}

test "attached water with no dot gets one line, which asks for the dot" with scenarios {
  no_dot = "water: attached water follows a dot, and a full stop will do"
  for answer in ["CuSO45H2O", "CuSO4(H2O)5", "CuSO4(5H2O)", "CuSO4 5H2O", "CuSO4+5H2O"] {
    expect run("check-formula 'copper(II) sulfate pentahydrate' '{answer}'")
      == marks_wrong([no_dot], "The formula is CuSO4·5H2O")
  }

  expect run("check-formula 'barium chloride dihydrate' 'BaCl2(H2O)2'")
    == marks_wrong([no_dot], "The formula is BaCl2·2H2O")
  expect run("check-formula 'copper(II) sulfate pentahydrate' CuSO4") == marks_wrong(
    ["water: your answer has no water, but the compound has 5 H2O (pentahydrate)"],
    "The formula is CuSO4·5H2O",
  )
}

test "right water isn't blamed for a state, or for its case" with scenarios {
  state = "notation: leave out the state, such as (aq)"
  case =
    "symbol: the letters are right, but not their case (Co is cobalt, and CO is carbon and oxygen)"
  for (answer, line) in [("CuSO4·5H2O(s)", state), ("cuso4.5h2o", case)] {
    expect run("check-formula 'copper(II) sulfate pentahydrate' '{answer}'")
      == marks_wrong([line], "The formula is CuSO4·5H2O")
  }

  expect run("name 'CuSO4.5H2O(aq)'") == refuses(state)
}

test "water in small letters is still told that its amount is wrong" with scenarios {
  expect run("check-formula 'copper(II) sulfate pentahydrate' cuso4.4h2o") == marks_wrong(
    [
      "symbol: the letters are right, but not their case (Co is cobalt, and CO is carbon and oxygen)",
      "water: your answer has 4 H2O (tetrahydrate), but the compound has 5 H2O (pentahydrate)",
    ],
    "The formula is CuSO4·5H2O",
  )
}

test "a right formula for the dry compound has no water, even if it ends in H2O" {
  ion_table = ion_file.parse("Na + sodium\nCa 2+ calcium\nCH2O, COH2 - first\nNOH2, NH2O - second")
  (name, answer) = each(
    ("water", "H₂O "),
    ("sodium first", "NaCH2O"),
    ("calcium first", "Ca(CH2O)2"),
    ("calcium second", "Ca(NH2O)2"),
  )
  found = formula_marking.mark(ion_table, name_lookup.find(ion_table, "{name} dihydrate"), answer)
  expect found.map(mistake => mistake.message)
    == ["your answer has no water, but the compound has 2 H2O (dihydrate)"]
}

test "an answer that can't be read isn't told how much water it has" {
  (answer, fault) = each(
    ("CuSO4[H2O]5", "brackets: only round brackets are used"),
    ("CuSO45h2o", "symbol: a symbol begins with a capital letter, and h isn't one"),
    ("CuSO45H2O(s)", "notation: leave out the state, such as (aq)"),
    ("CuSO4 0.5H2O", "notation: a formula has no spaces, and attached water follows a dot"),
  )
  ion_table = built_in()
  wanted = name_lookup.find(ion_table, "copper(II) sulfate hemihydrate")
  expect formula_marks(ion_table, wanted, answer) == [fault]
}

// Draws a way to end a formula in its water, with no dot.
fn draw_water_ending() -> Text {
  amount = sim.one_of(["", "1", "2", "5", "18", "100", "₅", "₁₀", "½", "1/2"])
  water = sim.one_of(["H2O", "H₂O"])
  endings: List<Text> = [
    "{amount}{water}",
    "{amount} {water}",
    "({water}){amount}",
    "({amount}{water})",
    "{amount}({water})",
  ]

  "{sim.one_of(endings)}{sim.one_of(["", "", " ", "\t\u{a0}"])}"
}

test "if my formula for a hydrate ends in its water, I'm never told that it has none" (
  water: Water,
  noise: Text,
) {
  ion_table = built_in()
  for wanted in draw_compounds(ion_table, water) {
    dot = sim.one_of(["", "", "·", "."])
    answer = "{wanted.substance.formula()}{noise}{dot}{draw_water_ending()}"
    found = formula_marking.mark(ion_table, wanted, answer)
    expect found.all(mistake => not mistake.message.contains("your answer has no water"))
  }
}

// Draws water that's plain to a person, but has a slip in it or something after it.
fn draw_garbled_water() -> Text {
  ending = draw_water_ending()
  garbled: List<Text> = [
    ending.lower_ascii(),
    ending.replace("O", "o"),
    "[{ending}]",
    "\{H2O}{2 + Sim.below(9)}",
    "({ending}",
    ending + sim.one_of(["(s)", " (aq)", ",", "?", "\u{200b}"]),
  ]

  sim.one_of(garbled)
}

test "nor am I told that if there's a slip in how I wrote the water" (water: Water) {
  ion_table = built_in()
  for wanted in draw_compounds(ion_table, water) {
    answer = "{wanted.substance.formula()}{sim.one_of(["", " ", "+"])}{draw_garbled_water()}"
    found = formula_marking.mark(ion_table, wanted, answer)
    expect found.all(mistake => not mistake.message.contains("your answer has no water"))
  }
}

test "an answer that can't be read gets one line, whatever its water" (water: Water, given: Water) {
  ion_table = built_in()
  for wanted in draw_compounds(ion_table, water) {
    formula = wanted.substance.formula()
    at = Sim.below(formula.size)
    stray = sim.one_of(["[", "]", "(", ")", "+", "?", "x"])
    answer = "{formula[..at]}{stray}{formula[at..]}{given.formula_ending()}"
    expect formula_marking.mark(ion_table, wanted, answer).size == 1
  }
}

test "a hydrate's water with no dot gets that line alone, whatever comes before it" (water: Water) {
  ion_table = built_in()
  drawn = draw_compounds(ion_table, water)
  for wanted in drawn {
    start = sim.one_of([wanted, sim.one_of(drawn)]).substance.formula()
    answer = "{start}{sim.one_of(["", " ", "+", " - ", ",", "x"])}{draw_water_ending()}"
    lines = formula_marks(ion_table, wanted, answer)
    no_dot = "water: attached water follows a dot, and a full stop will do"
    if water == :dry {
      expect not lines.is_empty() and not lines.has(no_dot)
    } else {
      expect lines == [no_dot]
    }
  }
}

test "a right formula for the dry compound is told just that it has no water" (water: Water) {
  ion_table = built_in()
  for wanted in draw_compounds(ion_table, water) {
    found = formula_marking.mark(ion_table, wanted, wanted.substance.formula())
    expect found.size == if water == :dry { 0 } else { 1 }
    expect found.all(mistake => mistake.message.starts_with("your answer has no water"))
  }
}

test "a state or a slip of case gets the same lines in a hydrate as in the dry compound" (
  water: Hydrate,
) {
  ion_table = built_in()
  for dry in draw_compounds(ion_table, :dry) {
    formula = dry.substance.formula()
    whole = formula + water.draw_ending()
    wanted = Compound { ..dry, water: split_formula(whole).1 }
    state = sim.one_of(["(s)", " (l)", "(g) ", "(aq)", "(aq)(aq)"])
    expect formula_marks(ion_table, wanted, whole + state)
      == formula_marks(ion_table, dry, formula + state)
    expect formula_marks(ion_table, wanted, draw_miscased(whole))
      == formula_marks(ion_table, dry, draw_miscased(formula))
  }
}

test "if a state or letter case is all that's wrong, my water isn't blamed" (water: Water) {
  ion_table = built_in()
  for wanted in draw_compounds(ion_table, water) {
    state = sim.one_of(["", "", "(s)", " (l)", "(aq)"])
    (formula, ending) = (wanted.substance.formula(), water.formula_ending())
    right = sim.one_of([formula + ending + state, formula + state + ending])
    slip = sim.one_of([right, draw_miscased(right), right.lower_ascii(), right.upper_ascii()])
    lines = formula_marks(ion_table, wanted, slip) + [refusal_of(ion_table, slip) else ""]
    expect lines.all(line => not line.starts_with("water"))
  }
}

test "hydrate in place of the negative ion is a wrong name for it" with scenarios {
  expect run("check-name NaOH 'sodium hydrate'")
    == marks_wrong(["ion: OH is hydroxide, not hydrate"], "The name is sodium hydroxide")
  expect run("formula 'iron(III) hydrate'")
    == refuses("ion: hydrate isn't a negative ion in the table")
}

test "hydrate after a whole name still needs a prefix" with scenarios {
  name = each("copper(II) sulfate hydrate", "ammonia hydrate", "sodium pentohydrate")
  expect run("formula '{name}'")
    == refuses("water: hydrate needs a prefix that counts the water, such as mono or penta")
}

test "hydrate after any positive ion gets the lines of any other unlisted word" (
  question: Question,
  water: Water,
) {
  listing = question.listing()
  ion_table = ion_file.parse(listing.text())
  metal = sim.one_of(choices(sim.one_of(listing.positives).words))
  start = sim.one_of(["", "anhydrous "]) + metal + sim.one_of(["", "(II)", " (iii)"])
  for name in [question.names()[0], "formic acid{water.name_ending()}", "carbon dioxide"] {
    wanted = name_lookup.find(ion_table, name)
    expect name_marks(ion_table, wanted, "{start} hydrate")
      == name_marks(ion_table, wanted, "{start} hydrite")
        .map(line => line.replace("hydrite", "hydrate"))
  }

  expect formula_or_refusal(ion_table, "{start} hydrate")
    == formula_or_refusal(ion_table, "{start} hydrite").replace("hydrite", "hydrate")
}
