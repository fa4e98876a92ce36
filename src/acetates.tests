// Formulas with their negative ion first, as only an acetate or an ion like it may be.
import sim
import server/scenarios
import ./command_helpers { marks_wrong, prints, run }
import ./draw_helpers { Written, draw_right, miscounted, with_other_charges }
import ./formula_marking
import ./helpers { formula_marks, name_or_refusal, refusal_of }
import ./hydrates
import ./ion_file
import ./model { Negative, Pair, Question }
import ./name_lookup

test "an acetate may be written with its negative ion first" with scenarios {
  expect run("check-formula 'sodium acetate' CH3COONa") == prints("Correct")
  expect run("check-formula 'sodium acetate' C2H3O2Na") == prints("Correct")
  expect run("check-name CH3COONH4 ammonium acetate") == prints("Correct")
  expect run("name '(CH3COO)2Pb.3H2O'") == prints("lead(II) acetate trihydrate")
  expect run("check-formula 'lead(II) acetate' '(CH3COO)4Pb'") == marks_wrong(
    ["charge: your formula has lead as 4+, but the name says 2+"],
    "The formula is Pb(C2H3O2)2",
  )
  expect run("check-formula 'sodium chloride' ClNa")
    == marks_wrong(["ion: the positive ion is written first"], "The formula is NaCl")
}

test "only an ion with a formula that ends in COO may come first" {
  text = "Na + sodium\nCH3CO2 - acetate\nHCOO, CHO2 - formate\nCOOH - carboxyl\nCoOO - cobaltite"
  expect name_or_refusal(ion_file.parse(text), each("HCOONa", "CHO2Na")) == "sodium formate"
  expect name_or_refusal(ion_file.parse(text), each("CH3CO2Na", "COOHNa", "CoOONa"))
    == "ion: the positive ion is written first"
}

test "a tie between the two orders is settled like any other" {
  text = "H + hydrogen\nHCOO - formate\n"
  expect name_or_refusal(ion_file.parse(text + "HCO + formyl\nOH - hydroxide"), "HCOOH")
    == "ion: the table doesn't settle whether this is formyl hydroxide or hydrogen formate"
  expect name_or_refusal(ion_file.parse(text + "HCOO + formyloxy\nH - hydride"), "HCOOH")
    == "formyloxy hydride"

  // One compound that can be read in both orders is no tie.
  expect name_or_refusal(ion_file.parse("H + hydrogen\nHCOO, COOH - formate"), "HCOOH")
    == "hydrogen formate"
}

test "a slip gets the same lines whichever ion is first, if either may be" (question: Question) {
  negative = sim.one_of(Negative.all.filter(negative => negative.may_come_first()))
  asked = Question { ..question, pair: Pair { ..question.pair, negative } }
  ion_table = ion_file.parse(asked.listing().text())
  wanted = name_lookup.find(ion_table, asked.names()[0])

  // The metal may have another charge, any count may be wrong, and the water may lack its dot.
  (positive_ion, negative_ion) = draw_right(sim.one_of([asked.pair] + with_other_charges(asked)))
  start = Written { ..positive_ion, count: sim.one_of([positive_ion.count, 1 + Sim.below(3)]) }
  end = Written { ..negative_ion, count: sim.one_of([negative_ion.count, 1 + Sim.below(4)]) }
  water = sim.one_of([asked.water.draw_ending(), asked.water.draw_near().draw_ending(), "(H2O)3"])
  cut_across = "{end.formula[..end.formula.size - 1]}({end.formula[end.formula.size - 1..]})"
  halves = [(start.text(), end.text()), (start.text(), cut_across)]
    + start.misbracketed().map(text => (text, end.text()))
    + end.misbracketed().map(text => (start.text(), text))
    + miscounted(start.formula).map(formula => (Written { ..start, formula }.text(), end.text()))
    + miscounted(end.formula).map(formula => (start.text(), Written { ..end, formula }.text()))

  for (first, second) in halves {
    // An open bracket takes in whatever follows it, so its fault depends on the order.
    if (first + second).count("(") > (first + second).count(")") { continue }

    // Malonate that's miscounted as C3H2O looks like water with no dot, but only at the end.
    if hydrates.ends_in_water(second) { continue }
    expect formula_marking.mark(ion_table, wanted, second + first + water)
      == formula_marking.mark(ion_table, wanted, first + second + water)
    expect refusal_of(ion_table, second + first + water)
      == refusal_of(ion_table, first + second + water)
  }
}

test "any other negative ion is told that it comes second" (question: Question) {
  if question.pair.negative.may_come_first() { return }
  ion_table = ion_file.parse(question.listing().text())
  wanted = name_lookup.find(ion_table, question.names()[0])
  (start, end) = draw_right(question.pair)
  answer = end.text() + start.text() + question.water.draw_ending()
  expect formula_marks(ion_table, wanted, answer) == ["ion: the positive ion is written first"]
}
