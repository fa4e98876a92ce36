// Makes one kind of slip in a right formula, and checks that it gets that label and no other.
import sim
import ./draw_helpers { Written, draw_miscased, draw_right, miscounted, with_other_charges }
import ./formula_lookup
import ./formula_marking
import ./ion_file
import ./mistakes { Mistake, Topic }
import ./model { Negative, Pair, Question, choices, counted }
import ./molecule_model { Binary }
import ./name_lookup

fn labels(question: Question, name: Str, dry_answer: Str) -> List<Topic> {
  ion_table = ion_file.parse(question.listing().text())
  wanted = name_lookup.find(ion_table, name + question.water.word)
  found = formula_marking.mark(ion_table, wanted, dry_answer + question.water.draw_ending())
  found.map(mistake => mistake.topic)
}

fn salt_labels(question: Question, dry_answer: Str) -> List<Topic> {
  labels(question, question.listing().names(question.pair)[0], dry_answer)
}

test "a formula for the metal's other charge is a slip of charge" (question: Question) {
  for other in with_other_charges(question) {
    for answer in other.formulas() { expect salt_labels(question, answer) == [:charge] }
  }
}

test "the right ions in other numbers are a slip of subscript" (question: Question) {
  (start, end) = draw_right(question.pair)
  answer = Written { ..start, count: 1 + Sim.below(6) }.text()
    + Written { ..end, count: 1 + Sim.below(12) }.text()
  expected: List<Topic> = if question.pair.formulas().has(answer) {
    []
  } else if with_other_charges(question).any(other => other.formulas().has(answer)) {
    [:charge]
  } else {
    [:subscript]
  }

  expect salt_labels(question, answer) == expected
}

test "a miscounted atom in a group is a slip of ion, and nothing else" (question: Question) {
  (start, end) = draw_right(question.pair)

  // Some changes make other ions of the table, as with ClO2 and ClO, or O2 and three oxides.
  if end.formula == "O2" { return }
  listed = Negative.all.flat_map(negative => choices(negative.formulas))
  for formula in miscounted(end.formula).filter(formula => not listed.has(formula)) {
    expect salt_labels(question, start.text() + Written { ..end, formula }.text()) == [:ion]
  }
}

test "brackets that are missing, needless or broken are a slip of brackets" (question: Question) {
  (start, end) = draw_right(question.pair)
  answers = start.misbracketed().map(text => text + end.text())
    + end.misbracketed().map(text => start.text() + text)
  for answer in answers { expect salt_labels(question, answer) == [:brackets] }
}

test "brackets around any one symbol are a slip of brackets" (question: Question) {
  right = sim.one_of(question.pair.formulas())
  for at, byte in right.bytes {
    if byte is not 'A'..='Z' { continue }
    end = if right.get(at + 1) is some('a'..='z') { at + 2 } else { at + 1 }
    expect salt_labels(question, "{right[..at]}({right[at..end]}){right[end..]}") == [:brackets]
  }
}

test "brackets around both ions are a slip of brackets" (question: Question) {
  (start, end) = draw_right(question.pair)
  answer = counted(start.formula + end.formula, end.count, true)
  expect salt_labels(question, answer) == [:brackets]
}

test "a slip of brackets doesn't hide a slip of charge" (question: Question) {
  for other in with_other_charges(question) {
    (start, end) = draw_right(other)
    answer = start.text() + counted(end.formula, end.count, not end.needs_brackets())

    // The reading with the fewest mistakes wins, so CuClO2 is copper(I) chlorite if that's closer.
    is_other_ion =
      Negative.all.any(negative => Pair { ..question.pair, negative }.formulas().has(answer))
    expected: List<Topic> = if is_other_ion { [:ion] } else { [:charge, :brackets] }
    expect salt_labels(question, answer) == expected
  }
}

test "a letter in the wrong case is a slip of symbol" (question: Question, molecule: Binary) {
  answer = draw_miscased(sim.one_of(question.pair.formulas()))
  expect salt_labels(question, answer) == [:symbol]
  expect labels(question, molecule.names()[0], draw_miscased(molecule.formula())) == [:symbol]
}

test "a question in the wrong case is refused" (question: Question, molecule: Binary) {
  ion_table = ion_file.parse(question.listing().text())
  for formula in question.pair.formulas() + [molecule.formula()] {
    expect formula_lookup.find(ion_table, draw_miscased(formula)) fails Mistake { .. }
  }
}

test "two compounds that differ only in case stay different" {
  ion_table = ion_file.parse("Co 2+ cobalt\nCO 2+ carbonyl\nCl - chloride")
  (name, formula, other) =
    each(("cobalt chloride", "CoCl2", "COCl2"), ("carbonyl chloride", "COCl2", "CoCl2"))
  wanted = formula_lookup.find(ion_table, formula)
  expect wanted.name(ion_table) == name
  expect formula_marking.mark(ion_table, wanted, formula) == []
  expect formula_marking.mark(ion_table, wanted, other).map(mistake => mistake.topic) == [:symbol]
}

test "a molecule's slips of subscript and of brackets get those labels" (
  question: Question,
  molecule: Binary,
) {
  name = molecule.names()[0]
  first = Written {
    formula: molecule.first.symbol,
    count: molecule.first_prefix.count,
    is_group: false,
  }

  second = Written {
    formula: molecule.second.symbol,
    count: molecule.second_prefix.count,
    is_group: false,
  }

  for text in second.misbracketed() {
    expect labels(question, name, first.text() + text) == [:brackets]
  }

  (first_count, second_count) = (1 + Sim.below(10), 1 + Sim.below(10))
  answer = counted(first.formula, first_count, false) + counted(second.formula, second_count, false)
  slips = [first_count != first.count, second_count != second.count].count(is_wrong => is_wrong)
  expect labels(question, name, answer) == List.filled(slips, Topic.subscript)
}
