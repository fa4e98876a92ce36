// Makes one kind of slip in a right formula, and checks that it gets that label and no other.
import sim
import ./draw_helpers { draw_miscased }
import ./formula_lookup
import ./formula_marking
import ./helpers { formula_marks, refusal_of }
import ./hydrates
import ./ion_file
import ./mistakes { Mistake, Topic }
import ./model { Negative, Pair, Question, choices, counted }
import ./molecule_model { Binary }
import ./name_lookup
import ./notation

// One ion as a student writes it.
data Written { formula: Text, count: Int, is_group: Bool }

fn Written.needs_brackets(self) -> Bool { @is_group and @count > 1 }
fn Written.text(self) -> Text { counted(@formula, @count, @needs_brackets()) }

// Writes a compound rightly, in any of its spellings.
fn draw_right(pair: Pair) -> (Written, Written) {
  Pair { positive, negative } = pair
  (positives, negatives) = pair.counts()
  (
    Written {
      formula: sim.one_of(choices(positive.formulas)),
      count: positives,
      is_group: positive.is_group,
    },
    Written {
      formula: sim.one_of(choices(negative.formulas)),
      count: negatives,
      is_group: negative.is_group,
    },
  )
}

fn labels(question: Question, name: Str, dry_answer: Str) -> List<Topic> {
  ion_table = ion_file.parse(question.listing().text())
  wanted = name_lookup.find(ion_table, name + question.water.word)
  found = formula_marking.mark(ion_table, wanted, dry_answer + question.water.draw_ending())
  found.map(mistake => mistake.topic)
}

fn salt_labels(question: Question, dry_answer: Str) -> List<Topic> {
  labels(question, question.listing().names(question.pair)[0], dry_answer)
}

// Returns the compounds that differ from the question's only in the metal's charge.
fn with_other_charges(question: Question) -> List<Pair> {
  metal = choices(question.pair.positive.words)[0]
  question.listing().positives
    .filter(ion => ion != question.pair.positive and choices(ion.words)[0] == metal)
    .map(positive => Pair { ..question.pair, positive })
}

test "a formula for the metal's other charge is a slip of charge" (question: Question) {
  for other in with_other_charges(question) {
    for answer in other.formulas() { expect salt_labels(question, answer) == [:charge] }
  }
}

test "the right ions in other numbers are a slip of subscript" (question: Question) {
  (start, end) = draw_right(question.pair)
  answer = Written { ..start, count: 1 + Sim.below(6) }.text()
    + Written { ..end, count: 1 + Sim.below(12) }.text()
  expected: List<Topic> = if question.pair.formulas().has(answer) {
    []
  } else if with_other_charges(question).any(other => other.formulas().has(answer)) {
    [:charge]
  } else {
    [:subscript]
  }

  expect salt_labels(question, answer) == expected
}

// Returns the group with each of its subscripts changed, in turn, to each number up to 9.
fn miscounted(group: Str) -> List<Text> {
  var ways = List<Text>()
  for at in 1..group.size {
    if not group[at].is_digit() { continue }
    for count in 1..=9 {
      ways.push(counted(group[..at], count, false) + group[at + 1..])
    }
  }

  ways
}

test "a miscounted atom in a group is a slip of ion, and nothing else" (question: Question) {
  (start, end) = draw_right(question.pair)

  // Some changes make other ions of the table, as with ClO2 and ClO, or O2 and three oxides.
  if end.formula == "O2" { return }
  listed = Negative.all.flat_map(negative => choices(negative.formulas))
  for formula in miscounted(end.formula).filter(formula => not listed.has(formula)) {
    expect salt_labels(question, start.text() + Written { ..end, formula }.text()) == [:ion]
  }
}

// Returns each way to bracket an ion wrongly, while keeping its atoms.
fn Written.misbracketed(self) -> List<Text> {
  digits = counted("", @count, false)
  var ways: List<Text> = [
    "[{@formula}]{digits}",
    "({@formula}{digits}",
    "{@formula}){digits}",
    "(({@formula})){digits}",
  ]
  ways.push(counted(@formula, @count, not @needs_brackets()))
  if @count > 1 { ways.push("({@formula}{digits})") }
  ways
}

test "brackets that are missing, needless or broken are a slip of brackets" (question: Question) {
  (start, end) = draw_right(question.pair)
  answers = start.misbracketed().map(text => text + end.text())
    + end.misbracketed().map(text => start.text() + text)
  for answer in answers { expect salt_labels(question, answer) == [:brackets] }
}

test "brackets around any one symbol are a slip of brackets" (question: Question) {
  right = sim.one_of(question.pair.formulas())
  for at, byte in right.bytes {
    if byte is not 'A'..='Z' { continue }
    end = if right.get(at + 1) is some('a'..='z') { at + 2 } else { at + 1 }
    expect salt_labels(question, "{right[..at]}({right[at..end]}){right[end..]}") == [:brackets]
  }
}

test "brackets around both ions are a slip of brackets" (question: Question) {
  (start, end) = draw_right(question.pair)
  answer = counted(start.formula + end.formula, end.count, true)
  expect salt_labels(question, answer) == [:brackets]
}

test "a slip of brackets doesn't hide a slip of charge" (question: Question) {
  for other in with_other_charges(question) {
    (start, end) = draw_right(other)
    answer = start.text() + counted(end.formula, end.count, not end.needs_brackets())

    // The reading with the fewest mistakes wins, so CuClO2 is copper(I) chlorite if that's closer.
    is_other_ion =
      Negative.all.any(negative => Pair { ..question.pair, negative }.formulas().has(answer))
    expected: List<Topic> = if is_other_ion { [:ion] } else { [:charge, :brackets] }
    expect salt_labels(question, answer) == expected
  }
}

test "a slip gets the same lines whichever ion is first, if either may be" (question: Question) {
  negative = sim.one_of(Negative.all.filter(negative => negative.may_come_first()))
  asked = Question { ..question, pair: Pair { ..question.pair, negative } }
  ion_table = ion_file.parse(asked.listing().text())
  wanted = name_lookup.find(ion_table, asked.names()[0])

  // The metal may have another charge, any count may be wrong, and the water may lack its dot.
  (positive_ion, negative_ion) = draw_right(sim.one_of([asked.pair] + with_other_charges(asked)))
  start = Written { ..positive_ion, count: sim.one_of([positive_ion.count, 1 + Sim.below(3)]) }
  end = Written { ..negative_ion, count: sim.one_of([negative_ion.count, 1 + Sim.below(4)]) }
  water = sim.one_of([asked.water.draw_ending(), asked.water.draw_near().draw_ending(), "(H2O)3"])
  cut_across = "{end.formula[..end.formula.size - 1]}({end.formula[end.formula.size - 1..]})"
  halves = [(start.text(), end.text()), (start.text(), cut_across)]
    + start.misbracketed().map(text => (text, end.text()))
    + end.misbracketed().map(text => (start.text(), text))
    + miscounted(start.formula).map(formula => (Written { ..start, formula }.text(), end.text()))
    + miscounted(end.formula).map(formula => (start.text(), Written { ..end, formula }.text()))

  for (first, second) in halves {
    // An open bracket takes in whatever follows it, so its fault depends on the order.
    if (first + second).count("(") > (first + second).count(")") { continue }

    // Malonate that's miscounted as C3H2O looks like water with no dot, but only at the end.
    if hydrates.ends_in_water(second) { continue }
    expect formula_marking.mark(ion_table, wanted, second + first + water)
      == formula_marking.mark(ion_table, wanted, first + second + water)
    expect refusal_of(ion_table, second + first + water)
      == refusal_of(ion_table, first + second + water)
  }
}

test "any other negative ion is told that it comes second" (question: Question) {
  if question.pair.negative.may_come_first() { return }
  ion_table = ion_file.parse(question.listing().text())
  wanted = name_lookup.find(ion_table, question.names()[0])
  (start, end) = draw_right(question.pair)
  answer = end.text() + start.text() + question.water.draw_ending()
  expect formula_marks(ion_table, wanted, answer) == ["ion: the positive ion is written first"]
}

// Returns the ways to write several of a group without brackets around just the group.
fn Written.unbracketed(self) -> List<Text> {
  terms = notation.parse(@formula).flat_map(part => part.terms())
  multiplied = terms.map(term => "{term.element.symbol}{term.count * @count}").join("")
  ["{@formula}{@count}", "({@formula}{@count})", multiplied, "({multiplied})"]
}

test "if a refusal asks for brackets around my negative ion, they get it named" (
  question: Question,
) {
  ion_table = ion_file.parse(question.listing().text())
  negative = question.pair.negative
  if not negative.is_group { return }
  advice = "brackets: for more than one {choices(negative.words)[0]} ion"
  (positive_ion, negative_ion) = draw_right(question.pair)
  start = Written { ..positive_ion, count: sim.one_of([positive_ion.count, 1 + Sim.below(4)]) }
  is_negative_first = negative.may_come_first() and Sim.below(2) == 0
  water = question.water.draw_ending()
  for count in 2..=6 {
    end = Written { ..negative_ion, count }
    formulas = ([end.text()] + end.unbracketed()).map(text => if is_negative_first {
      text + start.text()
    } else {
      start.text() + text
    })

    is_named = refusal_of(ion_table, formulas[0] + water) is none
    for formula in formulas[1..] {
      refusal = refusal_of(ion_table, formula + water) else continue
      expect is_named or not refusal.starts_with(advice)

      // And a right formula that has only lost those brackets is asked for them. But Cu(ClO2) is
      // as close to copper(I) chlorite, which takes none.
      is_other = refusal_of(ion_table, formula.replace("(", "").replace(")", "")) is none
      if is_named and not is_other and (start.count, count) == question.pair.counts() {
        expect refusal.starts_with(advice)
      }
    }
  }
}

test "a letter in the wrong case is a slip of symbol" (question: Question, molecule: Binary) {
  answer = draw_miscased(sim.one_of(question.pair.formulas()))
  expect salt_labels(question, answer) == [:symbol]
  expect labels(question, molecule.names()[0], draw_miscased(molecule.formula())) == [:symbol]
}

test "a question in the wrong case is refused" (question: Question, molecule: Binary) {
  ion_table = ion_file.parse(question.listing().text())
  for formula in question.pair.formulas() + [molecule.formula()] {
    expect formula_lookup.find(ion_table, draw_miscased(formula)) fails Mistake { .. }
  }
}

test "two compounds that differ only in case stay different" {
  ion_table = ion_file.parse("Co 2+ cobalt\nCO 2+ carbonyl\nCl - chloride")
  (name, formula, other) =
    each(("cobalt chloride", "CoCl2", "COCl2"), ("carbonyl chloride", "COCl2", "CoCl2"))
  wanted = formula_lookup.find(ion_table, formula)
  expect wanted.name(ion_table) == name
  expect formula_marking.mark(ion_table, wanted, formula) == []
  expect formula_marking.mark(ion_table, wanted, other).map(mistake => mistake.topic) == [:symbol]
}

test "a molecule's slips of subscript and of brackets get those labels" (
  question: Question,
  molecule: Binary,
) {
  name = molecule.names()[0]
  first = Written {
    formula: molecule.first.symbol,
    count: molecule.first_prefix.count,
    is_group: false,
  }

  second = Written {
    formula: molecule.second.symbol,
    count: molecule.second_prefix.count,
    is_group: false,
  }

  for text in second.misbracketed() {
    expect labels(question, name, first.text() + text) == [:brackets]
  }

  (first_count, second_count) = (1 + Sim.below(10), 1 + Sim.below(10))
  answer = counted(first.formula, first_count, false) + counted(second.formula, second_count, false)
  slips = [first_count != first.count, second_count != second.count].count(is_wrong => is_wrong)
  expect labels(question, name, answer) == List.filled(slips, Topic.subscript)
}
