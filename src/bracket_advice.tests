// When a question is asked for brackets around its negative ion.
import sim
import server/scenarios
import ./command_helpers { refuses, run }
import ./draw_helpers { Written, draw_right }
import ./helpers { name_or_refusal, refusal_of }
import ./ion_file
import ./model { Question, choices }

test "a question is only asked for brackets that would get it named" with scenarios {
  expect run("name K2S2O8")
    == refuses("ion: what follows potassium isn't a negative ion in the table")
  expect run("check-name AlOH2 aluminum hydroxide")
    == refuses("ion: what follows aluminum isn't a negative ion in the table")
  expect run("name AlOH3") == refuses(
    "brackets: for more than one hydroxide ion, put OH in brackets, with the subscript outside"
  )
  expect run("name CaNO32") == refuses(
    "brackets: for more than one nitrate ion, put NO3 in brackets, with the subscript outside"
  )
}

test "advice on brackets never leads to a tie, another ion, or another compound's name" {
  // Only one of the two spellings is shared.
  tin = "Sn 2+ tin\nSn 4+ tin\nClO, OCl - hypochlorite\nOCl 2- other"
  expect name_or_refusal(ion_file.parse(tin), "SnCl2O2")
    .starts_with("brackets: for more than one hypochlorite ion")
  expect name_or_refusal(ion_file.parse(tin), "SnO2Cl2")
    == "ion: what follows tin isn't a negative ion in the table"

  mercury = "Hg2 2+ mercury\nHg 2+ mercury\nMnO4 - permanganate\nMnO4 2- manganate"
  expect name_or_refusal(ion_file.parse(mercury), "Hg2MnO42")
    .starts_with("brackets: for more than one permanganate ion")

  expect name_or_refusal(ion_file.parse("BH2 2+ boron\nN3 - nitride"), "BH2N6")
    == "ion: what follows boron isn't a negative ion in the table"
}

test "if a refusal asks for brackets around my negative ion, they get it named" (
  question: Question,
) {
  ion_table = ion_file.parse(question.listing().text())
  negative = question.pair.negative
  if not negative.is_group { return }
  advice = "brackets: for more than one {choices(negative.words)[0]} ion"
  (positive_ion, negative_ion) = draw_right(question.pair)
  start = Written { ..positive_ion, count: sim.one_of([positive_ion.count, 1 + Sim.below(4)]) }
  is_negative_first = negative.may_come_first() and Sim.below(2) == 0
  water = question.water.draw_ending()
  for count in 2..=6 {
    end = Written { ..negative_ion, count }
    formulas = ([end.text()] + end.unbracketed()).map(text => if is_negative_first {
      text + start.text()
    } else {
      start.text() + text
    })

    is_named = refusal_of(ion_table, formulas[0] + water) is none
    for formula in formulas[1..] {
      refusal = refusal_of(ion_table, formula + water) else continue
      expect is_named or not refusal.starts_with(advice)

      // And a right formula that has only lost those brackets is asked for them. But Cu(ClO2) is
      // as close to copper(I) chlorite, which takes none.
      is_other = refusal_of(ion_table, formula.replace("(", "").replace(")", "")) is none
      if is_named and not is_other and (start.count, count) == question.pair.counts() {
        expect refusal.starts_with(advice)
      }
    }
  }
}
