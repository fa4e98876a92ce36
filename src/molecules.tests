// Molecules of two nonmetals, and their names.
import sim
import server/scenarios
import ./command_helpers { marks_wrong, prints, run }
import ./elements { Element }
import ./formula_lookup
import ./helpers { built_in, expect_pair }
import ./ion_file
import ./ions { Table }
import ./mistakes { Mistake }
import ./name_lookup
import ./notation
import ./prefixes { Prefixed }

test "a molecule is translated both ways" {
  ion_table = built_in()
  expect_pair(ion_table, "CO", "carbon monoxide")
  expect_pair(ion_table, "N2O5", "dinitrogen pentoxide")
  expect_pair(ion_table, "P4O10", "tetraphosphorus decoxide")
  expect_pair(ion_table, "NI3", "nitrogen triiodide")
  expect_pair(ion_table, "XeF4", "xenon tetrafluoride")
  expect_pair(ion_table, "SiO2", "silicon dioxide")
  expect_pair(ion_table, "H2O", "water")
  expect_pair(ion_table, "HF", "hydrogen fluoride")
  expect name_lookup.find(ion_table, "dinitrogen pentaoxide").formula() == "N2O5"
  expect name_lookup.find(ion_table, "dihydrogen monoxide").formula() == "H2O"
}

test "each of the thirteen usual names is translated both ways" {
  (formula, name) = each(
    ("H2O", "water"),
    ("NH3", "ammonia"),
    ("CH4", "methane"),
    ("H2O2", "hydrogen peroxide"),
    ("HF", "hydrogen fluoride"),
    ("HCl", "hydrogen chloride"),
    ("HBr", "hydrogen bromide"),
    ("HI", "hydrogen iodide"),
    ("H2S", "hydrogen sulfide"),
    ("H2Se", "hydrogen selenide"),
    ("H2Te", "hydrogen telluride"),
    ("BN", "boron nitride"),
    ("SiC", "silicon carbide"),
  )
  expect_pair(built_in(), formula, name)
}

test "every word that a molecule's name can have reads back as its element and its count" {
  for place in Place.all {
    for element in Element.all.filter(
      element => element.kind != :metal and place.stem(element) is not none
    ) {
      for count in 1..=99 {
        found = read_word(place, word(place, Atoms { element, count }))
        expect found?.element == element and (found?.prefix else 1) == count
      }
    }
  }
}

test "a faulty molecule is refused" {
  ion_table = built_in()
  expect name_lookup.find(ion_table, each("nitrogen oxide", "monocarbon dioxide")) fails Mistake {
    topic: :prefix,
    ..,
  }

  expect name_lookup.find(
    ion_table,
    each("carbon", "carbon dioxygen", "oxygen dioxide"),
  ) fails Mistake { topic: :element, .. }

  expect name_lookup.find(ion_table, "carbon(IV) oxide") fails Mistake { topic: :charge, .. }
  expect formula_lookup.find(ion_table, each("OO", "FXe")) fails Mistake { topic: :element, .. }

  expect formula_lookup.find(ion_table, "C100H202") fails Mistake { topic: :subscript, .. }
  expect formula_lookup.find(ion_table, each("Hf", "WF6")) fails Mistake { topic: :ion, .. }
}

test "a metalloid is a metal if the table lists it" {
  expect_pair(built_in(), "SbCl3", "antimony trichloride")
  ion_table = ion_file.parse("Sb 3+ antimony\nSb 5+ antimony\nCl - chloride")
  expect_pair(ion_table, "SbCl3", "antimony(III) chloride")
  expect name_lookup.find(ion_table, "antimony dichloride") fails Mistake { .. }
}

test "a table with the hydrogen ion leaves molecules alone" {
  ion_table = ion_file.parse("H + hydrogen\nO 2- oxide\nNO3 - nitrate")
  expect_pair(ion_table, "HNO3", "hydrogen nitrate")
  expect_pair(ion_table, "H2O", "water")
  expect_pair(ion_table, "HO2", "hydrogen dioxide")
}

test "a name that's both a molecule's and a pair of ions' is kept if they agree" {
  ion_table = ion_file.parse("H + hydrogen\nI3 - triiodide\nS2 2- disulfide\nCl - chloride")
  expect_pair(ion_table, "HI3", "hydrogen triiodide")
  expect_pair(ion_table, "HCl", "hydrogen chloride")
  expect_pair(ion_table, "H2S2", "dihydrogen disulfide")
  expect name_lookup.find(ion_table, "hydrogen disulfide").formula() == "H2S2"
}

test "every molecule that has a name comes back from it" (
  first_count: Prefixed,
  second_count: Prefixed,
) {
  ion_table = Table()
  nonmetals = Element.all.filter(element => element.kind != :metal)
  first = nonmetals[Sim.below(nonmetals.size)]
  second = nonmetals[Sim.below(nonmetals.size)]
  formula = "{first.symbol}{notation.subscript(first_count)}{second.symbol}{notation.subscript(second_count)}"
  compound = formula_lookup.find(ion_table, formula) catch mistake {
    expect mistake.topic == :element
    expect first == second or second.symbol is "He" | "Ne" | "Ar" | "Kr" | "Xe" | "Rn" | "Ts" | "Og"
    return
  }

  expect name_lookup.find(ion_table, compound.name(ion_table)).formula() == formula
}

test "a wrong name is explained against the molecule's usual name" with scenarios {
  expect run("check-name H2S 'hydrogen sulfate'") == marks_wrong(
    ["element: the second element is sulfur, written sulfide here"],
    "The name is hydrogen sulfide",
  )
  expect run("check-name HCl 'monohydrogen chlorine'") == marks_wrong(
    [
      "prefix: the usual name has no prefix, so write hydrogen",
      "element: the second element is chlorine, written chloride here",
    ],
    "The name is hydrogen chloride",
  )
  expect run("check-name H2O2 'hydrogen oxide'") == marks_wrong(
    ["element: the second element is oxygen, written peroxide here"],
    "The name is hydrogen peroxide",
  )
  expect run("check-name NH3 ammonium") == marks_wrong(
    ["element: this compound goes by its usual name, ammonia"],
    "The name is ammonia",
  )
  expect run("check-name H2S 'dihydrogen monosulfide'") == prints("Correct")
}
