import ./helpers { built_in }
import ./ion_file
import ./name_lookup
import ./salts { Salt }

// Returns none if I'm asked to type the capitals.
fn read_back(ion_table: Table, formula: Str) -> Text? {
  put_in(ion_table, formula.lower_ascii()) catch _ { none }
}

test "only the capitals change, and a state gets none" {
  formula = each(
    "NaCl",
    "(CH3)2O",
    " Fe₂O₃ * 2 H₂O ",
    "HCl·½H2O (aq)",
    "H2C2O4(aq).2H2O",
    "NaCl(s)",
    "Fe(S)2",
  )
  expect read_back(built_in(), formula) == formula
}

test "a formula with a capital, or with letters that are no symbols, is left as it is" {
  text =
    each("Nacl", "nacL", "mgso4.7H2O", "hcl(AQ)", "naclÉ", "naclé", "xq2", "nacl.xh2o", "", "2")
  expect put_in(built_in(), text) == text
}

test "capitals are never guessed" {
  // The other way is a compound, an element, an ion, a faulty salt, or refused in other words.
  formula = each("CaS", "CsI", "CO", "SN", "HF", "ScN", "NAs", "CuSO5", "CO(NH2)2")
  expect read_back(built_in(), formula) is none
}

test "a way that means nothing doesn't count" {
  formula = each("CO2", "NO2", "CS2", "SiO2", "NI3", "NH3", "HF(aq)", "HF.2H2O", "PbI2", "CoCl2")
  expect read_back(built_in(), formula) == formula
}

test "the table decides which ways mean something" {
  (cobalt, carbonyl) = ("Co 2+ cobalt\n", "CO 2+ carbonyl\n")
  expect read_back(ion_file.parse("{cobalt}Cl - chloride"), "cocl2") == "CoCl2"
  expect read_back(ion_file.parse("{carbonyl}Cl - chloride"), "cocl2") == "COCl2"
  expect read_back(ion_file.parse("{cobalt}{carbonyl}Cl - chloride"), "cocl2") is none
  expect read_back(ion_file.parse(cobalt), "cas") == "CAs"

  // A compound counts even if it's in a tie.
  tied = "Ca + calcium\nCa 2+ calcium\nS - subsulfide\nS 2- sulfide"
  expect read_back(ion_file.parse(tied), "cas") is none
}

test "I'm not asked for brackets that would still leave the capitals open" {
  ion_table = ion_file.parse("Co 2+ cobalt\nCO 2+ carbonyl\nCN - cyanide")
  expect read_back(ion_table, each("cocn2", "co(cn)2")) is none
}

test "nearly every built-in salt and acid is read back from small letters, in each spelling" {
  ion_table = built_in()
  of_salts = ion_table.cations.flat_map(
    cation => ion_table.anions.flat_map(anion => Salt(cation, anion).formulas())
  )
  of_acids = name_lookup.settled_acids(ion_table)
    .flat_map(acid => acid.substance.formulas().map(formula => "{formula}(aq)"))
  missed = (of_salts + of_acids).filter(formula => read_back(ion_table, formula) != formula)
  expect missed == ["CsI", "CaS", "BaS", "ScN"]
  expect missed.all(formula => read_back(ion_table, formula) is none)
}
