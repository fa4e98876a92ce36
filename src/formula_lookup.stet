// Finds the compound that a formula stands for, or says why there's none.
import ./acids { Acid }
import ./compounds { Compound, Substance }
import ./deduction
import ./faulty_acids
import ./hydrates { Water }
import ./hydrogen_cyanide
import ./ions { Ion, Table }
import ./mistakes { Mistake }
import ./molecules
import ./name_lookup
import ./notation { Part }
import ./states
import ./typed_formulas { TypedFormula }

pub fn find(ion_table: Table, text: Str) -> Compound {
  // The compound has the formula that was typed, letter for letter, and the water that was typed.
  // Only an acid's may have (aq) after it.
  claim if succeeds {
    (hydrates.split_formula(text) returns (dry, water)
        and result.substance.is_written_as(notation.tidied(dry).bytes)
        and result.water == water)
      or (result.substance is :acid(acid, _)
        and states.strip_aqueous(text) is some(rest)
        and hydrates.split_formula(rest) returns (dry, water)
        and acid.is_written_as(notation.tidied(dry).bytes)
        and result.water == water)
  }

  claim if succeeds and result.substance is :ionic(salt) { salt.is_in(ion_table) }
  claim if succeeds and result.substance is :acid(acid, _) { ion_table.anions.has(acid.anion) }

  // A formula in small letters is never named as it's typed.
  claim if succeeds { notation.has_capital(text.bytes) }

  // Its name leads back to its formula.
  claim if succeeds {
    name_lookup.read_name(ion_table, result.name(ion_table)).formula() == result.formula()
  }

  identify(ion_table, typed_formulas.parse(text))
}

// A molecule or a salt wins over an acid with the same formula, unless (aq) asks for the acid.
pub fn identify(ion_table: Table, formula: TypedFormula) -> Compound {
  other = if formula.is_aqueous { none } else { molecule_or_salt(ion_table, formula.parts) }
  substance = other else acid_with(ion_table, formula) else fail why_refused(ion_table, formula)
  compound = Compound { substance, water: formula.water }
  check_name_comes_back(ion_table, compound)
  compound
}

// Returns the acid that a formula would be with (aq) added to it, if there is one.
pub fn with_aqueous(ion_table: Table, formula: TypedFormula) -> Compound? {
  if formula.is_aqueous { return none }
  substance = try acid_with(ion_table, formula)
  compound = Compound { substance, water: formula.water }
  check_name_comes_back(ion_table, compound)
  compound
}

// Returns what a formula that ends in (aq) would be without it, if that has a name.
pub fn without_aqueous(ion_table: Table, formula: TypedFormula) -> Substance? {
  if not formula.is_aqueous { return none }
  identify(ion_table, formula.out_of_water()).substance catch _ { none }
}

// Returns each ion of two or more elements that's the whole of the formula, in the table's order.
pub fn lone_ions(ion_table: Table, formula: TypedFormula) -> List<Ion> {
  if formula.is_aqueous or formula.water != :dry { return [] }
  if notation.tally(formula.parts).size < 2 { return [] }
  terms = notation.bare_terms(formula.parts) else return []
  ion_table.ions_spelled(terms)
}

// Fails if salts tie. Two nonmetals are never a salt, even if they're no molecule either.
fn molecule_or_salt(ion_table: Table, parts: [Part]) -> Substance? {
  found = molecules.from_parts(ion_table, parts) catch _ { return none }
  if found is some(molecule) { return :molecular(molecule) }
  if deduction.identify(ion_table, parts) is some(salt) { return :ionic(salt) }
  :hydrogen_cyanide(try hydrogen_cyanide.from_parts(ion_table, parts))
}

// A formula counts even if the table doesn't settle which salt it is.
pub fn is_molecule_or_salt(ion_table: Table, parts: [Part]) -> Bool {
  (molecule_or_salt(ion_table, parts) is not none) catch _ { true }
}

// Fails if acids tie.
fn acid_with(ion_table: Table, formula: TypedFormula) -> Substance? {
  acid_substance(ion_table, try acids.from_formula(ion_table, formula.text))
}

pub fn acid_substance(ion_table: Table, acid: Acid) -> Substance {
  :acid(acid, needs_state: is_molecule_or_salt(ion_table, notation.parse(acid.formula())))
}

// Explains a formula that no compound has.
fn why_refused(ion_table: Table, formula: TypedFormula) -> Mistake {
  parts = formula.parts
  if formula.is_aqueous { return why_no_acid(ion_table, parts) }
  if lone_ions(ion_table, formula).first() is some(ion) {
    return Mistake(:ion, "that's the {ion.name} ion, and not a compound")
  }

  // Two nonmetals are told why they're no molecule.
  _ = molecules.from_parts(ion_table, parts) catch mistake { return mistake }
  faulty_acids.why_refused(ion_table, parts)
    else deduction.why_refused(ion_table, parts, mended => {
      is_named(ion_table, mended, formula.water) catch _ { false }
    })
}

// Blames either the (aq) or what came before it. H2Cl is a molecule, but it has an acid's ions, so
// with (aq) it was meant as an acid.
fn why_no_acid(ion_table: Table, parts: [Part]) -> Mistake {
  if is_molecule_or_salt(ion_table, parts) and not faulty_acids.has_ions_of_acid(ion_table, parts) {
    return states.mistake()
  }

  faulty_acids.why_refused(ion_table, parts) else states.mistake()
}

// Whether the formula is named as a molecule or a salt. Fails if it's one, but is refused.
fn is_named(ion_table: Table, parts: [Part], water: Water) -> Bool {
  substance = molecule_or_salt(ion_table, parts) else return false
  check_name_comes_back(ion_table, Compound { substance, water })
  true
}

// A table can give an ionic compound a molecule's name. With ions named hydrogen and disulfide,
// hydrogen disulfide is H2S2, and so it can't be given as the name of HS2.
fn check_name_comes_back(ion_table: Table, compound: Compound) {
  name = compound.name(ion_table)
  read_back = name_lookup.read_name(ion_table, name) catch _ { none }
  if read_back?.formula() != compound.formula() {
    fail mistakes.unsettled("with this table, another compound is also named", [name])
  }
}
