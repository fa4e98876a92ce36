// Ionic compounds. Every ionic formula that the program writes comes from a Salt.
import ./ions { Anion, Cation, Ion }
import ./notation { Count, Part, Term }

pub type IonCount = Int where 1 <= it <= ions.max_charge

pub type Salt {
  pub readonly cation: Cation,
  pub readonly anion: Anion,
  pub readonly cation_count: IonCount,
  pub readonly anion_count: IonCount,
}
  // The charges total exactly zero.
  claim @cation_count * @cation.charge + @anion_count * @anion.charge == 0

pub fn Salt.new(take cation: Cation, take anion: Anion) -> Salt {
  claim result.cation == old cation and result.anion == old anion

  positive = cation.charge
  negative = -anion.charge
  common = positive.gcd(negative)
  Salt { cation, anion, cation_count: negative / common, anion_count: positive / common }
}

pub fn Salt.parts(self) -> List<Part> {
  ion_parts(@cation, @cation_count) + ion_parts(@anion, @anion_count)
}

pub fn Salt.formula(self) -> Text { notation.write(@parts()) }

// Says how a metal's charge follows from the need for balance.
pub fn Salt.deduction(self) -> Text {
  total = ions.write_charge(@anion_count * @anion.charge)
  atoms = @cation_count * @cation.metal_atoms()
  metal = if atoms == 1 { "the {@cation.name}" } else { "each of the {atoms} {@cation.name} atoms" }
  "the {@anion.name} comes to {total}, so {metal} is {ions.write_charge(@cation.charge_per_atom())}"
}

// Brackets go around a group of atoms, and only when there's more than one of that group.
pub fn ion_parts(ion: Ion, count: IonCount) -> List<Part> {
  if count == 1 { return notation.bare_parts(ion.spelling) }
  if ion.is_single_atom() {
    return [:bare(Term { element: ion.spelling[0].element, count })]
  }

  [:bracketed(ion.spelling, count)]
}
