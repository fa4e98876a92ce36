// The periodic table. It doesn't depend on the instructor's table of ions.

pub type Kind = metal | metalloid | nonmetal

pub table Element | symbol: Str | kind: Kind = :metal {
  hydrogen        | "H"         | :nonmetal
  helium          | "He"        | :nonmetal
  lithium         | "Li"
  beryllium       | "Be"
  boron           | "B"         | :metalloid
  carbon          | "C"         | :nonmetal
  nitrogen        | "N"         | :nonmetal
  oxygen          | "O"         | :nonmetal
  fluorine        | "F"         | :nonmetal
  neon            | "Ne"        | :nonmetal
  sodium          | "Na"
  magnesium       | "Mg"
  aluminum        | "Al"
  silicon         | "Si"        | :metalloid
  phosphorus      | "P"         | :nonmetal
  sulfur          | "S"         | :nonmetal
  chlorine        | "Cl"        | :nonmetal
  argon           | "Ar"        | :nonmetal
  potassium       | "K"
  calcium         | "Ca"
  scandium        | "Sc"
  titanium        | "Ti"
  vanadium        | "V"
  chromium        | "Cr"
  manganese       | "Mn"
  iron            | "Fe"
  cobalt          | "Co"
  nickel          | "Ni"
  copper          | "Cu"
  zinc            | "Zn"
  gallium         | "Ga"
  germanium       | "Ge"        | :metalloid
  arsenic         | "As"        | :metalloid
  selenium        | "Se"        | :nonmetal
  bromine         | "Br"        | :nonmetal
  krypton         | "Kr"        | :nonmetal
  rubidium        | "Rb"
  strontium       | "Sr"
  yttrium         | "Y"
  zirconium       | "Zr"
  niobium         | "Nb"
  molybdenum      | "Mo"
  technetium      | "Tc"
  ruthenium       | "Ru"
  rhodium         | "Rh"
  palladium       | "Pd"
  silver          | "Ag"
  cadmium         | "Cd"
  indium          | "In"
  tin             | "Sn"
  antimony        | "Sb"        | :metalloid
  tellurium       | "Te"        | :metalloid
  iodine          | "I"         | :nonmetal
  xenon           | "Xe"        | :nonmetal
  cesium          | "Cs"
  barium          | "Ba"
  lanthanum       | "La"
  cerium          | "Ce"
  praseodymium    | "Pr"
  neodymium       | "Nd"
  promethium      | "Pm"
  samarium        | "Sm"
  europium        | "Eu"
  gadolinium      | "Gd"
  terbium         | "Tb"
  dysprosium      | "Dy"
  holmium         | "Ho"
  erbium          | "Er"
  thulium         | "Tm"
  ytterbium       | "Yb"
  lutetium        | "Lu"
  hafnium         | "Hf"
  tantalum        | "Ta"
  tungsten        | "W"
  rhenium         | "Re"
  osmium          | "Os"
  iridium         | "Ir"
  platinum        | "Pt"
  gold            | "Au"
  mercury         | "Hg"
  thallium        | "Tl"
  lead            | "Pb"
  bismuth         | "Bi"
  polonium        | "Po"
  astatine        | "At"        | :nonmetal
  radon           | "Rn"        | :nonmetal
  francium        | "Fr"
  radium          | "Ra"
  actinium        | "Ac"
  thorium         | "Th"
  protactinium    | "Pa"
  uranium         | "U"
  neptunium       | "Np"
  plutonium       | "Pu"
  americium       | "Am"
  curium          | "Cm"
  berkelium       | "Bk"
  californium     | "Cf"
  einsteinium     | "Es"
  fermium         | "Fm"
  mendelevium     | "Md"
  nobelium        | "No"
  lawrencium      | "Lr"
  rutherfordium   | "Rf"
  dubnium         | "Db"
  seaborgium      | "Sg"
  bohrium         | "Bh"
  hassium         | "Hs"
  meitnerium      | "Mt"
  darmstadtium    | "Ds"
  roentgenium     | "Rg"
  copernicium     | "Cn"
  nihonium        | "Nh"
  flerovium       | "Fl"
  moscovium       | "Mc"
  livermorium     | "Lv"
  tennessine      | "Ts"        | :nonmetal
  oganesson       | "Og"        | :nonmetal
}

pub fn from_symbol(symbol: Str) -> Element? {
  // A symbol has to match letter for letter, so its case is never guessed.
  claim if result is some(element) { element.symbol == symbol }
  claim if result is none {
    every element in Element.all { element.symbol != symbol }
  }

  for element in Element.all {
    if element.symbol == symbol { return element }
  }

  none
}

test "each element has its own symbol" {
  expect Element.all.size == 118
  for element in Element.all { expect from_symbol(element.symbol) == element }
}

test from_symbol {
  "Co" => :cobalt
  "CO" => none
  "co" => none
  ""   => none
}
