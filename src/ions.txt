# Each line has an ion's formula, its charge and its name.
# After a comma come other formulas or names, which are accepted but never written.

# Positive ions with one charge
Li    1+  lithium
Na    1+  sodium
K     1+  potassium
Rb    1+  rubidium
Cs    1+  cesium, caesium
Ag    1+  silver
NH4   1+  ammonium
Be    2+  beryllium
Mg    2+  magnesium
Ca    2+  calcium
Sr    2+  strontium
Ba    2+  barium
Zn    2+  zinc
Cd    2+  cadmium
Al    3+  aluminum, aluminium
Ga    3+  gallium
Sc    3+  scandium

# A metal with several charges has a line for each, and so gets a roman numeral.
Ti    2+  titanium
Ti    3+  titanium
Ti    4+  titanium
V     2+  vanadium
V     3+  vanadium
V     4+  vanadium
V     5+  vanadium
Cr    2+  chromium
Cr    3+  chromium
Cr    4+  chromium
Cr    6+  chromium
Mn    2+  manganese
Mn    3+  manganese
Mn    4+  manganese
Mn    7+  manganese
Fe    2+  iron, ferrous
Fe    3+  iron, ferric
Co    2+  cobalt
Co    3+  cobalt
Ni    2+  nickel
Ni    3+  nickel
Cu    1+  copper, cuprous
Cu    2+  copper, cupric
Sn    2+  tin, stannous
Sn    4+  tin, stannic
Pt    2+  platinum
Pt    4+  platinum
Au    1+  gold
Au    3+  gold
Hg2   2+  mercury, mercurous
Hg    2+  mercury, mercuric
Pb    2+  lead, plumbous
Pb    4+  lead, plumbic
Bi    3+  bismuth
Bi    5+  bismuth

# Negative atoms
H     1-  hydride
F     1-  fluoride
Cl    1-  chloride
Br    1-  bromide
I     1-  iodide
O     2-  oxide
S     2-  sulfide, sulphide
Se    2-  selenide
N     3-  nitride
P     3-  phosphide

# Negative groups
OH      1-  hydroxide
O2      2-  peroxide
CN      1-  cyanide
SCN     1-  thiocyanate
NO2     1-  nitrite
NO3     1-  nitrate
ClO, OCl  1-  hypochlorite
ClO2    1-  chlorite
ClO3    1-  chlorate
ClO4    1-  perchlorate
BrO3    1-  bromate
IO3     1-  iodate
MnO4    1-  permanganate
CO3     2-  carbonate
HCO3    1-  hydrogen carbonate, bicarbonate
C2O4    2-  oxalate
C2H3O2, CH3COO, CH3CO2  1-  acetate
SO3     2-  sulfite, sulphite
HSO3    1-  hydrogen sulfite, bisulfite, hydrogen sulphite, bisulphite
SO4     2-  sulfate, sulphate
HSO4    1-  hydrogen sulfate, bisulfate, hydrogen sulphate, bisulphate
S2O3    2-  thiosulfate, thiosulphate
CrO4    2-  chromate
Cr2O7   2-  dichromate
SiO3    2-  silicate
PO3     3-  phosphite
PO4     3-  phosphate
HPO4    2-  hydrogen phosphate
H2PO4   1-  dihydrogen phosphate
AsO4    3-  arsenate
