# Notes

## Rules that must always hold
1. Every ionic formula that I'm shown has charges that total exactly zero, in the smallest whole numbers. Every acid's has just enough added hydrogen to cancel its ion.
2. I see a roman numeral only on a metal that has several charges in my instructor's table, and such a metal always has one.
3. Letter case in a formula is never guessed: Co is cobalt, and CO is carbon and oxygen. A formula in small letters gets the same name and the same marks as the formula that I'm told it was read as.
4. A name and its formula mean the same compound, water and all. If the table leaves it open, I'm told so. The formula that's written for an acid is named as that acid, and never as a gas or a salt.
5. A right answer is never marked wrong, and a wrong answer is never marked right.
6. When my answer is wrong, I'm told which part: the ion, the charge, a subscript or the brackets. If my attached water has no dot, I'm told that first.
7. When the marks tell me to write a word, it's a word of the name that I'm then shown.
8. If my formula for a hydrate ends in its water, I'm never told that it has none. If a state or letter case is all that's wrong with it, its water isn't blamed.
9. A formula with its acetate first means the same compound as it does in the usual order.
10. If a refusal asks me for brackets around a negative ion, my formula is named once its brackets are right.
11. I'm only told where a numeral goes if my name has one, and it isn't right after a metal's name.

## Other rules
These are the rules that neither SPEC.md nor README.md gives.

### Messages
- `name` and `formula` refuse a faulty question, such as Ca(Cl)2, Ca2S2 or sodium(I) chloride, and say what's wrong with it.
- An answer that can't be read at all is wrong, and only its first fault is reported. Nothing is said about how much water it has.
- A symbol in brackets may look like a numeral, so a wrong formula for NI3 is told that it needs "nitrogen (N) and then iodine (I)". A symbol has a space before its bracket, and a numeral never has.

### Formulas
- A subscript of 1, a leading number and a written charge are all mistakes. Real subscripts, as in H₂O, are fine. An ion's own subscripts are never reduced.
- Brackets go around a group of atoms only when there's more than one of it, so Na(OH) is wrong. They're round, and never nested. Brackets around one symbol of an ion, as in (Hg)2Cl2 or Na2(O)2, are a slip of brackets, and don't make it another ion.
- If the table splits a formula in two ways, the reading whose negative ion is a single atom wins. So PbO2 is lead(IV) oxide, and lead(II) peroxide is a wrong name for it. Any other tie is refused, and the readings are listed.
- A formula with attached water or with brackets is never taken for a lone ion. An ion whose formula is also a compound's, but which is refused for a tie or for its name, gets that refusal alone.
- A question isn't read as several of a negative ion without their brackets, unless it would be named with all of its brackets right, in the spelling and order that were typed. So NH42S2O8 is told about its negative ion, and not about brackets for ammonium.
- If a wrong answer can be read in several ways, the reading with the fewest mistakes is reported. Its subscripts are judged by the ions that the student used. Slips of case and of brackets get those labels in any of the table's spellings, so NaCH3CoO is told about its case.
- An answer is only taken to have several of a wrong ion, with their brackets left out, if they balance the right other ion. So for calcium nitrate, CaNO22 is told about its ion and its brackets, and for potassium perchlorate, KClO5 only about its ion.
- An answer that's just the compound's negative ion, once and in any spelling, is told only to begin with the positive ion, and then about its water. That's unless it already begins with the positive ion's only element, as CrO4 does for chromium(III) chromate, or HSO4 if the positive ion is hydrogen.
- A formula with an acetate first gets the same marks and refusals as in the usual order, for slips of charge, subscript, brackets, case and water, and for a miscounted atom, as in CH4COONa. No line is reworded for that order, so CH3COO3Pb is told that what follows lead isn't a negative ion, and an answer whose symbols spell no listed ion is told how the usual formula begins and ends. In a tie, that order counts like any other reading of the formula as it's typed, so one order may have a tie that the other lacks.

### Small letters
- The "read as" line comes first, and has my own spaces, dots and subscripts. A refusal has no such line.
- If the capitals can go in in several ways, the only way that means something is taken, with README.md's exception for molecules. What means something is a compound, even one in a tie, a lone ion, an element's bare symbol, or the ions of a salt or an acid with the wrong subscripts or brackets. With (aq), it's only an acid's ions. So `sn` isn't read as SN, nor `nas` as NAs, but `hf(aq)` is HF(aq). And `cocl2` is CoCl2, since the program can't name phosgene, COCl2.
- If none of several ways means something, I'm asked to type the capitals, unless the way that takes a short symbol wherever it can gets the same refusal as the way that takes a long one. So `cuso4(s)` is told about its state, and `cuso5` is asked for its capitals.
- If any letters can't be symbols, as in `xq2` or `nacl.xh2o`, the formula is refused as it was typed.

### States
- A state is a mistake everywhere, apart from (aq) at the very end of an acid's formula, where a space may come before it. So H2O(aq) and NaCl(aq) are told to leave it out, though H2Cl(aq) and HBrO(aq) are taken for faulty acids.
- After a formula's symbols, a state is in small letters with no spaces inside, since (S) is sulfur. In a question in small letters, it gets no capitals at the end or before the dot.
- At the end of a name or after attached water, a state may be in either case, and is told before any other fault. So (l) is no numeral at the end of a name.

### Names and numerals
- Case means nothing in a name, so `Iron(iii) Sulfate` is read as iron(III) sulfate.
- A numeral is the charge on each atom, so Hg2 with a charge of 2+ is mercury(I). A name that only one ion has, such as ferric, takes none. Brackets anywhere but after the first word that hold neither a numeral, a number nor a state are a mistake of brackets.
- A word before the right positive ion gets its one line whatever the answer's numeral, other words and water, and `formula` says that the word isn't a positive ion in the table. Any other name with a numeral on a metal that isn't its first word gets one line too: that its first word isn't a positive ion, or else that a name has just one. A metal is known by its names in the table and in the periodic table, so a misspelled one doesn't count.
- A numeral in an acid's name gets "an acid's name takes no numeral", wherever it's put, and with or without its brackets. A question is refused with that line.
- If a name that begins with anhydrous is the table's own for a salt or an acid, the word is just a part of that name.

### Attached water
- Attached water is a half (hemihydrate) or a whole number, and hydrate needs a prefix. But where hydrate is all that follows one of the table's positive ions and any numeral, it's a wrong name for the negative ion. No ion in the table may have that name.
- If the water could be read but for a small letter, an answer with the compound's letters is told about its case, and then about any wrong amount. Any other answer, or a question, is told only that H2O is written in capitals.
- An answer ends in its water if it ends in H2O, or in H2O and a closing round bracket, with or without a subscript, which may be ½ or 1/2. But a right formula for the dry compound has no water, even if it ends like that.

### Molecules
- Without (aq), a formula of two nonmetals is named as a molecule, in the order that it's written, and never as a pair of ions. A metalloid is a metal if the table lists it as a positive ion, so SbCl3 is antimony(III) chloride with one table, and antimony trichloride with another.
- A molecule's first element takes no mono, and its second always takes a prefix. Both pentoxide and pentaoxide are right.
- Water, ammonia, methane, hydrogen peroxide, HF, HCl, HBr, HI, H2S, H2Se, H2Te, BN and SiC get their usual names. Their names with prefixes are right too, and those words aren't blamed if something else is wrong. For H2S, `dihydrogen(I) monosulfide` is told only about its numeral.
- Against a usual name of two words, a word that matches gets no line, one with a counting prefix in front gets a prefix line, and anything else gets an element line. All that follows the first word counts as the second. For water, ammonia and methane, wrong words get one element line in all. Lines about a numeral and about water follow.
- A formula is refused if, with this table, its name would mean another compound. With ions named hydrogen and disulfide, `formula` takes hydrogen disulfide for H2S2, and doesn't mention the molecule HS2. A usual name, such as hydrogen chloride, stays the molecule's.
- With sulph, a name that's the table's own for a salt stays the salt's, even if it's hydrogen sulphide. Nor is a name read as a molecule's if, with sulf, it would be a salt's, as hydrogen disulphide may be.

### Acids
- If an ion's first name gives no acid, its other names give none either, since they're never written. Of the table's own names for an acid, the first is written. An ion's first name, or a positive ion's, is always the ion's even if it ends in the word acid, and a name that's a salt's stays the salt's.
- An acid is written in the first of its ion's spellings that gives a formula, with the added hydrogen first if it can be. It has (aq) only if that very spelling has another name. When `name` mentions an acid, it gives any attached water too.
- A refusal for a formula or a name that two acids share lists them. Any name of an acid whose written formula or written name is shared is refused too. If the formula has another name, that still works, `name` doesn't mention the acid, and `check-name` refuses only a wrong answer with the word acid.
- A formula that two salts tie on is refused even if it's an acid's too, and so is one whose other name is refused. With hydrogen formate and formyl hydroxide in the table, HCOOH is refused, and formic acid is written HCOOH(aq).
- If HCN is an acid's formula, it's also hydrogen cyanide, which has no other name or spelling, and is marked and explained as a salt of hydrogen and cyanide. But a salt of the table's keeps that formula or that name, so with H listed as hydron, HCN is named and marked as hydron cyanide.
- A wrong formula for an acid, or a faulty question, gets the lines of a salt whose positive ion is hydrogen, at 1+, whatever the table calls that ion. HHCOO would be right for the salt, so it has a line of its own.
- Wrong words in an acid's name get one line, the first that fits: for the formula's other name, for another of the table's acids, or for the rule that gives the name. Lines about a numeral and about water follow.

### The table
- A line ends in LF, CR LF or a CR alone, and `formulas ions` prints each with LF.
- An ion's formula has no brackets, a name has only the letters a to z, and a positive ion's name is one word. Only a metal may have several charges under one name, and each of its lines has the same first name.
- Prefixes count up to 99, a charge goes up to 3999, which is the largest roman numeral, and a subscript has up to nine digits.
