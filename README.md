# Formulas and Their Names

`formulas` is a command for general chemistry students, and for the instructors who teach them to name compounds. It translates between inorganic formulas and their names, and tells a student where an answer goes wrong. It knows ionic compounds, acids, attached water, and molecules of two nonmetals. It comes with a table of ions, which an instructor can replace with the course's own.

## Getting started
Build it, and put it on your PATH.

    stet build -o tmp/formulas
    export PATH="$PWD/tmp:$PATH"

To mark an answer, give the question first and then the answer. Put quotes around anything with brackets, and around a name that's the question.

    $ formulas check-formula 'calcium hydroxide' CaOH2
    Wrong
      brackets: for more than one hydroxide ion, put OH in brackets, with the subscript outside
    The formula is Ca(OH)2
    $ formulas check-name FeO 'iron(III) oxide'
    Wrong
      charge: the oxide comes to 2-, so the iron is 2+, not 3+
    The name is iron(II) oxide
    $ formulas check-name CO 'carbon monoxide'
    Correct

To translate, use `name` or `formula`. Add `--explain` to see the working.

    $ formulas name 'Fe2(SO4)3' --explain
    iron(III) sulfate
      sulfate is SO4, with a charge of 2-
      the sulfate comes to 6-, so each of the 2 iron atoms is 3+
      iron can be 2+ or 3+, so a numeral says which
    $ formulas formula 'copper(II) sulfate pentahydrate'
    CuSO4·5H2O
    $ formulas name N2O5
    dinitrogen pentoxide

Each mistake is labeled ion, charge, subscript, brackets, water, element, prefix, symbol, notation or acid. The exit code is 0 for a translation or a right answer, 1 for a wrong answer, and 2 if the question, the table or the command line is at fault. In a marking script, put `--` before the question, so that an answer such as `--help` isn't taken for an option.

## Acids
An acid is one of the table's negative ions, with enough hydrogen to cancel it. Its name comes from the ion's, if that's one word.

| The ion | Its acid |
|-|-|
| ends in -ate | ends in -ic, as in nitric acid |
| ends in -ite | ends in -ous, as in hypochlorous acid |
| ends in -ide, and is F, Cl, Br, I, S, Se, Te or CN | has hydro- and -ic, as in hydrochloric acid |

A stem that ends in sulf or sulph gains ur, and phosph gains or. Any of the ion's spellings will do, so HOCl and CH3COOH are right. But one that begins with hydrogen takes none in front, so HCO3 has no acid, and HCOO gives only HCOOH.

    $ formulas formula sulfuric acid --explain
    H2SO4
      sulfate is SO4, with a charge of 2-
      the charges cancel: 2 H at 1+ is 2+, and 1 SO4 at 2- is 2-
      sulfate gives sulfuric acid, since -ate becomes -ic
    $ formulas check-name H2S 'sulfuric acid'
    Wrong
      ion: S is sulfide, but sulfuric acid comes from sulfate
    The name is hydrosulfuric acid

An acid's formula may end in (aq), after any water, and an answer never needs it. Some formulas have another name, such as HCl, HCN, or HNO3 if the table lists H as 1+. Only those acids are written with (aq). Without it, `name` prints the other name and mentions the acid on standard error. `check-name` then passes either name, and marks a wrong answer against the acid if it has the word acid anywhere.

    $ formulas name 'HCl(aq)'
    hydrochloric acid
    $ formulas name HCl
    hydrogen chloride
    formulas: in water, that would be hydrochloric acid

## Using your own table of ions
`--ions FILE` replaces the built-in table, for any command. `formulas ions` prints that table, so that you can start from it.

    $ formulas ions > ions.txt
    $ echo 'MoO4 2- molybdate' >> ions.txt
    $ formulas --ions ions.txt formula ammonium molybdate
    (NH4)2MoO4

Each line has a formula, a charge and a name, and `#` begins a comment. Give a metal a line for each of its charges, and leave out the numerals. After a comma come other formulas or names, which are accepted but never written.

    Fe   2+  iron, ferrous
    Fe   3+  iron, ferric
    C2H3O2, CH3COO  1-  acetate

`formulas acids` prints each acid that translates both ways, so that you can check the names. To override one, give the negative ion a later name that ends in the word acid. That replaces all the names that the rules would make, and doesn't name the ion. It also gives an acid to an ion such as azide, whose name gives none by the rules.

    C4H4O6  2-  tartrate, tartaric acid
    N3      1-  azide, hydrazoic acid

If two acids have the same formula or the same name, it's refused, and they're left off that list.

## Fine points
**Attached water** follows a dot, and a full stop will do, as in `CuSO4.5H2O`. If an answer ends in its water but has no dot, nobody can tell where the last subscript stops and the water begins. So the rest of that answer isn't marked until it has its dot.

**The positive ion is written first.** But if the table gives a negative ion a formula that ends in COO, you may put that ion first, in any of its spellings. So CH3COONa, C2H3O2Na and (CH3COO)2Pb are right, both as questions and as answers.

**A name** may begin with anhydrous, which says that there's no water, so it can't go with a word such as pentahydrate. If any other word that names no ion comes before the right positive ion, as in `hydrated copper(II) sulfate`, you're told only to leave it out. A name takes no state. You may write sulph for sulf, though in a salt's or an acid's name that's up to the table. The built-in one accepts both, and writes sulf. A wrong name for a molecule that has a usual name, such as ammonia, is explained against that name.

**A formula that's one of the table's ions,** and has two or more elements, is pointed out on standard error. It's refused if it's no compound.

    $ formulas name SO4
    sulfur tetroxide
    formulas: with a charge of 2-, that would be the sulfate ion
    $ formulas name MnO4
    formulas: ion: that's the permanganate ion, and not a compound

**A formula in small letters** has its capitals put in, if it's the question for `name` or `check-name`. Standard error says how it was read. A faulty one such as `aloh3` is refused as it would be with its capitals, unless those are left open too. A formula with any capital is read just as it's typed, so `Nacl` is refused, and an answer to `check-formula` always needs its own capitals.

    $ formulas name nacl
    formulas: read as NaCl
    sodium chloride
    $ formulas name co
    formulas: symbol: the capital letters could go in more than one way, so type them in

Case is still never guessed. `cuso4` is CuSO4 because CUSO4 means nothing with the table, but `co` could be the element Co or the molecule CO. You're also asked for the capitals of `no` and `hf`, and among the built-in salts, of `bas`, `cas`, `csi` and `scn`. Small letters aren't read as a molecule if other capitals would make them one metal's symbol and then one of the table's negative ions, in any numbers. The metal needn't be listed, but a metalloid only counts if it is.

## Limits
The program only knows the chemistry that's in its table and its rules.
- Complex ions aren't covered.
- It can't tell which molecules really exist, so it names any formula of two nonmetals.
- Real names that it doesn't know are marked wrong, such as hydriodic acid, phosphine and nitrous oxide.
- If the table lacks a metal's 4+, its dioxide may be named as a peroxide, as NiO2 is. And `formula 'lead(II) peroxide'` prints PbO2 with no remark, though `name` reads PbO2 as lead(IV) oxide.
- An acid's name that's made by rule may not be the real one. Tartrate would give tartric acid, unless the table names its acid.
- A table's own name for an acid gives no acid if the ion begins with hydrogen, as H2PO2 does. The ion needs a spelling that begins with another element, or one that ends in COO.
- Small letters can be read as a molecule that you didn't mean. A metal with no negative ion after it doesn't count against the molecule, so `co2` and `cs2` are named, but `pb2` is PB2 even if you meant lead. Nor does a negative ion that the table lacks, so without iodide, `csi` is read as CSi.

Some explanations are less helpful than they could be.
- If two ions have one formula, as manganate and permanganate do, the mark on a name doesn't give their charges.
- You're told to leave out a word before the metal even if it belongs later, as in hydrogen sodium carbonate.
- A question is only asked for brackets around its negative ion if they'd get it named, as with AlOH3. Beyond that, a formula can't show whether it's a slip or an ion that isn't listed. So AlOH2, which is a slip, and K2S2O8, which is a real persulfate, are both told that what follows the metal isn't a negative ion in the table.
- Water with no dot isn't recognized if the answer can be read another way, and then the dot isn't asked for. `CuSO45H20`, with a zero, and `Cu(H2O)5SO4` are told that they have no water. In `CaSO40.5H2O` the decimal point counts as the dot, so it's told that it has 5 H2O.

## What's proved, and what's only tested
`stet prove` checks the proofs, and `stet test --scripts` runs the tests. The proofs hold for every table. They take the periodic table and the table's ions as given, so they can't show that the chemistry is right.

### Proved
**What's written is right.** An ionic formula has charges that total exactly zero, in lowest terms, and can be read in only one way. An acid's formula has one negative ion, and just enough added hydrogen to cancel it. A name has a numeral exactly when the table gives its metal another charge, and that numeral is the charge on each atom. In `--explain`, the charges that are said to cancel do cancel.

**A translation is of what you typed.** The compound that `name` finds has your formula, letter for letter, in one of the table's spellings. If it's ionic, no other pair of the table's ions has that formula, unless this is the only pair whose negative ion is a single atom, as with PbO2. An ionic compound or an acid that `formula` finds has the name that you typed, and a charge is never guessed.

**Your capitals are kept.** A formula with a capital is left as you typed it. In one with none, only the case of its letters can change, and you get the same name and marks as if you'd typed it that way.

**The verdict is right.** A formula passes exactly when it's the compound's own, in a spelling and an order that are allowed, with the compound's water. The formula that's shown as the right answer always passes. A name for an ionic compound or an acid passes exactly when its words, its numeral and its water are right. A molecule's name passes if it has the words and the water that are shown. Once an answer is marked, the exit code is 0 exactly when there's no mistake, and otherwise the right answer is printed last.

**A message never repeats a faulty formula or numeral,** though only parts of that are proved. No mark, and no refusal of a question, has a bracket straight after a letter, as iron(III) and Ca(OH)2 do, apart from right names in a list of compounds that the table can't tell apart. Words that are quoted from your name are in small letters, and the refusal of a formula whose symbols can't be read has one capital at most.

### Checked on every call
Before a formula is named, or a name for it is marked, the program translates its own name back, and refuses the question if that doesn't give the same formula. Before an acid's formula is written, the program names that formula, and only goes on if that gives the same acid.

### Only tested
The proofs rely on the first steps of reading, which are only tested. Those read the command line and the table's file, and take off spaces, (aq) and anhydrous. They read real subscripts, and water that isn't typed as the program writes it. They also take a name apart, and tell whether it's a salt's, a molecule's or an acid's.

Everything else is only tested too, including these things:
- A good question always gets an answer, and not a refusal.
- The capitals that are put in are the right ones, and never a guess.
- The words for a molecule, an acid and attached water are the right ones, and a wrong name for a molecule never passes.
- Hydrogen cyanide is named and marked rightly, the right acid is found for a formula with two names, and what two acids share is refused.
- A mistake gets the right label and advice, and `--explain` shows the right lines.

The tests take every pair of built-in ions there and back. They compare translating, marking and the search for capitals with plain models, on generated tables. They also put slips into right answers, and check that each gets its own label.
