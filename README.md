# Formulas and Their Names

`formulas` translates between inorganic formulas and their names, and tells a student where an answer goes wrong. It handles ionic compounds, acids, attached water, and molecules of two nonmetals. Complex ions aren't covered.

Build it with `stet build -o tmp/formulas`, and put tmp/formulas on your PATH.

## Translating

    $ formulas name 'Fe2(SO4)3' --explain
    iron(III) sulfate
      sulfate is SO4, with a charge of 2-
      the sulfate comes to 6-, so each of the 2 iron atoms is 3+
      iron can be 2+ or 3+, so a numeral says which
    $ formulas formula 'copper(II) sulfate pentahydrate'
    CuSO4·5H2O
    $ formulas name N2O5
    dinitrogen pentoxide

Put quotes around anything with brackets. A full stop will do for the raised dot, as in `CuSO4.5H2O`.

Any name may begin with anhydrous, which says that there's no water, so it can't go with a word such as pentahydrate. A name takes no state.

You may write sulph for sulf, as in sulphur dioxide. In a salt's or an acid's name that's up to the table. The built-in one accepts both, and writes sulf.

The positive ion is always written first. But if the table gives a negative ion a formula that ends in COO, you may put that ion first, in any of its spellings. So CH3COONa, C2H3O2Na and (CH3COO)2Pb are right, both as questions and as answers.

The program can't tell which molecules really exist, so it names any formula of two nonmetals. If the whole formula is also one of the table's ions, and has two or more elements, `name` says so on standard error. Such an ion is refused if it's no compound.

    $ formulas name SO4
    sulfur tetroxide
    formulas: with a charge of 2-, that would be the sulfate ion
    $ formulas name MnO4
    formulas: ion: that's the permanganate ion, and not a compound

A question is only asked for brackets around its negative ion if they'd get it named, as with AlOH3. Beyond that, a formula can't show whether it's a slip or an ion that isn't listed. So AlOH2, which is a slip, and K2S2O8, which is a real persulfate, are both told that what follows the metal isn't a negative ion in the table.

## Typing in small letters
If the formula for `name` or `check-name` has no capital at all, its capitals are put in, and standard error says how it was read.

    $ formulas name nacl
    formulas: read as NaCl
    sodium chloride
    $ formulas check-name cuso4.5h2o 'copper(II) sulfate pentahydrate'
    formulas: read as CuSO4.5H2O
    Correct

Case is still never guessed. `cuso4` is CuSO4 because CUSO4 means nothing with the table. But `cas` could be CaS or CAs, and `co` could be the element Co or the molecule CO, so you're asked to type the capitals. The same goes for `no` and `hf`, and among the built-in salts, for `bas`, `csi` and `scn`.

    $ formulas name co
    formulas: symbol: the capital letters could go in more than one way, so type them in

Small letters aren't read as a molecule if other capitals would make them one metal's symbol and then one of the table's negative ions, in any numbers. The metal needn't be listed, but a metalloid only counts if it is. So with any table that has iodide, `csi` is asked for its capitals. That's the limit of it: a metal with no negative ion after it doesn't count, so `co2` and `cs2` are named, and `pb2` is read as PB2 even if you meant lead. Nor does a negative ion that the table lacks, so without iodide, `csi` is read as CSi.

A faulty formula such as `aloh3` is refused as it would be with its capitals, unless those are left open too. A formula with any capital is read just as it's typed, so `Nacl` is refused, and a student's answer to `check-formula` always needs its own capitals.

## Checking an answer
The question comes first, and then the student's answer.

    $ formulas check-formula 'calcium hydroxide' CaOH2
    Wrong
      brackets: for more than one hydroxide ion, put OH in brackets, with the subscript outside
    The formula is Ca(OH)2
    $ formulas check-name FeO 'iron(III) oxide'
    Wrong
      charge: the oxide comes to 2-, so the iron is 2+, not 3+
    The name is iron(II) oxide
    $ formulas check-name CO 'carbon monoxide'
    Correct

If a word that names no ion comes before the right positive ion, as in `hydrated copper(II) sulfate`, you're told only to leave that word out.

A wrong name for a molecule that has a usual name, such as hydrogen sulfide or ammonia, is explained against that name.

If an answer for a hydrate ends in its water but has no dot, nobody can tell where the last subscript stops and the water begins. So the rest of that answer isn't marked until it has its dot.

    $ formulas check-formula 'copper(II) sulfate pentahydrate' CuSO45H2O
    Wrong
      water: attached water follows a dot, and a full stop will do
    The formula is CuSO4·5H2O

Water with no dot isn't recognized if the answer can be read another way. `CuSO45H20`, with a zero, and `Cu(H2O)5SO4` are told that they have no water. In `CaSO40.5H2O` the decimal point counts as the dot, so it's told that it has 5 H2O. None of them is told that it lacks a dot.

Each mistake is labeled ion, charge, subscript, brackets, water, element, prefix, symbol, notation or acid. The exit code is 0 for a translation or a right answer, 1 for a wrong answer, and 2 if the question, the table or the command line is at fault. In a marking script, put `--` before the question, so that an answer such as `--help` isn't taken for an option.

## Acids
An acid is one of the table's negative ions, with enough hydrogen to cancel it. Its name comes from the ion's, if that's one word.

| The ion | Its acid |
|-|-|
| ends in -ate | ends in -ic, as in nitric acid |
| ends in -ite | ends in -ous, as in hypochlorous acid |
| ends in -ide, and is F, Cl, Br, I, S, Se, Te or CN | has hydro- and -ic, as in hydrochloric acid |

A stem that ends in sulf or sulph gains ur, and phosph gains or. Any of the ion's spellings will do, so HOCl and CH3COOH are right. But one that begins with hydrogen takes none in front, so HCO3 has no acid, and HCOO gives only HCOOH.

    $ formulas formula sulfuric acid --explain
    H2SO4
      sulfate is SO4, with a charge of 2-
      the charges cancel: 2 H at 1+ is 2+, and 1 SO4 at 2- is 2-
      sulfate gives sulfuric acid, since -ate becomes -ic
    $ formulas check-name H2S 'sulfuric acid'
    Wrong
      ion: S is sulfide, but sulfuric acid comes from sulfate
    The name is hydrosulfuric acid

An acid's formula may end in (aq), after any water, and an answer never needs it. Some formulas have another name, such as HCl, HCN, or HNO3 if the table lists H as 1+. Only those acids are written with (aq). Without it, `name` prints the other name and mentions the acid on standard error, and `check-name` passes either.

    $ formulas name 'HCl(aq)'
    hydrochloric acid
    $ formulas name HCl
    hydrogen chloride
    formulas: in water, that would be hydrochloric acid

## Using your own table of ions
`--ions FILE` replaces the built-in table, for any command. `formulas ions` prints that table, to start from.

    $ formulas ions > ions.txt
    $ echo 'MoO4 2- molybdate' >> ions.txt
    $ formulas --ions ions.txt formula ammonium molybdate
    (NH4)2MoO4

Each line has a formula, a charge and a name, and `#` begins a comment. Give a metal a line for each of its charges, and leave out the numerals. After a comma come other formulas or names, which are accepted but never written.

    Fe   2+  iron, ferrous
    Fe   3+  iron, ferric
    C2H3O2, CH3COO  1-  acetate

**An acid's name that's made by rule may not be the real one.** Tartrate would give tartric acid. `formulas acids` prints each acid that translates both ways, so that you can check the names. To override one, give the negative ion a later name that ends in the word acid. That replaces all the names that the rules would make, and doesn't name the ion. It also gives an acid to an ion that the rules leave out.

    C4H4O6  2-  tartrate, tartaric acid
    N3      1-  azide, hydrazoic acid

If two acids have the same formula or the same name, it's refused, and they're left off that list.

## What's proved, and what's only tested
The proofs hold for every table. They take the periodic table and the table's ions as given, so they can't show that the chemistry is right. These steps are only tested, and the rules below rely on them:
- Reading the command line and the table's file, and checking that an ion's other formulas have the same atoms.
- Tidying a formula: trimming spaces, taking off (aq) and reading real subscripts.
- Taking a name apart into its words, its numeral and its water, taking off anhydrous, and telling whether it's a salt's, a molecule's or an acid's.

That a good question always gets an answer, and not a refusal, is only tested too.

**What's printed**
- An ionic formula has charges that total exactly zero, in lowest terms. It shows just those ions, in those numbers, and its symbols, subscripts and brackets can be read in only one way.
- An acid's formula has one negative ion, in one of the table's spellings, and just enough added hydrogen to cancel it. No hydrogen goes in front of a spelling that begins with hydrogen.
- An ionic compound's name has a numeral exactly when the table gives its metal another charge. The numeral is the charge on each atom, in standard roman letters. No other name has one.
- `name` and `formula` print the translation first. Once an answer is marked, the exit code is 0 exactly when there's no mistake, and otherwise the right answer is printed last. What `acids` prints is only tested, and so is the exit code of a refusal. `--help` exits with 0 too.
- In `--explain`, the line where the charges cancel has equal and opposite totals, and a charge that's deduced cancels the total beside it. Which lines are shown is only tested.
- A message never repeats a faulty formula or numeral. Only these parts of that are proved:
  - No mark, refusal of a question or step of `--explain` has a bracket straight after a letter, as iron(III) and Ca(OH)2 do. The exceptions are names with a right numeral, in the working or in a list of compounds that the table can't tell apart.
  - Words that are quoted from your name are in small letters, and the refusal of a formula whose symbols, subscripts or brackets can't be read has one capital at most.
  - The code that writes formulas is only used for a balanced compound, an acid, a molecule or one ion. The code that writes numerals is only used for an ion's name.

**Small letters**
- A formula with a capital is left as you typed it, so its case is never guessed. In one with no capital, only the case of its letters can change.
- You get the same name and the same marks as if you'd typed the formula that it's read as.
- That the capitals are the right ones, and never a guess, is only tested. So is the "read as" line.

**Translating**
- The compound that `name` finds has your formula, letter for letter, in one of the table's spellings. Its negative ion can only have come first if one of that ion's formulas ends in COO, and only an acid can have had (aq).
- When `name` finds an ionic compound, no other pair of the table's ions has that formula. The exception is a formula such as PbO2, where just one of the pairs has a single atom for its negative ion, and that pair is taken.
- Attached water that's typed as the program writes it is read as that amount. Other ways to type it, such as with a full stop, are only tested.
- A name and its numeral never mean two ions. An ionic compound that `formula` finds has the name that you typed, and a charge is never guessed.
- An acid always has one of the table's ions, and `formula` only finds it by one of its own names. Making an acid's names from its ion's is only tested.

**Marking**
- A student's formula passes exactly when it's the compound's own, in one of the table's spellings and an order that's allowed, and its water is read as the compound's. An acid's passes with or without (aq). The formula that's shown as the right answer always passes.
- A name for an ionic compound passes exactly when its words, its numeral and its water are right. The words and the numeral that the program writes are right ones.
- A molecule's name passes if it has the words and the water that are shown. That a wrong one never passes is only tested.
- An acid's name passes exactly when its words are one of the acid's names, it has no numeral, and its water is right.
- For a formula with two names, such as HCl, a right name for the compound that `name` prints passes. Any other answer with the word acid is marked against the acid. Finding that acid, and that word, is only tested.

**Checked on every call**
- Before a formula is named, or a name for it is marked, the program translates its own name back. It refuses the question if that doesn't give the same formula.
- Before an acid's formula is written, the program names that formula, and only goes on if that gives the same acid.

**Only tested:** the rest, including the words in a molecule's name, the word for the water, refusing a formula or a name that two acids share, all that's particular to hydrogen cyanide, which label a mistake gets, and what its message advises.
- Every pair of built-in ions is taken there and back, and so is every word of a molecule's name.
- Translating and marking are compared with a plain model. It has molecules, attached water, second spellings and names, and generated tables with ties.
- Acids have a model of their own, on generated tables with ties, with and without hydrogen. Slips in an acid's formula are drawn, and have to get the marks and refusals that they get for hydrogen's salt.
- Every built-in salt and acid is typed in small letters. On generated tables whose ions differ in little but case, the capitals are compared with trying both cases of every letter, and no other casing may have a name. A molecule is only read if no casing is a metal and a listed negative ion.
- Slips of charge, subscript, brackets and letter case are drawn, as are miscounted atoms in a negative ion, and each has to get its label.
- States and slips of case are drawn anywhere in a hydrate's formula, and its water may not be blamed.
- Drawn names are given a state, anhydrous, a word before the metal, a numeral in an acid, or hydrate for the negative ion, and each has to get its lines. With words in any order, you're only told where a numeral goes if you have one that isn't right after a metal.
- Every built-in name with sulf is tried with sulph.
- Slips with an acetate, or an ion like it, in first place are drawn, and have to get the marks and refusals that they get in the usual order.
- Each ion of a drawn table is looked up by itself, and each built-in negative ion is given as a whole answer.
- When a drawn question is asked for brackets around its negative ion, the advice is followed, and has to lead to a name.
- On drawn ionic compounds and acids, no mark or step shows a formula but an ion's or water's.
- On any drawn compound, a word that a student is told to write is in the name that's shown, and water at the end of a hydrate's formula is never missed. An answer that can't be read gets just one line.
