# Formulas and Their Names

`formulas` translates between inorganic formulas and their names, and tells a student where an answer goes wrong. It handles ionic compounds, attached water, and molecules of two nonmetals. Acids and complex ions aren't covered.

Build it with `stet build -o tmp/formulas`, and put tmp/formulas on your PATH.

## Translating

    $ formulas name 'Fe2(SO4)3' --explain
    iron(III) sulfate
      sulfate is SO4, with a charge of 2-
      the sulfate comes to 6-, so each of the 2 iron atoms is 3+
      iron can be 2+ or 3+, so a numeral says which
    $ formulas formula 'copper(II) sulfate pentahydrate'
    CuSO4·5H2O
    $ formulas name N2O5
    dinitrogen pentoxide

Put quotes around anything with brackets. A full stop will do for the raised dot, as in `CuSO4.5H2O`.

The positive ion is always written first. But if the table gives a negative ion a formula that ends in COO, you may put that ion first, in any of its spellings. So CH3COONa, C2H3O2Na and (CH3COO)2Pb are right, both as questions and as answers.

The program can't tell which molecules really exist, so it names any formula of two nonmetals. If the whole formula is also one of the table's ions, and has two or more elements, `name` says so on standard error. Such an ion is refused if it's no compound.

    $ formulas name SO4
    sulfur tetroxide
    formulas: with a charge of 2-, that would be the sulfate ion
    $ formulas name MnO4
    formulas: ion: that's the permanganate ion, and not a compound

A question is only asked for brackets around its negative ion if they'd get it named, as with AlOH3. Beyond that, a formula can't show whether it's a slip or an ion that isn't listed. So AlOH2, which is a slip, and K2S2O8, which is a real persulfate, are both told that what follows the metal isn't a negative ion in the table.

## Checking an answer
The question comes first, and then the student's answer.

    $ formulas check-formula 'calcium hydroxide' CaOH2
    Wrong
      brackets: for more than one hydroxide ion, put OH in brackets, with the subscript outside
    The formula is Ca(OH)2
    $ formulas check-name FeO 'iron(III) oxide'
    Wrong
      charge: the oxide comes to 2-, so the iron is 2+, not 3+
    The name is iron(II) oxide
    $ formulas check-name CO 'carbon monoxide'
    Correct

A wrong name for a molecule that has a usual name, such as hydrogen sulfide or ammonia, is explained against that name.

If an answer for a hydrate ends in its water but has no dot, nobody can tell where the last subscript stops and the water begins. So the rest of that answer isn't marked until it has its dot.

    $ formulas check-formula 'copper(II) sulfate pentahydrate' CuSO45H2O
    Wrong
      water: attached water follows a dot, and a full stop will do
    The formula is CuSO4·5H2O

Water with no dot isn't recognized if the answer can be read another way. `CuSO45H20`, with a zero, and `Cu(H2O)5SO4` are told that they have no water. In `CaSO40.5H2O` the decimal point counts as the dot, so it's told that it has 5 H2O. None of them is told that it lacks a dot.

Each mistake is labeled ion, charge, subscript, brackets, water, element, prefix, symbol or notation. The exit code is 0 for a translation or a right answer, 1 for a wrong answer, and 2 if the question, the table or the command line is at fault. In a marking script, put `--` before the question, so that an answer such as `--help` isn't taken for an option.

## Using your own table of ions
`--ions FILE` replaces the built-in table, for any command. `formulas ions` prints that table, to start from.

    $ formulas ions > ions.txt
    $ echo 'MoO4 2- molybdate' >> ions.txt
    $ formulas --ions ions.txt formula ammonium molybdate
    (NH4)2MoO4

Each line has a formula, a charge and a name, and `#` begins a comment. Give a metal a line for each of its charges, and leave out the numerals. After a comma come other formulas or names, which are accepted but never written.

    Fe   2+  iron, ferrous
    Fe   3+  iron, ferric
    C2H3O2, CH3COO  1-  acetate

## What's proved, and what's only tested
The proofs hold for every table, once it has been read. Reading its file is only tested, and so is the check that an ion's other formulas have the same atoms. They take the periodic table and the built-in ions as given, so they can't show that those are right. Each point says where its proof stops.

**What's printed**
- An ionic formula has charges that total exactly zero, in lowest terms. Its text shows just those ions in those numbers, and no other symbols, subscripts and brackets have the same text.
- An ionic compound's name has a numeral exactly when the table gives its metal another charge. It's the charge on each atom, in standard roman letters. A molecule's name never has one.
- `name` and `formula` print that text first. Once an answer is marked, the exit code is 0 exactly when there's no mistake, and otherwise the right answer is printed last. Reading the command line is only tested, and so is the exit code of a refusal. `--help` exits with 0 too.
- No mark, refusal of a question or step of `--explain` has a bracket straight after a letter, as in iron(III) or Ca(OH)2. The exceptions are the names that a table can't tell apart, and the positive ion's name in the working, which follow the rule for numerals.
- The words of a name, which a message may repeat, are all in small letters. The refusal of a formula whose symbols, subscripts or brackets can't be read has one capital at most. So neither can spell a compound's formula.
- The code that writes formulas is only used for a balanced compound, a molecule or one ion, and the code that writes numerals only for an ion's name. That no message puts a formula together in some other way is only tested.
- In `--explain`, the line where the charges cancel has equal and opposite totals, and a charge that's deduced cancels the total beside it. Which lines are shown is only tested.

**Translating**
- The compound that `name` finds has the formula that was typed, letter for letter, in one of the table's spellings. Its negative ion only came first if one of that ion's formulas ends in COO. So case is never guessed. Trimming spaces and reading real subscripts are only tested.
- No other pair of ions has that formula, in any order that's allowed, unless the one that's found is the only one whose negative ion is a single atom. Once its symbols are read, a formula that just one pair has is matched with that pair, unless it's two nonmetals. That its symbols can always be read is only tested, and so is that it isn't then refused as a lone ion.
- Attached water that's typed as the program writes it is read as that amount. Other ways to type it are only tested.
- A name and its numeral never mean two ions. An ionic compound that `formula` finds has the name that was typed, and a charge is never guessed. Taking a name apart into its words, its numeral and its water is only tested, and so is telling it from a molecule's.

**Marking**
- A student's formula passes exactly when it's the compound's own, in one of the table's spellings and an order that's allowed, and its water is read as the compound's. The formula that's shown as the right answer always passes.
- Once it's taken apart, a student's name for an ionic compound passes exactly when its words, its numeral and its water are right. The words and the numeral that the program writes are right ones.
- Likewise, a molecule's name passes if it has the words and the water that are shown. That a wrong one never passes is only tested.

**Checked on every call:** before a formula is named or a name for it is marked, the program translates its own name back. It refuses the question if that doesn't give the same formula.

**Only tested:** the rest, including the words in a molecule's name, the word for the water, which label a mistake gets, and what its message advises.
- Every pair of built-in ions is taken there and back, and so is every word of a molecule's name.
- Translating and marking are compared with a plain model. It has molecules, attached water, second spellings and names, and generated tables with ties.
- Slips of charge, subscript, brackets and letter case are drawn, as are miscounted atoms in a negative ion, and each has to get its label.
- Slips with an acetate, or an ion like it, in first place are drawn, and have to get the marks and refusals that they get in the usual order.
- Each ion of a drawn table is looked up by itself, and each built-in negative ion is given as a whole answer.
- When a drawn question is asked for brackets around its negative ion, the advice is followed, and has to lead to a name.
- On drawn ionic compounds, no mark or step shows a formula but an ion's or water's.
- On any drawn compound, a word that a student is told to write is in the name that's shown, and water at the end of a hydrate's formula is never missed. An answer that can't be read gets just one line.
