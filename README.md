# Formulas and Their Names

`formulas` translates between inorganic formulas and their names, and tells a student where an answer goes wrong. It handles ionic compounds, attached water, and molecules of two nonmetals. Acids and complex ions aren't covered.

Build it with `stet build -o tmp/formulas`, and put tmp/formulas on your PATH.

## Translating

    $ formulas name 'Fe2(SO4)3' --explain
    iron(III) sulfate
      sulfate is SO4, with a charge of 2-
      the sulfate comes to 6-, so each of the 2 iron atoms is 3+
      iron can be 2+ or 3+, so a numeral says which
    $ formulas formula 'copper(II) sulfate pentahydrate'
    CuSO4·5H2O
    $ formulas name N2O5
    dinitrogen pentoxide

Put quotes around anything with brackets. A full stop will do for the raised dot, as in `CuSO4.5H2O`.

## Checking an answer
The question comes first, and then the student's answer.

    $ formulas check-formula 'calcium hydroxide' CaOH2
    Wrong
      brackets: for more than one hydroxide ion, put OH in brackets, with the subscript outside
    The formula is Ca(OH)2
    $ formulas check-name FeO 'iron(III) oxide'
    Wrong
      charge: the oxide comes to 2-, so the iron is 2+, not 3+
    The name is iron(II) oxide
    $ formulas check-name CO 'carbon monoxide'
    Correct

A wrong name for a molecule that has a usual name, such as hydrogen sulfide or ammonia, is explained against that name.

If an answer for a hydrate ends in its water but has no dot, nobody can tell where the last subscript stops and the water begins. So the rest of that answer isn't marked until it has its dot.

    $ formulas check-formula 'copper(II) sulfate pentahydrate' CuSO45H2O
    Wrong
      water: attached water follows a dot, and a full stop will do
    The formula is CuSO4·5H2O

Each mistake is labeled ion, charge, subscript, brackets, water, element, prefix, symbol or notation. The exit code is 0 for a translation or a right answer, 1 for a wrong answer, and 2 if the question, the table or the command line is at fault. In a marking script, put `--` before the question, so that an answer such as `--help` isn't taken for an option.

## Using your own table of ions
`--ions FILE` replaces the built-in table, for any command. `formulas ions` prints that table, to start from.

    $ formulas ions > ions.txt
    $ echo 'MoO4 2- molybdate' >> ions.txt
    $ formulas --ions ions.txt formula ammonium molybdate
    (NH4)2MoO4

Each line has a formula, a charge and a name, and `#` begins a comment. Give a metal a line for each of its charges, and leave out the numerals. After a comma come other formulas or names, which are accepted but never written.

    Fe   2+  iron, ferrous
    Fe   3+  iron, ferric
    C2H3O2, CH3COO  1-  acetate

## What's proved, and what's only tested
These are proved, for every table:
- The ions of a compound have charges that total exactly zero, in lowest terms, and its subscripts and brackets count exactly the atoms of those ions. Turning that into text is only tested.
- An ionic compound's name has a numeral exactly when the table gives its metal another charge, and the numeral's value is the charge on each atom. Spelling it in roman letters is only tested.
- A symbol is matched with an element only if it's the same letter for letter. Cutting a formula into symbols is only tested.
- A metal's charge is never guessed from a name that several ions share.
- A student's ionic formula passes only if it can be split into the right ions, balanced and in lowest terms. Splitting it, and judging its brackets, are only tested.
- A student's name for the positive ion passes only if it's one of that ion's names, and any numeral is its charge. Reading the name is only tested.

The rest is only tested, including reading the table, deducing a charge from a formula, molecules, water, that right answers pass, and which label a mistake gets. The tests take every pair of built-in ions there and back, and compare ionic translating and marking with a plain model on generated tables. On drawn compounds, they also check that a word which a student is told to write is in the name that's shown, and that water at the end of a hydrate's formula is never missed.
