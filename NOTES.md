# Notes

## Open questions
- **Does "letter case is never guessed" cover names?** It's taken to be about symbols. Case means nothing in a name, so `Iron(iii) Sulfate` is read as iron(III) sulfate.
- **Which name does a formula get if the table splits it in two ways?** PbO2 balances as lead(IV) oxide and as lead(II) peroxide. The reading whose negative ion is a single atom wins, as in textbooks. Any other tie is refused, and the readings are listed.
- **Is a metalloid a metal?** It is if the table lists it as a positive ion. So SbCl3 is antimony(III) chloride with one table, and antimony trichloride with another.

## Rules that must always hold
1. Every ionic formula that I'm shown has charges that total exactly zero, in the smallest whole numbers.
2. I see a roman numeral only on a metal that has several charges in my instructor's table, and such a metal always has one.
3. Letter case in a formula is never guessed: Co is cobalt, and CO is carbon and oxygen.
4. A name and its formula mean the same compound, water and all. If the table leaves it open, I'm told so.
5. A right answer is never marked wrong, and a wrong answer is never marked right.
6. When my answer is wrong, I'm told which part: the ion, the charge, a subscript or the brackets.
