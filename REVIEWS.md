# Reviews

## 2027-01-07, after small letters were added (de8cef3)
I found one small bug, in an explanation. I found no panic, and no verdict or translation that breaks the rules.

### What I tried
- About 245,000 runs of the built program, against a separate model of balancing, names and letter case. They covered every pair of built-in ions with slips of subscript and brackets, and 500 drawn tables that had real extra ions, such as H, superoxide, azide, formate and manganate. On those tables, each question in small letters was compared with each way to capitalize it.
- By hand: acids, (aq), attached water, ties, ordinary words as formulas, and empty, invalid or 130 KB arguments, of which the slowest took 1 s.
- Tables that were empty, doubled, linked, piped in from `formulas ions`, in UTF-16, or had a byte order mark.

### Bug: an acid's name with a numeral or (aq) at its end is told about "the metal's name"

| Input | The program's line |
|-|-|
| `check-name H2SO4 'sulfuric acid (VI)'` | `charge: a numeral goes right after the metal's name` |
| `check-name HNO3 'nitric acid(V)'` | the same |
| `check-name 'HCl(aq)' 'hydrochloric acid (aq)'` | the same |
| `check-name H2SO4 'sulfuric VI acid'` | `brackets: a numeral goes in round brackets` |

The answers with a numeral should get `charge: an acid's name takes no numeral`, as `nitric(V) acid` does. The ticket on small letters gives that line to "a numeral in an answer that's marked against an acid", and so does NOTES.md. These acids have no metal, and a student who moves or brackets the numeral, as advised, is marked wrong again. NOTES.md lets an unreadable answer be told only its first fault, but that fault is having a numeral at all.

The answer with (aq) has no numeral and no mistake of charge, so it shouldn't be told of one (rule 6). If it's wrong, it's for its state. `check-name NaCl 'sodium chloride (s)'` and `formula 'hydrochloric acid (aq)'` get the same line.

### For the owner to decide
These follow the written rules, but could hurt a user.
1. **Should small letters be read as a far-fetched molecule when the table lacks the metal?** With a short table that has no cesium, barium or calcium, `name csi` prints carbon monosilicide, `bas` boron monoarsenide, and `cas` carbon monoarsenide, each with exit code 0. With their capitals, CsI, BaS and CaS would be refused. With the built-in table, `pb2`, for the lead ion, is phosphorus diboride. The other way round, `cos` is cobalt(II) sulfide, and never carbonyl sulfide. The "read as" line is the only warning, and SPEC.md says that case is never guessed. This widens the first open question in NOTES.md.
2. **Should a table be refused if it names an acid that can't be written?** `HPO3 2- phosphite, phosphorous acid` is accepted, but gives no acid, since the ion begins with hydrogen. `formula phosphorous acid` then says "no ion in the table gives that acid". So does `H2PO2 1- hypophosphite, hypophosphorous acid`. README.md says that such a name "gives an acid to an ion that the rules leave out".
3. **Should more textbook answers pass?** With the built-in table, these are marked wrong: hydriodic acid, sodium monohydrogen phosphate, sulphuric acid, copper(II) sulphate and (COOH)2. That table does take aluminium and caesium. Phosphine and nitrous oxide are wrong too, and no table has a place for a molecule's name.
4. **Should `formula` warn when its answer is read as another compound?** `formula 'lead(II) peroxide'` prints PbO2 with no remark, and `check-name PbO2 'lead(II) peroxide'` is wrong. With thallium and triiodide listed, the same rule marks thallium(I) triiodide wrong for TlI3, though that's its real name.
5. **Should a faulty question in small letters lose its explanation?** `cuso5` and `cuso45h2o` are only asked for their capitals. `(no3)2cu` is told that it doesn't begin with a positive ion, where (NO3)2Cu is told that the positive ion is written first.
6. **Should a hydrate's answer in small letters be told about its case?** `check-formula 'copper(II) sulfate pentahydrate' cuso4.5h2o` is told only `water: only H2O, with the letter O, can follow the dot`, though `nacl` gets the line about case.
7. **Should an alcohol be taken for a miscounted acetic acid?** `name C2H5OH` and `name CH3OH` say that "what follows hydrogen isn't a negative ion in the table", though neither begins with hydrogen.

## 2027-01-07, a second look at the same code (687da3f)
I found four small bugs, all in explanations. I found no panic, and no verdict or translation that breaks the rules.

### What I tried
- About 73,000 runs on 150 drawn tables, which were shuffled, had lines missing, and had real extra ions, such as hydronium, uranyl, metalloids and pairs of ions with one formula. I checked that a name passes for its own formula, that both orders of an acetate agree, and that advice fits the answer. What the builds from before acids and before small letters translated or passed is unchanged.
- By hand: what students really add to an answer, such as states, "anhydrous", a full stop or pasted characters.
- The command line: options as answers after `--`, odd paths for `--ions`, and a full disk.
- Large tables. With 1,000 extra acids, a question takes 0.1 s and `acids` 2 s. With 3,000, they take 0.6 s and 20 s.

### Bug 1: a state after a hydrate is blamed on its water
`check-formula 'copper(II) sulfate pentahydrate' 'CuSO4·5H2O(s)'` is told `water: only H2O, with the letter O, can follow the dot`. `name 'CuSO4.5H2O(s)'` and `name 'CuSO4.5H2O(aq)'` are refused with the same line.

They should get `notation: leave out the state, such as (aq)`, as `CuSO4(s)`, `CuSO4(s).5H2O` and `CuSO45H2O(s)` do. The water is right, and the state is the only mistake (rule 6). This is where textbooks put a hydrate's state, and the student is sent to look for a zero that isn't there.

### Bug 2: a word before the metal is taken for a misplaced numeral
`check-name CuSO4 'anhydrous copper(II) sulfate'` is told `charge: a numeral goes right after the metal's name`. So is `check-name CuSO4.5H2O 'hydrated copper(II) sulfate'`, and `formula 'anhydrous copper(II) sulfate'` is refused with that line.

The numeral is right, and it is right after the metal's name, so the student has no way to follow the advice. The fault is the extra word, and no line should blame the charge (rule 6). The last review saw this line on acids and states, but here the name is a salt's, with its numeral in place.

### Bug 3: "hydrate" for hydride or hydroxide is told to count its water
`check-name NaH 'sodium hydrate'` and `check-name NaOH 'sodium hydrate'` are told only `water: hydrate needs a prefix that counts the water, such as mono or penta`.

Neither compound has water, and the mistake is the ion (rule 6). The line should be like the one for `sodium hydrite`, which is `ion: H is hydride, not hydrite`. Mixing up -ide and -ate is a common slip, and the advice leads away from the name that's shown: `sodium monohydrate` gets two mistakes.

### Bug 4: two ions with one formula get a line that explains nothing
Add `MnO4 2- manganate` and `O2 1- superoxide` to the built-in table.

| Input | The program's line |
|-|-|
| `check-name KMnO4 'potassium manganate'` | `ion: MnO4 is permanganate, but manganate is MnO4` |
| `check-name KO2 'potassium peroxide'` | `ion: O2 is superoxide, but peroxide is O2` |

The verdict and the label are right, but the line reads as if the student's ion were right too. It should give the charges, which are all that tell the ions apart, since SPEC.md promises to explain where an answer goes wrong. `check-formula 'potassium manganate' KMnO4` does give them.

### For the owner to decide
These follow the written rules, but could hurt a user.
1. **Should a dioxide be named as a peroxide, with no remark, when the table lacks the metal's 4+?** With the built-in table, `name NiO2` prints nickel(II) peroxide, and `name CoO2` cobalt(II) peroxide. With a short table that has peroxide, and manganese only as 2+ and 3+, MnO2 is manganese(II) peroxide. Its real name, manganese(IV) oxide, is then told that "O2 is peroxide".
2. **Should a badly written numeral be corrected where none belongs?** For NaCl, `sodium I chloride` is told to bracket its numeral, and `sodium(1) chloride` to make it roman. A student who does so is marked wrong again. NOTES.md allows it, since an unreadable answer is only told its first fault.
3. **Should pasted characters fail an answer that looks right?** NaCl with a zero-width space after it is wrong, and the line quotes a character that can't be seen. `iron(Ⅲ) chloride`, with the single character Ⅲ, is told that "the charge has to be a roman numeral".
