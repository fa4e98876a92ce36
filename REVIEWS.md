# Reviews

## 2027-01-07, after small letters were added (de8cef3)
I found one small bug, in an explanation. I found no panic, and no verdict or translation that breaks the rules.

### What I tried
- About 245,000 runs of the built program, against a separate model of balancing, names and letter case. They covered every pair of built-in ions with slips of subscript and brackets, and 500 drawn tables that had real extra ions, such as H, superoxide, azide, formate and manganate. On those tables, each question in small letters was compared with each way to capitalize it.
- By hand: acids, (aq), attached water, ties, ordinary words as formulas, and empty, invalid or 130 KB arguments, of which the slowest took 1 s.
- Tables that were empty, doubled, linked, piped in from `formulas ions`, in UTF-16, or had a byte order mark.

### Bug: an acid's name with a numeral or (aq) at its end is told about "the metal's name"

| Input | The program's line |
|-|-|
| `check-name H2SO4 'sulfuric acid (VI)'` | `charge: a numeral goes right after the metal's name` |
| `check-name HNO3 'nitric acid(V)'` | the same |
| `check-name 'HCl(aq)' 'hydrochloric acid (aq)'` | the same |
| `check-name H2SO4 'sulfuric VI acid'` | `brackets: a numeral goes in round brackets` |

The answers with a numeral should get `charge: an acid's name takes no numeral`, as `nitric(V) acid` does. The ticket on small letters gives that line to "a numeral in an answer that's marked against an acid", and so does NOTES.md. These acids have no metal, and a student who moves or brackets the numeral, as advised, is marked wrong again. NOTES.md lets an unreadable answer be told only its first fault, but that fault is having a numeral at all.

The answer with (aq) has no numeral and no mistake of charge, so it shouldn't be told of one (rule 6). If it's wrong, it's for its state. `check-name NaCl 'sodium chloride (s)'` and `formula 'hydrochloric acid (aq)'` get the same line.

### For the owner to decide
These follow the written rules, but could hurt a user.
1. **Should small letters be read as a far-fetched molecule when the table lacks the metal?** With a short table that has no cesium, barium or calcium, `name csi` prints carbon monosilicide, `bas` boron monoarsenide, and `cas` carbon monoarsenide, each with exit code 0. With their capitals, CsI, BaS and CaS would be refused. With the built-in table, `pb2`, for the lead ion, is phosphorus diboride. The other way round, `cos` is cobalt(II) sulfide, and never carbonyl sulfide. The "read as" line is the only warning, and SPEC.md says that case is never guessed. This widens the first open question in NOTES.md.
2. **Should a table be refused if it names an acid that can't be written?** `HPO3 2- phosphite, phosphorous acid` is accepted, but gives no acid, since the ion begins with hydrogen. `formula phosphorous acid` then says "no ion in the table gives that acid". So does `H2PO2 1- hypophosphite, hypophosphorous acid`. README.md says that such a name "gives an acid to an ion that the rules leave out".
3. **Should more textbook answers pass?** With the built-in table, these are marked wrong: hydriodic acid, sodium monohydrogen phosphate, sulphuric acid, copper(II) sulphate and (COOH)2. That table does take aluminium and caesium. Phosphine and nitrous oxide are wrong too, and no table has a place for a molecule's name.
4. **Should `formula` warn when its answer is read as another compound?** `formula 'lead(II) peroxide'` prints PbO2 with no remark, and `check-name PbO2 'lead(II) peroxide'` is wrong. With thallium and triiodide listed, the same rule marks thallium(I) triiodide wrong for TlI3, though that's its real name.
5. **Should a faulty question in small letters lose its explanation?** `cuso5` and `cuso45h2o` are only asked for their capitals. `(no3)2cu` is told that it doesn't begin with a positive ion, where (NO3)2Cu is told that the positive ion is written first.
6. **Should a hydrate's answer in small letters be told about its case?** `check-formula 'copper(II) sulfate pentahydrate' cuso4.5h2o` is told only `water: only H2O, with the letter O, can follow the dot`, though `nacl` gets the line about case.
7. **Should an alcohol be taken for a miscounted acetic acid?** `name C2H5OH` and `name CH3OH` say that "what follows hydrogen isn't a negative ion in the table", though neither begins with hydrogen.
