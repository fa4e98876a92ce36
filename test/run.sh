#!/bin/sh
# Tests the output and exit codes of the built program, $PROGRAM. It runs in an empty folder.
set -eu

# Runs a command, saves what it prints in the files out and err, and checks its exit code.
expect_exit() {
  expected_code=$1
  shift
  code=0
  "$@" > out 2> err || code=$?
  if [ "$code" != "$expected_code" ]; then
    echo "$*: expected exit code $expected_code, but got $code: $(cat err)"
    exit 1
  fi
}

expect_text() {
  grep -qF -- "$2" "$1" || { echo "expected '$2' in $1, but got: $(cat "$1")"; exit 1; }
}

expect_exit 0 "$PROGRAM" formula 'iron(III) sulfate'
expect_text out 'Fe2(SO4)3'

expect_exit 0 "$PROGRAM" name 'CuSO₄·5H₂O'
expect_text out 'copper(II) sulfate pentahydrate'

expect_exit 1 "$PROGRAM" check-formula 'calcium hydroxide' CaOH2
expect_text out 'brackets:'

# After --, an answer can't be taken for an option, which would exit with 0.
expect_exit 1 "$PROGRAM" check-name -- NaCl --help

# These are near the longest argument that Linux allows.
long_formula=$(yes NaCl | head -n 30000 | tr -d '\n')
expect_exit 2 "$PROGRAM" name "$long_formula"
expect_exit 1 "$PROGRAM" check-formula 'sodium chloride' "$long_formula"
expect_exit 1 "$PROGRAM" check-name NaCl "$(yes sodium | head -n 17000)"
expect_exit 1 "$PROGRAM" check-name H2S "$(yes hydrogen | head -n 13000)"
expect_text out 'written sulfide here'
expect_exit 1 "$PROGRAM" check-formula 'sodium chloride dihydrate' "$long_formula(H2O)2"
expect_text out 'attached water follows a dot'
expect_exit 2 "$PROGRAM" name "CH3COO$long_formula"
expect_text err 'what follows sodium'
expect_exit 1 "$PROGRAM" check-formula 'sodium acetate' "CH3COO$long_formula"
expect_text out 'should end with acetate'
long_acid=$(yes HCl | head -n 40000 | tr -d '\n')
expect_exit 2 "$PROGRAM" name "$long_acid(aq)"
expect_text err 'what follows hydrogen'
expect_exit 1 "$PROGRAM" check-formula 'hydrochloric acid' "$long_acid(aq)"
expect_text out 'just hydrogen and chloride'
expect_exit 1 "$PROGRAM" check-name HCl "$(yes acid | head -n 24000)"
expect_text out 'The name is hydrochloric acid'

# Long names, each with a word, a numeral or a state too many.
long_name=$(yes copper | head -n 17000)
expect_exit 1 "$PROGRAM" check-name CuSO4 "hydrated $long_name(II)"
expect_text out 'leave out the word hydrated'
expect_exit 2 "$PROGRAM" formula "anhydrous $long_name(II)"
expect_text err 'just one positive ion'
expect_exit 1 "$PROGRAM" check-name CuSO4 "$long_name(s)"
expect_text out 'leave out the state'
expect_exit 2 "$PROGRAM" formula "$(yes vi | head -n 40000) sulphuric acid"
expect_text err 'takes no numeral'
expect_exit 2 "$PROGRAM" formula "anhydrous $(yes hydrate | head -n 15000)"
expect_text err 'hydrate needs a prefix'
expect_exit 1 "$PROGRAM" check-formula 'sodium chloride dihydrate' "$long_formula.2h2o"
expect_text out 'written in capitals'

# Each co doubles the ways to put the capitals in.
expect_exit 2 "$PROGRAM" name "$(yes co | head -n 60000 | tr -d '\n')"
expect_text err 'more than one way'
expect_exit 2 "$PROGRAM" check-name "$(yes nacl | head -n 30000 | tr -d '\n')" salt
expect_text err 'what follows sodium'
expect_exit 2 "$PROGRAM" name "cuso4$(yes '(s)' | head -n 40000 | tr -d '\n')"
expect_text err 'leave out the state'

# One metal with every charge that a numeral can show.
seq 3999 | sed 's/.*/Fe &+ iron/' > huge
echo 'O 3998- oxide' >> huge
expect_exit 0 "$PROGRAM" --ions huge name Fe3998O3999
expect_text out 'iron(MMMCMXCIX) oxide'
echo 'CO3 3998- carbonate' >> huge
expect_exit 0 "$PROGRAM" --ions huge name 'fe3998(co3)3999'
expect_text err 'read as Fe3998(CO3)3999'

# Each of those charges gives a reading that lacks brackets.
echo 'HCOO 1- formate' >> huge
tr '\n' '\r' < huge > huge_with_cr
expect_exit 2 "$PROGRAM" --ions huge_with_cr name HCOO3999Fe
expect_text err 'put HCOO in brackets'
expect_exit 2 "$PROGRAM" --ions huge_with_cr name FeHCOO4000
expect_text err 'what follows iron'
expect_exit 1 "$PROGRAM" --ions huge check-formula 'formic acid' HHCOO
expect_text out 'takes none in front'

# Hundreds of acids, up to the largest charge. Each name spells its charge in letters.
seq 3500 3999 | sed 's/.*/SO4 &-/' > charges
seq 3500 3999 | tr 0-9 a-j | sed 's/$/ate/' | paste charges - > acids
expect_exit 0 "$PROGRAM" --ions acids acids
expect_text out 'H3999SO4 djjjic acid'
[ "$(wc -l < out)" -eq 500 ]

# An instructor starts from the built-in table, and adds to it.
"$PROGRAM" ions > table
echo 'MoO4 2- molybdate' >> table
expect_exit 0 "$PROGRAM" --ions table formula ammonium molybdate
expect_text out '(NH4)2MoO4'

expect_exit 2 "$PROGRAM" --ions missing ions
expect_text err 'no such file or folder'

expect_exit 0 "$PROGRAM" --help
expect_text out usage
