#!/bin/sh
# Runs each command on files of 600,000 records, where anything quadratic would take hours.
set -eu

examples=$(dirname "$0")/../examples
layout=$examples/package.layout
python3 "$examples/make_packages.py" 200000

# One longer path is the only cause, and it accounts for every byte that cmp counts.
code=0
"$PROGRAM" compare "$layout" first.pkg longer.pkg > out || code=$?
[ $code = 1 ]
differing=$(($(cmp -l first.pkg longer.pkg 2> /dev/null | wc -l) + 12))
tr -d , < out | grep -q "^ *$differing  header.table.symbols\[name=\"f3\"\].body.source.letters "

# A later gap gets none of the shifted bytes, but only those of its own four that differ.
code=0
"$PROGRAM" compare "$layout" first.pkg gapped.pkg > out || code=$?
[ $code = 1 ]
gap_end=$(sed -n 's/.*the gap before .*"f6".* at \(0x[0-9a-f]*\): 0 -> 4 bytes$/\1/p' out)
in_gap=$(cmp -l -i $((gap_end - 4)) -n 4 first.pkg gapped.pkg | wc -l)
differing=$(($(cmp -l first.pkg gapped.pkg 2> /dev/null | wc -l) + 16))
grep -q "^Padding: $in_gap byte" out
tr -d , < out | grep -q "^Real changes: $((differing - in_gap)) bytes"

"$PROGRAM" compare "$layout" first.pkg shuffled.pkg > out
grep -q 'only in harmless ways' out

"$PROGRAM" normalize "$layout" first.pkg shuffled.pkg --out a.pkg --out b.pkg
cmp a.pkg b.pkg
"$PROGRAM" normalize "$layout" a.pkg --out again.pkg
cmp a.pkg again.pkg
