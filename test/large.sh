#!/bin/sh
# Runs each command on files of 600,000 records, where anything quadratic would take hours.
set -eu

examples=$(dirname "$0")/../examples
layout=$examples/package.layout
python3 "$examples/make_packages.py" 200000

# One longer path is the only cause, and it accounts for every byte that cmp counts.
code=0
"$PROGRAM" compare "$layout" first.pkg longer.pkg > out || code=$?
[ $code = 1 ]
differing=$(($(cmp -l first.pkg longer.pkg 2> /dev/null | wc -l) + 12))
tr -d , < out | grep -q "^ *$differing  header.table.symbols\[name=\"f3\"\].body.source.letters "

"$PROGRAM" compare "$layout" first.pkg shuffled.pkg > out
grep -q 'only in harmless ways' out

"$PROGRAM" normalize "$layout" first.pkg shuffled.pkg --out a.pkg --out b.pkg
cmp a.pkg b.pkg
"$PROGRAM" normalize "$layout" a.pkg --out again.pkg
cmp a.pkg again.pkg
