#!/bin/sh
# Runs the built program, $PROGRAM, on the example.
set -eu
scratch=$(mktemp -d)
trap 'rm -rf "$scratch"' EXIT
cp example/*.json "$scratch"
cd "$scratch"

"$PROGRAM" status plan.json household.json > out
grep -qxF 'Family deductible: 150.00 left (1,050.00 of 1,200.00 paid)' out

"$PROGRAM" status plan.json credits_household.json > out
grep -qxF 'Credit for Ann: 300.00 from an earlier plan' out

code=0
"$PROGRAM" status plan.json missing.json 2> err || code=$?
[ "$code" = 2 ]
grep -qF 'no such file or folder' err

# A report that was lost doesn't pass for one that was printed.
code=0
"$PROGRAM" status plan.json household.json >&- 2> err || code=$?
[ "$code" = 101 ]
grep -qF "couldn't write its standard output" err
