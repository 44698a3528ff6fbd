#!/bin/sh
# Runs the built program, $PROGRAM, on the example.
set -eu
scratch=$(mktemp -d)
trap 'rm -rf "$scratch"' EXIT
cp example/*.json "$scratch"
cd "$scratch"

"$PROGRAM" status plan.json household.json > out
grep -qxF 'Family deductible: 150.00 left (1,050.00 of 1,200.00 paid)' out

code=0
"$PROGRAM" status plan.json missing.json 2> err || code=$?
[ "$code" = 2 ]
grep -qF 'no such file or folder' err
