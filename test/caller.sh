#!/bin/sh
# Adds the library to a new project, as README.md says to, and runs the demo there.
set -eu
library=$PWD
scratch=$(mktemp -d)
trap 'rm -rf "$scratch"' EXIT
cd "$scratch"

stet new caller tool empty
cd caller
stet add "$library" benefits/deductibles
sed 's|^import deductibles|import benefits/deductibles|' "$library/example/demo.stet" > src/main.stet

stet run > printed
diff - printed <<END
The family has 350.00 of its deductible left.
Ann would pay 480.00, and the insurer 520.00.
END
