#!/bin/sh
# Adds the library to a new project, as README.md says to, and runs the examples there.
set -eu
library=$PWD
scratch=$(mktemp -d)
trap 'rm -rf "$scratch"' EXIT
cd "$scratch"

stet new caller tool empty
cd caller
stet add "$library" benefits/deductibles
sed 's|^import deductibles|import benefits/deductibles|' "$library/example/demo.stet" > src/main.stet

stet run > printed
diff - printed <<END
The family has 350.00 of its deductible left.
Ann would pay 480.00, and the insurer 520.00.
END

# A caller can't build a plan whose year is too long.
sed 's|2027-12-31|2028-01-01|' src/main.stet > too_long
mv too_long src/main.stet
code=0
stet run > printed 2> err || code=$?
[ "$code" = 101 ]
[ ! -s printed ]
grep -qF "The value doesn't meet its type's \`where\` clause." err

# One who reads a bad claim as JSON gets a failure instead.
sed 's|^import deductibles|import benefits/deductibles|' "$library/example/read_claims.stet" > src/main.stet
stet run > printed
diff - printed <<END
Ann claims 1.00.
claims[0].amount: can't be negative
END
