#!/bin/sh
# Runs each command on far more members and claims than a household has, and checks the totals.
set -eu
scratch=$(mktemp -d)
trap 'rm -rf "$scratch"' EXIT
cp example/plan.json example/services_plan.json "$scratch"
cd "$scratch"

members=10000
claims=${CLAIMS:-200000}

awk -v members="$members" -v claims="$claims" 'BEGIN {
  print "{\"members\": {"
  for (i = 0; i < members; i++) printf "%s\"m%d\": [{\"from\": \"2027-01-01\"}]\n", i ? "," : "", i
  print "}, \"claims\": ["
  for (i = 0; i < claims; i++) {
    printf "%s{\"member\": \"m%d\", \"date\": \"2027-05-01\", ", i ? "," : "", i % members
    printf "\"network\": \"%s\", \"amount\": 100}\n", i % 2 ? "out" : "in"
  }
  print "]}"
}' > household.json

"$PROGRAM" status plan.json household.json > out
grep -qxF 'Family deductible: met (1,200.00 of 1,200.00 paid)' out
grep -qxF 'Family ceiling: met (4,000.00 of 4,000.00 paid)' out
grep -qxF 'Family deductible: met (2,000.00 of 2,000.00 paid)' out

# Every claim is listed, and the members' shares in the network come to the family's ceiling.
"$PROGRAM" claims plan.json household.json > out
totals=$(tr -d , < out | awk '$3 == "in" { paid += $5 + $6 } END { print NR - 1, paid }')
[ "$totals" = "$claims 4000" ]

"$PROGRAM" preview plan.json household.json --member m1 --date 2027-06-01 --network out --amount 100 > out
grep -qE '^Total +100\.00 +40\.00 +60\.00$' out

# The last member's name looks like the first's.
sed 's/"m9999": /"m0 ": /' household.json > alike.json
code=0
"$PROGRAM" status plan.json alike.json 2> err || code=$?
[ "$code" = 1 ]
grep -qF 'members: two names look alike: "m0 "' err

# With no deductible of their own, every member has met it, so status has to look at them all.
sed 's/"individual": 1000/"individual": 0/' plan.json > none_own.json
"$PROGRAM" status none_own.json household.json > out
grep -qxF 'Family deductible: 2,000.00 left (0.00 of 2,000.00 paid), but every member has met their own' out

# Each member has many claims for an office visit, of which only two get its terms.
sed 's/"network": "out"/"network": "in"/; s/"amount"/"service": "office", "amount"/' household.json > visits.json
sed 's/"family": 4000/"family": 900000000/' services_plan.json > roomy.json
"$PROGRAM" status roomy.json visits.json > out
[ "$(grep -cE '^m[0-9]+ .* 0$' out)" = "$members" ]

"$PROGRAM" claims roomy.json visits.json > out
totals=$(tr -d , < out | awk 'NR > 1 { deductible += $6; copay += $7 } END { print deductible, copay }')
[ "$totals" = "1200 $((members * 2 * 30))" ]

"$PROGRAM" preview roomy.json visits.json --member m9999 --date 2027-06-01 --network in --service office \
  --amount 100 > out
grep -qE '^Shared at 20% +100\.00 +20\.00 +80\.00$' out
grep -qxF 'Ordinary terms: m9999 has no office visits left' out

# Each member has many credits in one network, which come to far more than the family's deductible.
sed 's/"claims"/"credits_for": "2027-01-01", "credits"/; s/"date": "2027-05-01", //' household.json > credits.json
"$PROGRAM" status plan.json credits.json > out
grep -qxF 'Family ceiling: 2,800.00 left (1,200.00 of 4,000.00 paid)' out
grep -qxF 'Family ceiling: none (2,000.00 paid)' out
totals=$(tr -d , < out | awk '$1 == "Credit" { lines++; reported += $4 } END { print lines, reported }')
[ "$totals" = "$members $((claims * 100))" ]
counted=$(tr -d , < out | awk '$1 == "Credit" { sum += $NF == "counts" ? $(NF - 1) : $4 } END { print sum }')
[ "$counted" = $((1200 + 2000)) ]

"$PROGRAM" claims plan.json credits.json > out
[ "$(wc -l < out)" -eq 1 ]

"$PROGRAM" preview plan.json credits.json --member m9999 --date 2027-06-01 --network out --amount 100 > out
grep -qE '^Total +100\.00 +40\.00 +60\.00$' out
