#!/bin/sh
# Runs each command on far more members, claims and credits than a household has, and checks the
# totals. Each scene writes its own two files, and a check that fails says what it expected.
set -eu
scratch=$(mktemp -d)
trap 'rm -rf "$scratch"' EXIT
cd "$scratch"

members=10000
entries=${CLAIMS:-200000}
last_member=m$((members - 1))

# write_plan FAMILY_CEILING_IN OWN_DEDUCTIBLE_OUT [SERVICES_IN]
write_plan() {
  cat > plan.json <<END
{
  "from": "2027-01-01",
  "through": "2027-12-31",
  "networks": {
    "in": {
      "deductible": {"individual": 500, "family": 1200},
      "coinsurance_percent": 20,
      "ceiling": {"individual": 2000, "family": $1},
      "services": {${3:-}}
    },
    "out": {"deductible": {"individual": $2, "family": 2000}, "coinsurance_percent": 40}
  }
}
END
}

# write_household claims|visits|credits [LAST_NAME]
# The members are m0, m1 and so on, and take turns to have an entry of 100.00. Claims and credits
# alternate between the networks. Visits are claims for an office visit, and are all in "in".
write_household() {
  awk -v kind="$1" -v last="${2:-$last_member}" -v members="$members" -v entries="$entries" 'BEGIN {
    print "{\"members\": {"
    for (i = 0; i < members; i++) {
      name = i == members - 1 ? last : "m" i
      printf "%s\"%s\": [{\"from\": \"2027-01-01\"}]\n", i ? "," : "", name
    }
    print kind == "credits" ? "}, \"credits_for\": \"2027-01-01\", \"credits\": [" : "}, \"claims\": ["
    for (i = 0; i < entries; i++) {
      printf "%s{\"member\": \"m%d\", ", i ? "," : "", i % members
      if (kind != "credits") printf "\"date\": \"2027-05-01\", "
      printf "\"network\": \"%s\", ", kind == "visits" || i % 2 == 0 ? "in" : "out"
      if (kind == "visits") printf "\"service\": \"office\", "
      print "\"amount\": 100}"
    }
    print "]}"
  }' > household.json
}

fail() {
  echo "large.sh: in $scene, $command: $1" >&2
  exit 1
}

# run EXIT_CODE COMMAND [OPTION...]
# Leaves its output in the file "printed", or its error if it was expected to fail.
run() {
  expected_code=$1
  command=$2
  shift 2
  code=0
  "$PROGRAM" "$command" plan.json household.json "$@" > out 2> err || code=$?
  [ "$code" = "$expected_code" ] ||
    fail "expected exit code $expected_code, but got $code and '$(cat err)'"
  if [ "$code" = 0 ]; then mv out printed; else mv err printed; fi
}

expect_line() {
  grep -qxF "$1" printed || fail "expected the line '$1'"
}

# Takes a row of a table, with one space between its words.
expect_row() {
  tr -s ' ' < printed | grep -qxF "$1" || fail "expected the row '$1'"
}

# expect_tally WHAT EXPECTED AWK_PROGRAM
# The program reads what was printed, without its commas.
expect_tally() {
  tally=$(tr -d , < printed | awk "$3")
  [ "$tally" = "$2" ] || fail "expected $1 to be '$2', but got '$tally'"
}

many_claims() {
  write_plan 4000 1000
  write_household claims

  run 0 status
  expect_line 'Family deductible: met (1,200.00 of 1,200.00 paid)'
  expect_line 'Family ceiling: met (4,000.00 of 4,000.00 paid)'
  expect_line 'Family deductible: met (2,000.00 of 2,000.00 paid)'

  run 0 claims
  expect_tally 'the number of rows' "$entries" 'END { print NR - 1 }'
  expect_tally "the members' shares in \"in\"" 4000 '$3 == "in" { paid += $5 + $6 } END { print paid }'

  run 0 preview --member m1 --date 2027-06-01 --network out --amount 100
  expect_row 'Total 100.00 40.00 60.00'
}

# The last member's name looks like the first's.
names_that_look_alike() {
  write_plan 4000 1000
  write_household claims 'm0 '

  run 1 status
  expect_line 'deductibles: household.json: members: two names look alike: "m0 "'
}

# With no deductible of their own, every member has met it, so status has to look at them all.
no_own_deductible() {
  write_plan 4000 0
  write_household claims

  run 0 status
  expect_line 'Family deductible: 2,000.00 left (0.00 of 2,000.00 paid), but every member has met their own'
}

# Each member has many claims for an office visit, of which only two get its terms. The family's
# ceiling is too high to stop any copay.
many_visits() {
  write_plan 900000000 1000 '
    "preventive": {"skips_deductible": true, "copay": 0, "coinsurance_percent": 0},
    "office": {"skips_deductible": true, "copay": 30, "coinsurance_percent": 0, "visits": 2},
    "emergency": {"skips_deductible": false, "copay": 250, "coinsurance_percent": 20},
    "drug": {"skips_deductible": true, "copay": 10, "coinsurance_percent": 25}'
  write_household visits

  run 0 status
  expect_tally 'the members with no visits left' "$members" '/^m[0-9]+ .* 0$/ { n++ } END { print n }'

  run 0 claims
  expect_tally 'the deductible paid' 1200 'NR > 1 { paid += $6 } END { print paid }'
  expect_tally 'the copays' $((members * 2 * 30)) 'NR > 1 { paid += $7 } END { print paid }'

  run 0 preview --member "$last_member" --date 2027-06-01 --network in --service office --amount 100
  expect_row 'Shared at 20% 100.00 20.00 80.00'
  expect_line "Ordinary terms: $last_member has no office visits left"
}

# Each member has many credits in one network, which come to far more than the family's deductible.
many_credits() {
  write_plan 4000 1000
  write_household credits

  run 0 status
  expect_line 'Family ceiling: 2,800.00 left (1,200.00 of 4,000.00 paid)'
  expect_line 'Family ceiling: none (2,000.00 paid)'
  expect_tally 'the number of credit lines' "$members" '$1 == "Credit" { n++ } END { print n }'
  expect_tally 'the credits reported' $((entries * 100)) '$1 == "Credit" { sum += $4 } END { print sum }'
  expect_tally 'the credits counted' $((1200 + 2000)) \
    '$1 == "Credit" { sum += $NF == "counts" ? $(NF - 1) : $4 } END { print sum }'

  run 0 claims
  expect_tally 'the number of rows' 0 'END { print NR - 1 }'

  run 0 preview --member "$last_member" --date 2027-06-01 --network out --amount 100
  expect_row 'Total 100.00 40.00 60.00'
}

for scene in many_claims names_that_look_alike no_own_deductible many_visits many_credits; do
  "$scene"
done
