# Reviews

## 2027-01-06, at 981d995
**No bug found.**

### What was tried
- All three commands against a model written for this review, on 6,000 generated households. They had
  up to five members, three networks and three services, with credits, overlapping memberships, ties
  at every threshold, and amounts from nothing to hundreds of trillions. Every line of `status`, every
  row of `claims` and every preview's total agreed.
- Odd amounts and dates, in files and options: exponents, commas, parts of a cent, the largest amount
  and a cent more, and plan years that start on a leap day.
- Files that were cut short, doubled, swapped, linked, piped or not UTF-8, or had nulls or repeated or
  misspelled fields. Names that were empty, in other scripts, had control characters or looked like
  a report's own lines. Output to a full disk.
- The library from another project: credits, previews against posts, a copied household, the last
  visit, refusals, and a total that's too large.
- 100,000 members with 1,000,000 credits and 1,000,000 claims, which took at most 3.2 s a command.
  1,000 networks and 10,000 services with 100,000 claims took 1 s.

### For the owner to decide
Each of these follows a rule in README.md or NOTES.md, but could hurt a user. The first three use
example/plan.json, the example's members and network `in`.

1. **The part of a credit that's above what's left of a deductible doesn't count toward a ceiling.**
   This is the open question in NOTES.md, and it arises even when no credit is above 500.00. List
   credits of 500.00 for Ann, Bob and Cal. On a claim of 10,000.00, Cal is quoted 1,800.00, so he pays
   2,300.00 under the two plans, where this one's ceiling is 2,000.00. With his credit listed first,
   he's quoted 1,500.00, and Bob loses the 300.00. The ticket says that a credit counts toward the
   ceilings, and is silent on one that doesn't fit the deductible. Should the rest count?
2. **Nothing says that a credit was cut.** In that case `status` says "Credit for Cal: 500.00 from an
   earlier plan", though 200.00 was counted. Likewise, 30000 typed for Ann's 300.00 is accepted, and
   her deductible is called met. Should the line say how much was counted?
3. **Credits outlive their plan year.** Renew the plan as README.md says, by moving both dates to 2028.
   A claim from 2027 is then refused, but example/credits_household.json is accepted, and its credits
   count again. On 1,000.00 on 2028-03-02 Ann is quoted 360.00, where she owes 600.00. The ticket gives
   a credit no date, so the program can't tell. Should a household name its plan year?
4. **A library caller who reads a plan with `json.decode` loses a misspelled `ceiling`,** as README.md
   warns. With `cieling` for a ceiling of 2,000.00, a member was quoted 20,400.00 on a claim of
   100,000.00. The command refuses a misspelled field. Should the library export its own strict reader?

## 2027-01-06, at b794bda
**No bug found.** This review looked where the one above didn't, and that one's four questions stand.

### What was tried
- 1,000 generated households with credits that fit their deductibles, each compared with four versions
  of itself that should have the same amounts in `status`: credits entered as claims, credits halved
  and shuffled, claims grouped by network, and an uncovered visit and one for 0.00 added. All agreed.
- Files with a byte-order mark and CR LF, in UTF-16, with a name repeated by an escape, with one
  household inside another, with lists for objects, and with a million open brackets. Amounts in
  quotes, with 100,000 digits, and with digits or exponents that would wrap at 64 bits.
- Options that were empty, shortened, left without a value or not UTF-8, and stray words after them.
  Names that look like options, or like each other.
- The library from another project: reading its input types from JSON, writing them and reading them
  back, editing a plan until it's invalid, and calling `Counters` directly. A million rounds of a
  preview, a post and a refusal took 0.8 s.
- 10,000 periods for one member, 10,000 networks, 2,000 members with 2,000 limited services, and a name
  of 10,000 letters, each with 10,000 to 200,000 claims. The slowest took 1.8 s.

### For the owner to decide
None of these is ruled out by README.md or NOTES.md, but each could hurt a user. They use
example/services_plan.json or example/plan.json, the example's members and, unless it says `out`,
network `in`.

5. **A service that's misspelled in one network of the plan loses its terms there.** Copy `emergency`
   into `out` as `emergancy`. The plan is accepted, and on an `emergency` of 10,000.00 in `out`, Ann is
   quoted 4,600.00 where 3,000.00 was meant. Should a preview say when the service that it names didn't
   get its own terms?
6. **A payment that's entered twice counts twice.** With a claim of 300.00 for Ann listed twice, she's
   quoted 40.00 on 200.00, where she owes all of it. The same goes for a credit of 300.00 that's added
   while the made-up claim that it replaces is still there: on 1,000.00 she's quoted 200.00, and not
   360.00. Should `status` point out entries that are alike?
7. **Claims that are listed newest first can change what a member pays in all.** Ann has `office` claims
   of 150.00 in February, 150.00 in March and 1,000.00 in April. In that order she pays 660.00, and in
   reverse 210.00, since April's then gets one of her two visits. Should a report say when claims
   aren't in the order of their dates?
8. **Names that print alike are different members.** If `members` has both `"Ann"` and `"Ann "`, and
   each has a claim of 500.00, she pays her deductible twice. `status` has two rows that both read
   "Ann". An invisible U+200E, or the two ways to encode "Zoé", also gives rows that look the same.
   Should such a household be refused?
9. **`Counters` answers for a member or a service that doesn't exist.** Once Ann has met her deductible,
   `home.networks["in"].remaining_for("Anne")` says that 500.00 is left, and `add` accepts the service
   `ofice`. `Household`'s calls refuse both, and README.md lists only those, but deductibles.stet
   exports `Counters` with its methods. Should callers have them?
10. **NOTES.md tells a caller who needs a failure to read a value as JSON, but leaves out a step.**
    `json.decode_strict<Claim>` doesn't compile, nor does it for `Credit`, `Membership`, `Terms`,
    `Service` or `Limit`. It does for `Plan`. Claims, credits and memberships can be read inside a
    record of the caller's own that `is Json`, and bad ones then fail as promised. Should each type be
    readable by itself, or README.md show the record?
