# Reviews

## 2027-01-06, at 981d995
**No bug found.**

### What was tried
- All three commands against a model written for this review, on 6,000 generated households. They had
  up to five members, three networks and three services, with credits, overlapping memberships, ties
  at every threshold, and amounts from nothing to hundreds of trillions. Every line of `status`, every
  row of `claims` and every preview's total agreed.
- Odd amounts and dates, in files and options: exponents, commas, parts of a cent, the largest amount
  and a cent more, and plan years that start on a leap day.
- Files that were cut short, doubled, swapped, linked, piped or not UTF-8, or had nulls or repeated or
  misspelled fields. Names that were empty, in other scripts, had control characters or looked like
  a report's own lines. Output to a full disk.
- The library from another project: credits, previews against posts, a copied household, the last
  visit, refusals, and a total that's too large.
- 100,000 members with 1,000,000 credits and 1,000,000 claims, which took at most 3.2 s a command.
  1,000 networks and 10,000 services with 100,000 claims took 1 s.

### For the owner to decide
Each of these follows a rule in README.md or NOTES.md, but could hurt a user. The first three use
example/plan.json, the example's members and network `in`.

1. **The part of a credit that's above what's left of a deductible doesn't count toward a ceiling.**
   This is the open question in NOTES.md, and it arises even when no credit is above 500.00. List
   credits of 500.00 for Ann, Bob and Cal. On a claim of 10,000.00, Cal is quoted 1,800.00, so he pays
   2,300.00 under the two plans, where this one's ceiling is 2,000.00. With his credit listed first,
   he's quoted 1,500.00, and Bob loses the 300.00. The ticket says that a credit counts toward the
   ceilings, and is silent on one that doesn't fit the deductible. Should the rest count?
2. **Nothing says that a credit was cut.** In that case `status` says "Credit for Cal: 500.00 from an
   earlier plan", though 200.00 was counted. Likewise, 30000 typed for Ann's 300.00 is accepted, and
   her deductible is called met. Should the line say how much was counted?
3. **Credits outlive their plan year.** Renew the plan as README.md says, by moving both dates to 2028.
   A claim from 2027 is then refused, but example/credits_household.json is accepted, and its credits
   count again. On 1,000.00 on 2028-03-02 Ann is quoted 360.00, where she owes 600.00. The ticket gives
   a credit no date, so the program can't tell. Should a household name its plan year?
4. **A library caller who reads a plan with `json.decode` loses a misspelled `ceiling`,** as README.md
   warns. With `cieling` for a ceiling of 2,000.00, a member was quoted 20,400.00 on a claim of
   100,000.00. The command refuses a misspelled field. Should the library export its own strict reader?
