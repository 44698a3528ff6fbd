# Notes

## Open questions about the spec
None.

## Rules that must always hold
1. The member's and the insurer's shares add up to each claim exactly, and neither is negative.
2. Nobody pays more toward a deductible once either their own or the family's is met.
3. Under every plan that's accepted, nobody's covered spending passes their ceiling, credits
   included, and the family's never passes the family's.
4. What a member has paid stays in the family's total after they leave.
5. A claim or a credit counts once, and only for its own member and network. A claim counts only if
   its member was covered that day.
6. A preview shows exactly what the claim would cost if it came next, with credits too, and changes
   nothing.
7. A household holds exactly its file's credits and claims, and counts each in the order listed.
8. What's reported as left is exact, and nothing is called "met" until the payments have reached it.
9. No two claims that are dated twelve months or more apart ever count toward the same threshold.
10. A family line in `status` that shows an amount left ends with ", but every member has met their
    own" exactly when someone is covered on a day of the plan year, and all who are have met their
    own. No claim for a listed member can then be charged any of that amount.
11. No copay, and nothing paid on a claim that skips the deductible, ever counts toward a deductible.
12. No member gets a service's terms on more claims above 0.00 than its `visits`, and the visits
    shown as left are exact.
13. A file's credits count only in the plan year that it names.
14. A credit's line and a preview's note agree with what was really counted or charged.

## Other rules
SPEC.md and README.md give the rest.

### Amounts
- Amounts are whole cents, from 0 to 92,233,720,368,547,758.07. Coinsurance is a whole percentage,
  and `visits` a whole number from 1, both written with no point.
- Coinsurance is rounded once for each claim, to the nearest cent, and half a cent goes up. Where a
  ceiling cuts a claim, the shared part is the amount whose percentage reaches the ceiling, rounded
  in the same way.

### Counting
- Two claims, or two credits, that are alike both count.
- There are no negative claims. To correct a claim, change it in the list, and all the shares are
  worked out again.
- Thresholds aren't prorated for part of a year, and don't change when the family's size does.
- A member who rejoins in the same plan year carries on from what they had paid, and with the visits
  they had left.
- Once a ceiling is met, no more of the deductible is owed, even if that was never met. So if the
  ceiling is the nearer, what's left of the deductible and what's paid add up to less than it.
- A copay may be above a ceiling, which stops it partway. A claim uses a visit even after a ceiling
  is met.

### Refusals
- Network labels and services have to match exactly, as names do. A claim or a credit with an unknown
  one is refused, even if it's for 0.00 or would be uncovered.
- One refused credit or claim, or an unknown or repeated name in the JSON, refuses the whole file.
- Only the first fault is reported, and the plan's come before the household's. A household file is
  checked for its JSON, which includes a missing field or a bad amount or date in a credit or a claim.
  Then come names that look alike, of which the later is quoted, then `credits_for`, the credits and
  the claims. A credit or a claim is checked for its member and then its network, and a claim then
  for its service and its date.
- An option that's given twice is a wrong command line, and neither value is used.

### Reports
- A member's row in `status` says "met" once their own threshold is, even if the family's is too,
  and "family met" if only the family's is. A member who has no periods is shown as "never" covered.
- A member's credits in a network have no line if they come to 0.00. Their sum is exact, even if
  it's above the largest amount.
- `claims` has its columns for services exactly when some network lists one. It shows the service
  that a claim names, even if the claim had the ordinary terms.
- A preview has a row for each part of the claim that isn't empty, and then the total.
- A preview's note, and the lines outside the tables of `status`, show U+FFFD for each control
  character or direction mark in a name.
