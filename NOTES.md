# Notes

## Open questions about the spec
None.

## Rules that must always hold
1. The member's and the insurer's shares add up to each claim exactly, and neither is negative.
2. Nobody pays more toward a deductible once either their own or the family's is met.
3. Under every plan that's accepted, nobody's covered spending passes their ceiling, credits
   included, and the family's never passes the family's.
4. What a member has paid stays in the family's total after they leave.
5. A claim counts only for its own member and network, and only if they were covered that day.
6. A preview shows exactly what the claim would cost if it came next, with credits too, and changes
   nothing.
7. A household holds exactly its file's credits and claims, and counts each in the order listed.
8. What's reported as left is exact, and nothing is called "met" until the payments have reached it.
9. No two claims that are dated twelve months or more apart ever count toward the same threshold.
10. A family line in `status` that shows an amount left ends with ", but every member has met their
    own" exactly when someone counts and every member who counts has met their own. No claim for a
    listed member can then be charged any of that amount.
11. No copay, and nothing paid on a claim that skips the deductible, ever counts toward a deductible.
12. No member gets a service's terms on more claims above 0.00 than its `visits`, and the visits
    shown as left are exact.
13. A credit counts once, and only for its own member and network.
14. A file's credits count only in the plan year that it names.
15. A credit's line and a preview's note agree with what was really counted or charged.

## Other rules
- A plan year lasts from one day to twelve months, even a first one. `through` has to come before
  the first anniversary of `from`, and the anniversary of 29 February is 1 March.
- A claim that's dated outside the plan year is refused.
- For rule 10, a member counts if they're covered on at least one day of the plan year. The ending
  is decided separately for the deductible and the ceiling, in each network. The amount stays and
  isn't called met, since someone who joins would owe it.
- If the family's deductible line shows an amount left, someone counts, and nobody who counts can be
  charged any of it, but rule 10's ending doesn't apply, it ends ", but no member can be charged it".
- Each network has its own thresholds, counters, services and visits.
- A claim uses a visit even after a ceiling is met, but not if it's uncovered, refused, previewed or
  for 0.00.
- A preview's note shows names as the lines outside the tables of `status` do, with U+FFFD for each
  control character or direction mark.
- `claims` shows the service that a claim names, even if the claim had the ordinary terms.
- A ceiling is the most that members pay on covered claims, the deductible and copays included. It
  can stop a copay partway, and a copay may be above it.
- Claims count in the order listed, and not by date. Two that are alike both count.
- Two credits that are alike both count.
- In `status`, a member's credits in a network have one line if they come to more than 0.00. Their
  sum is exact, even if it's above the largest amount.
- A credit is refused for its member first, then its network, even if it's for 0.00. One for 0.00
  needs `credits_for` too.
- A household file is refused for its JSON first, which includes a missing field or a bad amount or
  date in a credit or a claim. Then it's refused for names that look alike, then `credits_for`, then
  a credit, then a claim.
- Of two names that look alike, the error quotes the later one.
- `status` shows amounts left for someone who has left.
- A library caller who builds an invalid value panics. One who needs a failure reads it as JSON.
- Amounts are whole cents, from 0 to 92,233,720,368,547,758.07. Coinsurance is a whole percentage,
  and `visits` a whole number from 1, both written with no point.
- Coinsurance is rounded once for each claim, to the nearest cent, and half a cent goes up.
- Where a ceiling cuts a claim, the shared part is the amount whose percentage reaches the ceiling,
  rounded in the same way.
- There are no negative claims. To correct a claim, change it in the list, and all the shares are
  worked out again.
- A claim that arrives after its member has left is covered if its date was.
- A member who rejoins in the same plan year carries on from what they had paid, and with the visits
  they had left.
- Thresholds aren't prorated for part of a year, and don't change when the family's size does.
- Once a ceiling is met, no more of the deductible is owed, even if that was never met. So if the
  ceiling is the nearer, what's left of the deductible and what's paid add up to less than it.
- Names, network labels and services have to match exactly. An unknown one is refused, and isn't
  treated as uncovered. A service is unknown if no network lists it, even on an uncovered claim.
- A claim with several faults is refused for its member first, then its network, then its service,
  then its date.
- If a member's threshold and the family's are both met, `status` says "met" for that member.
- One refused credit or claim, or an unknown or repeated name in the JSON, refuses the whole file.
- An option that's given twice is a wrong command line, and neither value is used.
- A plan is refused if an individual threshold is above the family's, or a ceiling is below its
  deductible. Only the individual ceiling may be, and only if the two deductible amounts are equal.
