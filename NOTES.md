# Notes

## Open questions about the spec
The spec is a short brief. These are the choices that the owner may want to change.

- **Does spending in one network count toward another's thresholds?** Here it doesn't. Each network
  label has its own thresholds and its own counters.
- **What does a ceiling limit?** Here it's the out-of-pocket maximum: what members pay on covered
  claims, the deductible included. It isn't a cap on what the insurer pays.
- **How are costs shared after the deductible?** Here by a percentage for each network. There are no
  copays, and no services that skip the deductible.
- **In what order do claims count?** Here in the order given, as an insurer counts them when they
  arrive, and not by date of service. So a late claim never changes an earlier claim's shares.
- **When do the counters start again?** Here a plan is for one plan year, and a claim that's dated
  outside that year is refused, since another year's thresholds apply to it.
- **Has a family met its deductible once every member has met their own?** Here only the family's
  threshold decides. Two members who have each met 500.00 under a family deductible of 1,200.00 are
  shown as "met", and the family as "200.00 left", though neither can be charged it. The same goes
  for the ceiling, and for a household of one. The alternative is to call the family's met then, and
  to reopen it if someone joins.
- **Should a plan year that's longer than a year be refused?** Here any two dates are accepted, since
  a plan's first year may be a long one. So if a renewal changes `through` and not `from`, last
  year's claims still count, and a member can be told that a ceiling is met. Only the top line of
  `status` shows the dates. The alternative is a longest length, such as 12 or 18 months.
- **Should a claim that's listed twice be refused?** Here it counts twice, since claims have no ids
  and two visits can be alike. So one that's pasted twice meets a deductible early, with no warning.
  The alternative is an id on each claim.
- **Should `status` show amounts left for someone who has left?** Here it does, since a late claim
  can still use them, and only the "Covered" table shows that a new one would be uncovered. The
  alternative is to give `status` a date, and mark who isn't a member on it.
- **Should the library fail, and not panic, on thresholds or dates that are swapped?** Here a caller
  who builds such a `Limit`, `Terms`, `Plan` or `Membership` panics, so one who takes them from a
  form has to check them first, or read them as JSON. The alternative is constructors that can fail.

## Rules that must always hold
1. The member's and the insurer's shares add up to each claim exactly, and neither is negative.
2. Nobody pays more toward a deductible once either their own or the family's is met.
3. Nobody's covered spending passes their ceiling, and the family's never passes the family's.
4. What a member has paid stays in the family's total after they leave.
5. A claim counts only for its own member and network, and only if they were covered that day.
6. A preview shows exactly what the claim would cost if it came next, and changes nothing.
7. A household holds exactly its file's claims, and counts them in the order listed.
8. What's reported as left is exact, and nothing is called "met" until the payments have reached it.

## Other rules
- Amounts are whole cents, from 0 to 92,233,720,368,547,758.07. Coinsurance is a whole percentage,
  written with no point.
- Coinsurance is rounded once for each claim, to the nearest cent, and half a cent goes up.
- Where a ceiling cuts a claim, the shared part is the amount whose percentage reaches the ceiling,
  rounded in the same way.
- There are no negative claims. To correct a claim, change it in the list, and all the shares are
  worked out again.
- A claim that arrives after its member has left is covered if its date was.
- A member who rejoins in the same plan year carries on from what they had paid.
- Thresholds aren't prorated for part of a year, and don't change when the family's size does.
- Once a ceiling is met, no more of the deductible is owed, even if that was never met. So if the
  ceiling is the nearer, what's left of the deductible and what's paid add up to less than it.
- Names and network labels have to match exactly. An unknown one is refused, and isn't treated as
  uncovered.
- A claim with several faults is refused for its member first, then its network, then its date.
- If a member's threshold and the family's are both met, `status` says "met" for that member.
- One refused claim, or an unknown or repeated name in the JSON, refuses the whole file.
- An option that's given twice is a wrong command line, and neither value is used.
- A plan is refused if an individual threshold is above the family's, or a ceiling is below its
  deductible.
