# Family Deductible Progress

A Stet library, with a small command, that answers "has this family met its deductible?". It folds a
household's insurance claims into personal and family deductibles and spending ceilings, splits each
claim wherever it crosses a threshold, reports what remains, and previews the next claim.

A covered claim has up to three parts. The member pays all of it until their own or the family's
deductible is met. Then they pay a percentage, until their own or the family's ceiling is met. The
insurer pays the rest. A [service](#services) can add a copay, or skip the deductible, and a
[credit](#credits) honors deductible that was paid under an earlier plan. NOTES.md lists the choices
that were made where the spec is silent.

## The command
`stet build src/deductibles/main.stet` writes the program to tmp/deductibles. It only reads its two
files.

    $ tmp/deductibles status example/plan.json example/household.json
    Plan year 2027-01-01 to 2027-12-31, 5 claims

    Member  Covered
    Ann     from 2024-03-01
    Bob     2024-03-01 to 2027-06-30
    Cal     from 2027-02-10

    Network in, 20% coinsurance
    Family deductible: 150.00 left (1,050.00 of 1,200.00 paid)
    Family ceiling: 1,450.00 left (2,550.00 of 4,000.00 paid)
    Member  Deductible paid    Left  Total paid  Left to ceiling
    Ann              500.00     met    2,000.00              met
    Bob              450.00   50.00      450.00         1,450.00
    Cal              100.00  150.00      100.00         1,450.00

    Network out, 40% coinsurance
    Family deductible: 1,679.50 left (320.50 of 2,000.00 paid)
    Family ceiling: none (320.50 paid)
    Member  Deductible paid      Left  Total paid  Left to ceiling
    Ann                0.00  1,000.00        0.00       no ceiling
    Bob                0.00  1,000.00        0.00       no ceiling
    Cal              320.50    679.50      320.50       no ceiling

"Left" is the most that someone can still be charged on covered claims. So Cal has 150.00 of the
deductible left and not 400.00, because the family's will be met first. Bob's amounts apply only to
claims that are dated while he was a member.

The family's lines go by the family's thresholds, so one can show an amount that only someone who
joins would owe. It then says so:

    Family deductible: 200.00 left (1,000.00 of 1,200.00 paid), but every member has met their own

"Every member" means those who are covered on at least one day of the plan year. If there are none,
nothing is added. This is decided separately for the deductible and the ceiling, in each network.

    $ tmp/deductibles preview example/plan.json example/household.json \
        --member Cal --date 2027-09-01 --network in --amount 9000
    Part                  Amount  Member pays  Insurer pays
    Deductible            150.00       150.00          0.00
    Shared at 20%       6,500.00     1,300.00      5,200.00
    Beyond the ceiling  2,350.00         0.00      2,350.00
    Total               9,000.00     1,450.00      7,550.00

`tmp/deductibles claims example/plan.json example/household.json` lists how each claim was split.

It exits with 1 if a plan, a household or a claim is refused, with 2 for a wrong command line or a
file that can't be read, and with 101 if its output can't be written.

### The files
Both are JSON. Start from [example/plan.json](example/plan.json) and
[example/household.json](example/household.json).

- **A plan** has the first and last days of its year, and terms for each network label. Each network
  has its own thresholds, counters, services and visits. `ceiling` is the most that members pay on
  covered claims, the deductible included, and is left out if there is none.
- **A threshold's** `individual` amount can't be above the family's. If a plan has only a family
  threshold, give both the same amount. A ceiling can't be below its deductible, except that the
  individual one may be when the two deductible amounts are equal. A member then stops paying at that
  ceiling.
- **A plan year** lasts from one day to twelve months, even a first one. `through` has to come before
  the first anniversary of `from`, and the anniversary of 29 February is 1 March. So to renew a plan,
  change both dates, and drop the household's claims and [credits](#credits).
- **A household** has each member's periods of membership, and the claims, which count in the order
  listed and not by date. `from` and `through` are both covered days, and a current member has no
  `through`. A claim that's dated on a covered day is covered, even if it arrives after its member has
  left. One on any other day of the plan year is uncovered: the member pays it all, and it counts
  toward nothing. One that's dated outside the plan year is refused.
- **Members' names** can't look alike. A file is refused if two are the same once invisible characters
  (Unicode's default ignorable ones) are dropped, whitespace at either end is trimmed, and accented
  letters are encoded alike. Case and accents still tell names apart. Other look-alikes, such as a
  Cyrillic letter for a Latin one, aren't caught, nor are a library caller's names checked. Claims,
  credits and previews have to match a name exactly.

### Services
A network may give some kinds of care terms of their own, as
[example/services_plan.json](example/services_plan.json) does:

    "in": {
      "deductible": {"individual": 500, "family": 1200},
      "coinsurance_percent": 20,
      "ceiling": {"individual": 2000, "family": 4000},
      "services": {
        "preventive": {"skips_deductible": true, "copay": 0, "coinsurance_percent": 0},
        "office": {"skips_deductible": true, "copay": 30, "coinsurance_percent": 0, "visits": 2},
        "emergency": {"skips_deductible": false, "copay": 250, "coinsurance_percent": 20},
        "drug": {"skips_deductible": true, "copay": 10, "coinsurance_percent": 25}
      }
    }

A claim names one with `"service": "office"`, and a preview with `--service office`. The member pays
what's left of the deductible unless the service skips it, then the copay, and then the service's
percentage of the rest. All three count toward the ceilings and stop at them. Only the first counts
toward the deductibles.

Only `visits` may be left out. With it, each member gets the service's terms on that many covered
claims above 0.00. Later ones have the network's ordinary terms, and so does a claim for a service
that only another network lists. A name that no network lists is refused.

When a covered claim names a service and doesn't get its terms, even for 0.00, one of these lines
follows the preview's total:

    Ordinary terms: network out doesn't list emergency
    Ordinary terms: Ann has no office visits left

`preview` shows a copay in a row of its own, `claims` gains the columns `Service` and `Copay`, and
`status` lists the services and the visits left:

    $ tmp/deductibles status example/services_plan.json example/services_household.json
    ...
    Network in, 20% coinsurance
    Family deductible: 700.00 left (500.00 of 1,200.00 paid)
    Family ceiling: 3,280.00 left (720.00 of 4,000.00 paid)
    Member  Deductible paid    Left  Total paid  Left to ceiling  office visits left
    Ann              500.00     met      690.00         1,310.00                   0
    Bob                0.00  500.00        0.00         2,000.00                   2
    Cal                0.00  500.00       30.00         1,970.00                   1
    Service preventive: skips the deductible, 0.00 copay, 0% coinsurance
    Service office: skips the deductible, 30.00 copay, 0% coinsurance, 2 visits each
    Service emergency: after the deductible, 250.00 copay, 20% coinsurance
    Service drug: skips the deductible, 10.00 copay, 25% coinsurance
    ...

Care that skips the deductible can take someone to their ceiling without meeting their deductible.
Their row then says "ceiling met". Once every member has met one or the other, and not all have met
their deductible, a family line that still shows an amount left says:

    Family deductible: 1,200.00 left (0.00 of 1,200.00 paid), but no member can be charged it

### Credits
When an employer changes insurer in mid-year, a household may list the deductible that its members
have already paid, as [example/credits_household.json](example/credits_household.json) does:

    "credits_for": "2027-01-01",
    "credits": [
      {"member": "Bob", "network": "in", "amount": 100},
      {"member": "Ann", "network": "in", "amount": 300}
    ]

`credits_for` is the first day of the plan year that the credits are for. A file that lists any credit,
even one for 0.00, is refused unless that's the plan's `from`, so last year's can't count again. With no
credits it may be left out, and any date there has no effect.

A credit needs all three fields. It counts as deductible that the member paid in that network
before the first claim, so it counts toward their own and the family's deductible and ceiling. It has
no date, and counts whatever their periods of membership are. It isn't a claim, and uses no visit.

    $ tmp/deductibles status example/plan.json example/credits_household.json
    ...
    Network in, 20% coinsurance
    Family deductible: 800.00 left (400.00 of 1,200.00 paid)
    Family ceiling: 3,600.00 left (400.00 of 4,000.00 paid)
    Member  Deductible paid    Left  Total paid  Left to ceiling
    Ann              300.00  200.00      300.00         1,700.00
    Bob              100.00  400.00      100.00         1,900.00
    Cal                0.00  500.00        0.00         2,000.00
    Credit for Ann: 300.00 from an earlier plan
    Credit for Bob: 100.00 from an earlier plan
    ...

Credits count in the order listed, each up to what's left of its member's and the family's
deductible, and of its member's ceiling. The rest counts toward nothing, not even a ceiling. A member's
line has the sum that was reported, and says so if less was counted:

    Credit for Ann: 700.00 from an earlier plan, of which 500.00 counts

## The library
In your own project, run `stet add DIR benefits/deductibles`, where DIR is this folder, and write
`import benefits/deductibles`. [deductibles.stet](deductibles.stet) lists its types, and
[example/demo.stet](example/demo.stet) is a whole program that uses it.

| Call | What it does |
|-|-|
| `Household.new(plan, members)` | Starts a plan year with nothing paid |
| `Household.with_credits(plan, members, credits)` | Starts one with a list of `Credit`s, or fails with a `RefusedCredit`, which has the credit's index and a `Refusal` |
| `home.post(next)` | Splits a claim and counts it, or fails with a `Refusal` and changes nothing |
| `home.preview(next)` | Gives the same answer, without counting the claim |
| `home.remaining_for(member, label)` | The most that a member can still be charged on covered claims in a network |
| `home.family_remaining(label)` | The same for the whole family, by the family's thresholds alone |
| `home.visits_left(member, label, service)` | How many more of a member's claims get a service's terms: none if there's no limit, and 0 if only another network lists it |

`Terms.services` and `Claim.service` may be left out. A `Split` has the claim's `copay`.
`home.credits` has each credit as it was `reported`, and how much of it was `counted`.

**Drop your credits when you renew a plan.** `with_credits` can't tell which plan year they're for, so
it would count last year's again.

To read a `Plan` from JSON, use `json.decode_strict`. `json.decode` skips a misspelled `ceiling`,
which leaves the network with none.

## What's proved
**The library.** For every plan, household, list of credits and sequence of claims that it's given:

- The member's and the insurer's shares add up to each claim exactly, and neither is negative.
- On a covered claim, the member pays what's left of the deductible unless their terms skip it, then
  any copay, and then their terms' percentage of the rest, up to what's left of the ceiling. A claim
  that crosses it is cut at the nearest cent.
- A covered claim gets a service's terms exactly when it names one that its network lists, and its
  member hasn't run out of visits for it there. Otherwise it gets the ordinary terms. Each covered
  claim above 0.00 for the service uses a visit, and the visits that are reported as left are exact.
- No copay, and nothing paid on a claim that skips the deductible, counts toward a deductible.
- Nobody pays more toward a deductible once their own or the family's is met.
- Each credit in the list counts once, and only for its own member and network. It counts up to what's
  left of its member's and the family's deductible, and of its member's ceiling. It adds no claim and
  uses no visit.
- A member's total is what they've paid on covered claims, plus the part of their credits that counted.
  The family's is the sum of every member's, including those who have left. The deductible paid is
  added up in the same way. A claim counts only in its own network, and only if its member was covered
  that day.
- In each network, neither a member's total nor the family's ever passes its ceiling. Someone whose
  credit didn't count in full can still pay more than the ceiling under the two plans together.
- Credits are refused exactly when one has an unknown member or network. The refusal names such a
  credit, and its reason is true.
- No two claims that are dated twelve months or more apart count toward the same threshold, since a
  plan year always ends before its first anniversary. This doesn't cover a caller's credits, which
  have no date.
- What's reported as remaining is exact to the cent. The family's amount goes by the family's
  thresholds alone, so it can be more than its members can be charged. It never goes up, and no covered
  claim is charged more toward a threshold than the family had left of it.
- A preview gives the same shares, or the same refusal, as posting the claim would, with credits too.
- A claim is refused exactly when its member or network is unknown, it names a service that no
  network lists, its date is outside the plan year, or what the member owes would take the family's
  total past the largest amount. The reason that's given is true of the claim.

**Reading the files.** These start from a file's bytes.

- The plan that's read is the one that the JSON means, and any JSON that means a valid plan is
  accepted.
- The household that's read has that plan's year and terms, the file's members, and exactly the
  file's credits and claims, in the file's order.
- A file's credits count only in the plan year that it names.
- Every member's name is compared with every other's, and the file is refused if two look alike. Which
  names count as looking alike is only tested.
- Once its JSON has been read, a household is accepted if no two names look alike, any credits are for
  the plan year, each credit and claim has a known member and network, each claim has a known service
  or none and a date in the plan year, and the credits and claims together aren't above the largest
  amount.

**The reports.** These stop at single lines and at the rows of each table.

- In `status`, a threshold is called "met" when the payments have reached it, and not before. A
  member's says "family met" when the family's has been reached and theirs hasn't. A deductible that a
  ceiling has ended first says so, and isn't called "met". Otherwise the amount shown
  is what remains.
- A family line that shows an amount left says that every member has met their own exactly when
  someone is covered on a day of the plan year, and all who are have met it. When it says so, the next
  claim in that network isn't charged any of that amount, whoever it's for.
- Otherwise, a deductible line that shows an amount left says that no member can be charged it exactly
  when someone is covered on a day of the plan year, and all who are have met their own deductible or
  their own ceiling. Then too, the next claim in that network isn't charged any deductible.
- Each member's row has their own amounts, and their visits left for each service that has `visits`.
  Every period of membership is listed, or else "never".
- A credit line has the exact sum of one member's credits in one network, as they were reported. Exactly
  when less was counted, it also says how much was. There's no line for a sum of 0.00. That `status`
  hands every credit to these sums is only tested.
- `claims` has one row for each claim, in order, with that claim's shares. The rows have the service
  and the copay exactly when some network lists a service.
- `preview` has one row for each part that isn't empty, and then the total. The percentage that it
  names is that of the claim's terms, and is the one that's charged.
- A note follows a preview's table exactly when the claim is covered, names a service and doesn't get
  its terms, and the note's reason is true. With a note, the claim is charged as if it named no service.
  A covered claim with no note is charged on the terms of any service that it names.

The library, the reading of JSON and the reports never panic, short of running out of memory. A caller
who builds an invalid value [does panic](#checked-at-run-time).

### Only tested
- Putting the lines and rows together: the headings, the columns, the top line of `status` and each
  network's first line, and that every network's section has its own lines and all the members.
- The line for each service in `status`, that services come in the plan's order, and that each count of
  visits is under its own heading.
- That each credit line is printed once, with the right name, in its place in its network's section.
- That a household file isn't refused for its JSON when that's correctly written.
- How an amount, a date or a period is written, and the words of a family line's ending.
- The command line, opening the files, printing, exit codes and the wording of errors.
- Which reason is given for a file or a claim that has several faults, or when `visits_left` fails,
  and that the first refused credit is the one that's named.
- Which plans, services and memberships count as valid, such as when a ceiling may be below its
  deductible, and that a plan year may last a full twelve months.
- What the files' fields are called, and which of them can't be left out.
- That another project can add and import the library, and panics if it builds too long a plan year.

The library is also compared with a model that charges claims a cent at a time. So is every word
that the three commands print, on generated households of three, with two networks, up to two
services, credits and small amounts.

### Checked at run time
That amounts, dates, thresholds and visits make sense, as they come in. The command refuses a file that has
a bad one. A caller of the library who builds one, such as a `Limit` whose amounts are swapped or
a `Plan` that's longer than a year, panics there. One who needs a failure reads it as JSON.
