# Family Deductible Progress

This program helps a benefits help desk answer the question "has this family met its deductible?".
A deductible is the amount that a member pays before insurance starts to share their costs, and a
ceiling is the most that they pay in a year. You give it a plan's thresholds and a household's claims.
It counts each claim toward the member's and the family's thresholds, reports what remains, and
previews what the next claim would cost. It's a Stet library, with a small command that drives it.

A covered claim has up to three parts. The member pays all of it until their own or the family's
deductible is met. Then they pay a percentage, until their own or the family's ceiling is met. The
insurer pays the rest. A [service](#services) can add a copay, or skip the deductible, and a
[credit](#credits) honors deductible that was paid under an earlier plan. [NOTES.md](NOTES.md) has the
rules that must always hold, and the finer ones that this page leaves out.

## The command
From this folder, build the command:

    stet build src/deductibles/main.stet

That writes it to tmp/deductibles. It reads a plan and a household from two files, and changes
neither. Its main job is `status`, which shows what has been paid and what's left:

    $ tmp/deductibles status example/plan.json example/household.json
    Plan year 2027-01-01 to 2027-12-31, 5 claims

    Member  Covered
    Ann     from 2024-03-01
    Bob     2024-03-01 to 2027-06-30
    Cal     from 2027-02-10

    Network in, 20% coinsurance
    Family deductible: 150.00 left (1,050.00 of 1,200.00 paid)
    Family ceiling: 1,450.00 left (2,550.00 of 4,000.00 paid)
    Member  Deductible paid    Left  Total paid  Left to ceiling
    Ann              500.00     met    2,000.00              met
    Bob              450.00   50.00      450.00         1,450.00
    Cal              100.00  150.00      100.00         1,450.00

    Network out, 40% coinsurance
    Family deductible: 1,679.50 left (320.50 of 2,000.00 paid)
    Family ceiling: none (320.50 paid)
    Member  Deductible paid      Left  Total paid  Left to ceiling
    Ann                0.00  1,000.00        0.00       no ceiling
    Bob                0.00  1,000.00        0.00       no ceiling
    Cal              320.50    679.50      320.50       no ceiling

"Left" is the most that someone can still be charged on covered claims. So Cal has 150.00 of the
deductible left and not 400.00, because the family's will be met first. Bob's amounts apply only to
claims that are dated while he was a member.

The family's lines go by the family's thresholds, so one can show an amount that only someone who
joins would owe. It then says so:

    Family deductible: 200.00 left (1,000.00 of 1,200.00 paid), but every member has met their own

"Every member" means those who are covered on at least one day of the plan year. If there are none,
nothing is added. This is decided separately for the deductible and the ceiling, in each network.

`preview` shows how one more claim would be split, without counting it:

    $ tmp/deductibles preview example/plan.json example/household.json \
        --member Cal --date 2027-09-01 --network in --amount 9000
    Part                  Amount  Member pays  Insurer pays
    Deductible            150.00       150.00          0.00
    Shared at 20%       6,500.00     1,300.00      5,200.00
    Beyond the ceiling  2,350.00         0.00      2,350.00
    Total               9,000.00     1,450.00      7,550.00

`tmp/deductibles claims example/plan.json example/household.json` lists how each claim was split.

The command exits with 1 if a plan, a household or a claim is refused, with 2 for a wrong command
line or a file that can't be read, and with 101 if its output can't be written.

### The files
Both are JSON. Start from [example/plan.json](example/plan.json) and
[example/household.json](example/household.json).

- **A plan** has the first and last days of its year, and terms for each network label. Each network
  has its own thresholds, counters, services and visits. `ceiling` is the most that members pay on
  covered claims, the deductible included, and is left out if there is none.
- **A threshold's** `individual` amount can't be above the family's. If a plan has only a family
  threshold, give both the same amount. A ceiling can't be below its deductible, except that the
  individual one may be when the two deductible amounts are equal. A member then stops paying at that
  ceiling.
- **A plan year** lasts from one day to twelve months, even a first one. `through` has to come before
  the first anniversary of `from`, and the anniversary of 29 February is 1 March. So to renew a plan,
  change both dates, and drop the household's claims and [credits](#credits).
- **A household** has each member's periods of membership, and the claims, which count in the order
  listed and not by date. `from` and `through` are both covered days, and a current member has no
  `through`. A claim that's dated on a covered day is covered, even if it arrives after its member has
  left. One on any other day of the plan year is uncovered: the member pays it all, and it counts
  toward nothing. One that's dated outside the plan year is refused.
- **Members' names** can't look alike. A file is refused if two are the same once invisible characters
  (Unicode's default ignorable ones) are dropped, whitespace at either end is trimmed, and accented
  letters are encoded alike. Case and accents still tell names apart. Claims, credits and previews
  have to match a name exactly.

### Services
A network may give some kinds of care terms of their own, as
[example/services_plan.json](example/services_plan.json) does:

    "in": {
      "deductible": {"individual": 500, "family": 1200},
      "coinsurance_percent": 20,
      "ceiling": {"individual": 2000, "family": 4000},
      "services": {
        "preventive": {"skips_deductible": true, "copay": 0, "coinsurance_percent": 0},
        "office": {"skips_deductible": true, "copay": 30, "coinsurance_percent": 0, "visits": 2},
        "emergency": {"skips_deductible": false, "copay": 250, "coinsurance_percent": 20},
        "drug": {"skips_deductible": true, "copay": 10, "coinsurance_percent": 25}
      }
    }

A claim names one with `"service": "office"`, and a preview with `--service office`. The member pays
what's left of the deductible unless the service skips it, then the copay, and then the service's
percentage of the rest. All three count toward the ceilings and stop at them. Only the first counts
toward the deductibles.

Only `visits` may be left out. With it, each member gets the service's terms on that many covered
claims above 0.00. Later ones have the network's ordinary terms, and so does a claim for a service
that only another network lists. A name that no network lists is refused.

When a covered claim names a service and doesn't get its terms, even for 0.00, one of these lines
follows the preview's total:

    Ordinary terms: network out doesn't list emergency
    Ordinary terms: Ann has no office visits left

`preview` shows a copay in a row of its own, `claims` gains the columns `Service` and `Copay`, and
`status` lists the services and the visits left:

    $ tmp/deductibles status example/services_plan.json example/services_household.json
    ...
    Network in, 20% coinsurance
    Family deductible: 700.00 left (500.00 of 1,200.00 paid)
    Family ceiling: 3,280.00 left (720.00 of 4,000.00 paid)
    Member  Deductible paid    Left  Total paid  Left to ceiling  office visits left
    Ann              500.00     met      690.00         1,310.00                   0
    Bob                0.00  500.00        0.00         2,000.00                   2
    Cal                0.00  500.00       30.00         1,970.00                   1
    Service preventive: skips the deductible, 0.00 copay, 0% coinsurance
    Service office: skips the deductible, 30.00 copay, 0% coinsurance, 2 visits each
    Service emergency: after the deductible, 250.00 copay, 20% coinsurance
    Service drug: skips the deductible, 10.00 copay, 25% coinsurance
    ...

Care that skips the deductible can take someone to their ceiling without meeting their deductible.
Their row then says "ceiling met". Once every member has met one or the other, and not all have met
their deductible, a family line that still shows an amount left says:

    Family deductible: 1,200.00 left (0.00 of 1,200.00 paid), but no member can be charged it

### Credits
When an employer changes insurer in mid-year, a household may list the deductible that its members
have already paid, as [example/credits_household.json](example/credits_household.json) does:

    "credits_for": "2027-01-01",
    "credits": [
      {"member": "Bob", "network": "in", "amount": 100},
      {"member": "Ann", "network": "in", "amount": 300}
    ]

`credits_for` is the first day of the plan year that the credits are for. A file that lists any credit,
even one for 0.00, is refused unless that's the plan's `from`, so last year's can't count again. With no
credits it may be left out, and any date there has no effect.

A credit needs all three fields. It counts as deductible that the member paid in that network
before the first claim, so it counts toward their own and the family's deductible and ceiling. It has
no date, and counts whatever their periods of membership are. It isn't a claim, and uses no visit.

    $ tmp/deductibles status example/plan.json example/credits_household.json
    ...
    Network in, 20% coinsurance
    Family deductible: 800.00 left (400.00 of 1,200.00 paid)
    Family ceiling: 3,600.00 left (400.00 of 4,000.00 paid)
    Member  Deductible paid    Left  Total paid  Left to ceiling
    Ann              300.00  200.00      300.00         1,700.00
    Bob              100.00  400.00      100.00         1,900.00
    Cal                0.00  500.00        0.00         2,000.00
    Credit for Ann: 300.00 from an earlier plan
    Credit for Bob: 100.00 from an earlier plan
    ...

Credits count in the order listed, each up to what's left of its member's and the family's
deductible, and of its member's ceiling. The rest counts toward nothing, not even a ceiling. A member's
line has the sum that was reported, and says so if less was counted:

    Credit for Ann: 700.00 from an earlier plan, of which 500.00 counts

## The library
In your own project, run `stet add DIR benefits/deductibles`, where DIR is this folder, and write
`import benefits/deductibles`. [deductibles.stet](deductibles.stet) lists its types, and
[example/demo.stet](example/demo.stet) is a whole program that uses it.

| Call | What it does |
|-|-|
| `Household.new(plan, members)` | Starts a plan year with nothing paid |
| `Household.with_credits(plan, members, credits)` | Starts one with a list of `Credit`s, or fails with a `RefusedCredit`, which has the credit's index and a `Refusal` |
| `home.post(next)` | Splits a claim and counts it, or fails with a `Refusal` and changes nothing |
| `home.preview(next)` | Gives the same answer, without counting the claim |
| `home.remaining_for(member, label)` | The most that a member can still be charged on covered claims in a network |
| `home.family_remaining(label)` | The same for the whole family, by the family's thresholds alone |
| `home.visits_left(member, label, service)` | How many more of a member's claims get a service's terms: none if there's no limit, and 0 if only another network lists it |

`Terms.services` and `Claim.service` may be left out. A `Split` has the claim's `copay`.
`home.credits` has each credit as it was `reported`, and how much of it was `counted`.

**Use `Household`'s calls, which check members and services.** `home.networks` holds a `Counters` for
each network, and that checks neither. If the household has an Ann but no Anne,
`home.remaining_for("Anne", "in")` fails with `unknown_member`, while
`home.networks["in"].remaining_for("Anne")` answers as if she were a member who had paid nothing.

**Drop your credits when you renew a plan.** `with_credits` can't tell which plan year they're for, so
it would count last year's again.

### Invalid values
Amounts, dates, thresholds and visits are checked at run time, as they come in. The command refuses a
file that has a bad one. A caller who builds one, such as a `Limit` whose amounts are swapped or a
`Plan` that's longer than a year, panics there. To get a failure instead, read the value from JSON.

Of the input types, only `Plan` can be read by itself, as in `json.decode_strict<Plan>(source)`,
which reads its terms too. To read a `Claim`, a `Credit` or a `Membership`, put it in a record of your
own, as [example/read_claims.stet](example/read_claims.stet) does:

    import benefits/deductibles { Claim }
    import json { Json }

    data ClaimsFile { claims: List<Claim> }

    ClaimsFile is Json

If the first claim's amount is -1, `json.decode_strict<ClaimsFile>(source)` then fails with the path
"claims[0].amount" and the reason "can't be negative". Don't use `json.decode`, which skips a
misspelled field. A misspelled `ceiling` would leave its network with none.

## Limits
- Network labels and service names aren't checked for looking alike. A plan may have both "in" and
  "in ", and each then has its own deductible.
- Members' names are checked only in a household file, and not when a library caller gives them. Some
  look-alikes aren't caught there either, such as a Cyrillic letter for a Latin one.
- Someone whose credit didn't count in full can pay more than the ceiling under the two plans together.

## What's proved
These four promises are proved for every plan, household, list of credits and sequence of claims:

1. The member's and the insurer's shares add up to each claim exactly, and neither is negative.
2. Nobody pays more toward a deductible once either their own or the family's is met.
3. Covered spending never passes its ceiling. That holds in each network, for each member and for the
   family, and includes the credits that counted.
4. What a member has paid stays in the family's total after they leave.

These are proved of the library too:

- A covered claim is charged as this page describes. It gets its service's terms exactly when its
  network lists them and its member has a visit left. No copay, and nothing paid on a claim that skips
  the deductible, counts toward a deductible.
- Each claim and credit counts once, and only for its own member and network. A claim counts only if
  its member was covered that day, and a credit only up to what's left of the deductibles and its
  member's ceiling. No two claims that are dated twelve months or more apart count toward the same
  threshold.
- The amounts and visits that are reported as left are exact, and the family's amounts never go up.
- A preview gives the same shares, or the same refusal, as posting the claim would.
- A claim is refused exactly when its member, network or service is unknown, its date is outside the
  plan year, or the family's total would be too large to count. A credit is refused exactly when its
  member or network is unknown. The reason that's given is true.

These are proved of reading the files:

- The plan and the household are the ones that their JSON means, with exactly the file's credits and
  claims, in order. A file's credits count only in the plan year that it names, and no two of its
  members' names look alike.
- A valid plan is accepted. So is a household whose JSON has been read, if it has none of the faults
  above and its credits and claims together aren't above the largest amount.

The proofs of the reports stop at single lines and rows:

- In `status`, a member's row and a family line have the right amounts, and say "met" only once the
  payments have reached a threshold. A family line has an ending exactly when this page says so, and
  the next claim is then charged none of that line's amount.
- A credit's line has the exact sum that was reported, and how much counted if that's less.
- The rows of `claims` and of a preview have each claim's real shares. A preview's note is there
  exactly when a covered claim doesn't get its service's terms, and its reason is true.

The library, the reading of JSON and the reports never panic, short of running out of memory. A caller
who builds an [invalid value](#invalid-values) does.

## What's only tested
- The tests check how lines and rows are put together into a report. That covers the headings and the
  columns, the lines that name the plan year, a network or a service, that every member and credit line
  is shown once in the right place, and that `status` hands every credit to those lines' sums.
- They check how amounts, dates and periods are written, and the words of the endings and the errors.
- They check which plans, services and memberships count as valid, and which names look alike.
- They check what the files' fields are called, which of them may be left out, and that correctly
  written JSON is read as a household.
- They check which fault is reported when there are several, and why `visits_left` fails.
- They check the command line, opening the files, printing and exit codes, and that another project can
  use the library.

The library is also compared with a model that charges claims a cent at a time. So is every word that
the three commands print, on small generated households.

`stet prove` checks the proofs, and `stet test --scripts` runs the tests.
