# Family Deductible Progress

A Stet library, with a small command, that answers "has this family met its deductible?". It folds a
household's insurance claims into personal and family deductibles and spending ceilings, splits each
claim wherever it crosses a threshold, reports what remains, and previews the next claim.

A covered claim has up to three parts. The member pays all of it until their own or the family's
deductible is met. Then they pay a percentage, until their own or the family's ceiling is met. The
insurer pays the rest. NOTES.md lists the choices that were made where the spec is silent.

## The command
`stet build` writes the program to tmp/main. It only reads its two files.

    $ tmp/main status example/plan.json example/household.json
    Plan year 2027-01-01 to 2027-12-31, 5 claims

    Member  Covered
    Ann     from 2024-03-01
    Bob     2024-03-01 to 2027-06-30
    Cal     from 2027-02-10

    Network in, 20% coinsurance
    Family deductible: 150.00 left (1,050.00 of 1,200.00 paid)
    Family ceiling: 1,450.00 left (2,550.00 of 4,000.00 paid)
    Member  Deductible paid    Left  Total paid  Left to ceiling
    Ann              500.00     met    2,000.00              met
    Bob              450.00   50.00      450.00         1,450.00
    Cal              100.00  150.00      100.00         1,450.00

    Network out, 40% coinsurance
    Family deductible: 1,679.50 left (320.50 of 2,000.00 paid)
    Family ceiling: none (320.50 paid)
    Member  Deductible paid      Left  Total paid  Left to ceiling
    Ann                0.00  1,000.00        0.00       no ceiling
    Bob                0.00  1,000.00        0.00       no ceiling
    Cal              320.50    679.50      320.50       no ceiling

"Left" is the most that someone can still be charged. So Cal has 150.00 of the deductible left and
not 400.00, because the family's will be met first.

    $ tmp/main preview example/plan.json example/household.json \
        --member Cal --date 2027-09-01 --network in --amount 9000
    Part                  Amount  Member pays  Insurer pays
    Deductible            150.00       150.00          0.00
    Shared at 20%       6,500.00     1,300.00      5,200.00
    Beyond the ceiling  2,350.00         0.00      2,350.00
    Total               9,000.00     1,450.00      7,550.00

`tmp/main claims example/plan.json example/household.json` lists how each claim was split.

It exits with 1 if a plan, a household or a claim is refused, and with 2 for a wrong command line or
a file that can't be read.

### The files
Both are JSON. Start from [example/plan.json](example/plan.json) and
[example/household.json](example/household.json).

- **A plan** has the first and last days of its year, and terms for each network label. `ceiling`
  includes the deductible, and is left out if there is none. If a plan has only a family threshold,
  give `individual` the same amount.
- **A household** has each member's periods of membership, and the claims in the order that they
  count. `from` and `through` are both covered days, and a current member has no `through`. A claim
  on any other day is uncovered: the member pays it all, and it counts toward nothing.

## The library
Import src/household.stet. [example/demo.stet](example/demo.stet) is a whole program that uses it.

| Call | What it does |
|-|-|
| `Household.new(plan, members)` | Starts a plan year with nothing paid |
| `home.post(next)` | Splits a claim and counts it, or fails with a `Refusal` and changes nothing |
| `home.preview(next)` | Gives the same answer, without counting the claim |
| `home.remaining_for(member, label)` | The most that a member can still be charged in a network |
| `home.family_remaining(label)` | The same for the whole family |

## What's proved
For every plan, household and sequence of claims that the library is given:

- The member's and the insurer's shares add up to each claim exactly, and neither is negative.
- On a covered claim, the member pays what's left of the deductible and the plan's percentage of the
  rest, up to what's left of the ceiling.
- Nobody pays more toward a deductible once their own or the family's is met.
- In each network, a member's payments on covered claims never add up to more than their ceiling,
  nor the family's to more than the family's.
- The family's counters are the sum of every covered claim's payments, so a departing member's stay
  in them. A member's counters are the sum of their own. A claim counts only in its own network, and
  only if its member was covered that day.
- What's reported as remaining for a member is exact to the cent.
- A preview gives the same shares, or the same refusal, as posting the claim would.
- A claim is refused only if its member or network is unknown, its date is outside the plan year, or
  it could take the family's total past the largest amount. The library never panics.

**Only tested:** what's reported as remaining for the whole family, which reason a refusal gives,
reading the files, and all that the command prints. The library is also compared with a model that
charges claims a cent at a time. **Checked at run time:** that amounts, dates and thresholds make
sense, as they come in.
