// A service's terms, its visits, and the note that says why a preview doesn't get them.
import server/scenarios
import ./setup {
  Files, bill, claims_command, error, example_plan, household, member, preview_of, services_home,
  services_plan, status_command,
}

with scenarios

// Ann has met her deductible and used both her office visits, and Cal has used one.
const example = Files { plan: services_plan, home: services_home }

// Ann is the only member, and has paid nothing.
const unused = Files { plan: services_plan, home: household([member("Ann")], claims: []) }

// Charging a service.

test "a preview has the copay after the deductible" {
  expected = """
    Part                   Amount  Member pays  Insurer pays
    Deductible             500.00       500.00          0.00
    Copay                  250.00       250.00          0.00
    Shared at 20%        6,250.00     1,250.00      5,000.00
    Beyond the ceiling   3,000.00         0.00      3,000.00
    Total               10,000.00     2,000.00      8,000.00

    """

  expect unused.output(preview_of("Ann", "10000", "emergency")) == expected
  expect unused.rows(preview_of("Ann", "3000", "emergency")).last()
    == "Total 3,000.00 1,200.00 1,800.00"
  expect unused.rows(preview_of("Ann", "600", "emergency"))
    == ["Deductible 500.00 500.00 0.00", "Copay 100.00 100.00 0.00", "Total 600.00 600.00 0.00"]
  expect unused.rows(preview_of("Ann", "400", "emergency"))
    == ["Deductible 400.00 400.00 0.00", "Total 400.00 400.00 0.00"]
}

test "a preview of a service that skips the deductible names its percentage" {
  expect unused.rows(preview_of("Ann", "150", "office"))
    == ["Copay 30.00 30.00 0.00", "Shared at 0% 120.00 0.00 120.00", "Total 150.00 30.00 120.00"]
  expect unused.rows(preview_of("Ann", "18", "office"))
    == ["Copay 18.00 18.00 0.00", "Total 18.00 18.00 0.00"]
  expect unused.rows(preview_of("Ann", "240", "preventive"))
    == ["Shared at 0% 240.00 0.00 240.00", "Total 240.00 0.00 240.00"]
  expect unused.rows(preview_of("Ann", "110.02", "drug"))
    == ["Copay 10.00 10.00 0.00", "Shared at 25% 100.02 25.01 75.01", "Total 110.02 35.01 75.01"]
}

test "a copay may be above the ceiling, which stops it" {
  files = Files { ..unused, plan: services_plan.replace(`"copay": 30`, `"copay": 5000`) }
  expect files.rows(preview_of("Ann", "9000", "office")) == [
    "Copay 2,000.00 2,000.00 0.00",
    "Beyond the ceiling 7,000.00 0.00 7,000.00",
    "Total 9,000.00 2,000.00 7,000.00",
  ]
}

test "the family's ceiling stops a copay partway, and visits are still used" {
  members = [member("Ann"), member("Bob"), member("Cal")]
  large: List<Text> = [bill("Ann", "10000"), bill("Bob", "7950")]
  before = Files { plan: services_plan, home: household(members, claims: large) }
  expect before.rows(preview_of("Cal", "150", "office")) == [
    "Copay 10.00 10.00 0.00",
    "Beyond the ceiling 140.00 0.00 140.00",
    "Total 150.00 10.00 140.00",
  ]

  visit = bill("Cal", "150", "office")
  after = Files { plan: services_plan, home: household(members, claims: large + [visit, visit]) }
  expect after.rows(claims_command)
    == before.rows(claims_command) + [
      "2027-03-02 Cal in office 150.00 0.00 10.00 0.00 0.00 140.00",
      "2027-03-02 Cal in office 150.00 0.00 0.00 0.00 0.00 150.00",
    ]

  expect after.section().rows.has("Cal 0.00 ceiling met 10.00 family met 0")
}

fn after_drug(amount: Str) -> Files {
  Files {
    plan: services_plan,
    home: household([member("Ann")], claims: [bill("Ann", amount, "drug")]),
  }
}

test "a member can meet their ceiling without their deductible being called met" {
  headings = "Member Deductible paid Left Total paid Left to ceiling office visits left"
  files = after_drug("9000")
  expect files.rows(claims_command)
    == ["2027-03-02 Ann in drug 9,000.00 0.00 10.00 1,990.00 0.00 7,000.00"]
  expect files.rows(preview_of("Ann", "1000")).last() == "Total 1,000.00 0.00 1,000.00"

  met = files.section()
  expect met.family_lines() == [
    "Family deductible: 1,200.00 left (0.00 of 1,200.00 paid), but no member can be charged it",
    "Family ceiling: 2,000.00 left (2,000.00 of 4,000.00 paid), but every member has met their own",
  ]

  expect met.headings == headings and met.rows == ["Ann 0.00 ceiling met 2,000.00 met 2"]

  short = after_drug("7570").section()
  expect short.family_lines() == [
    "Family deductible: 1,200.00 left (0.00 of 1,200.00 paid)",
    "Family ceiling: 2,100.00 left (1,900.00 of 4,000.00 paid)",
  ]

  expect short.headings == headings and short.rows == ["Ann 0.00 100.00 1,900.00 100.00 2"]
}

// Services in `status`.

test "status shows each member's visits left, and each service's terms" {
  expected = """

    Network in, 20% coinsurance
    Family deductible: 700.00 left (500.00 of 1,200.00 paid)
    Family ceiling: 3,280.00 left (720.00 of 4,000.00 paid)
    Member  Deductible paid    Left  Total paid  Left to ceiling  office visits left
    Ann              500.00     met      690.00         1,310.00                   0
    Bob                0.00  500.00        0.00         2,000.00                   2
    Cal                0.00  500.00       30.00         1,970.00                   1
    Service preventive: skips the deductible, 0.00 copay, 0% coinsurance
    Service office: skips the deductible, 30.00 copay, 0% coinsurance, 2 visits each
    Service emergency: after the deductible, 250.00 copay, 20% coinsurance
    Service drug: skips the deductible, 10.00 copay, 25% coinsurance

    Network out, 40% coinsurance
    Family deductible: 1,850.00 left (150.00 of 2,000.00 paid)
    Family ceiling: none (150.00 paid)
    Member  Deductible paid      Left  Total paid  Left to ceiling
    Ann              150.00    850.00      150.00       no ceiling
    Bob                0.00  1,000.00        0.00       no ceiling
    Cal                0.00  1,000.00        0.00       no ceiling

    """

  expect example.output(status_command).ends_with(expected)

  one = Files { ..example, plan: services_plan.replace(`"visits": 2`, `"visits": 1`) }.section()
  expect one.services.has(
    "Service office: skips the deductible, 30.00 copay, 0% coinsurance, 1 visit each"
  )

  many = Files { ..example, plan: services_plan.replace(`"visits": 2`, `"visits": 1200`) }.section()
  expect many.rows.has("Cal 0.00 500.00 30.00 1,970.00 1,199")
  expect many.services.any(line => line.ends_with("0% coinsurance, 1,200 visits each"))
}

test "each service that has visits has a column of its own, in the plan's order" {
  expected = """
    Member  Deductible paid    Left  Total paid  Left to ceiling  office visits left  drug visits left
    Ann                0.00  500.00       35.00         1,965.00                   2                11
    Bob                0.00  500.00        0.00         2,000.00                   2                12
    Cal                0.00  500.00       30.00         1,970.00                   1                12
    """

  files = Files {
    plan: services_plan.replace(`_percent": 25`, `_percent": 25, "visits": 12`),
    home: household(claims: [bill("Ann", "110.00", "drug"), bill("Cal", "150.00", "office")]),
  }

  expect files.output(status_command).contains("\n{expected}\n")
}

// A preview's note.

test "a preview names the ordinary percentage once the visits are used up, and says why" {
  note = "Ordinary terms: Ann has no office visits left"
  expect example.rows(preview_of("Ann", "150", "office"))
    == ["Shared at 20% 150.00 30.00 120.00", "Total 150.00 30.00 120.00", note]
  expect example.rows(preview_of("Ann", "0", "office")) == ["Total 0.00 0.00 0.00", note]
  expect example.rows(preview_of("Cal", "150", "office"))
    == ["Copay 30.00 30.00 0.00", "Shared at 0% 120.00 0.00 120.00", "Total 150.00 30.00 120.00"]
}

test "a preview says when its network doesn't list the service" {
  parts = """
    Part              Amount  Member pays  Insurer pays
    Deductible      1,000.00     1,000.00          0.00
    Shared at 40%   9,000.00     3,600.00      5,400.00
    Total          10,000.00     4,600.00      5,400.00

    """

  expect unused.output(preview_of("Ann", "10000", "emergency", network: "out"))
    == "{parts}Ordinary terms: network out doesn't list emergency\n"
  expect unused.output(preview_of("Ann", "10000", network: "out")) == parts
}

test "a preview that isn't covered says nothing of its service's terms" {
  (amount, total) = each(("10000", "Total 10,000.00 10,000.00 0.00"), ("0", "Total 0.00 0.00 0.00"))
  command = preview_of("Bob", amount, "emergency", network: "out", date: "2027-07-08")
  expect example.rows(command).last() == total
}

test "a service whose terms equal the ordinary ones has no note" {
  files = Files { ..example, plan: services_plan.replace(`"copay": 250`, `"copay": 0`) }
  expect files.rows(preview_of("Ann", "150", "emergency")).last() == "Total 150.00 30.00 120.00"
}

// Refusals.

test "a service that no network lists is refused, in the file or previewed" {
  (plan, name, date, service) = each(
    (services_plan, "Ann", "2027-03-02", "ofice"),
    (services_plan, "Bob", "2027-07-08", "ofice"),
    (services_plan, "Ann", "2028-01-01", "ofice"),
    (example_plan, "Ann", "2027-03-02", "office"),
  )

  expect Files { plan }.run(preview_of(name, "150", service, date: date))
    == error(1, "can't preview that claim: the plan has no such service")

  files = Files { plan, home: household(claims: [bill(name, "450", service, date: date)]) }
  files.expect_refused("home: claims[0]: the plan has no such service")
}

test "every command refuses a plan with a bad service" {
  files = Files { ..example, plan: services_plan.replace(`"visits": 2`, `"visits": 0`) }
  files.expect_refused("plan: networks.in.services.office.visits: must be at least 1")
}

test "a preview that names two services is refused" {
  expect example.run("{preview_of("Cal", "9000", "office")} --service drug")
    == error(2, "--service was given twice (see --help)")
}
