// Which plans the command accepts, and how one with only a family deductible is charged.
import server/scenarios
import ./setup { Files, bill, credit, example_plan, household, member, preview_of, status_command }

with scenarios

test "every command refuses a plan that was renewed without moving its start" {
  files = Files { plan: example_plan.replace("2027-01-01", "2026-01-01") }
  files.expect_refused("plan: the plan year is longer than a year")
}

// The example, with only a family deductible in the network "in".
fn family_only_plan(own_deductible: Str = "12000", family_ceiling: Str = "16000") -> Text {
  deductible = "\"individual\": {own_deductible}, \"family\": 12000"
  ceiling = "\"individual\": 9200, \"family\": {family_ceiling}"
  example_plan
    .replace(`"individual": 500, "family": 1200`, deductible)
    .replace(`"individual": 2000, "family": 4000`, ceiling)
}

test "with only a family deductible, a member stops paying at their ceiling" {
  expected = """
    Network in, 20% coinsurance
    Family deductible: met (12,000.00 of 12,000.00 paid)
    Family ceiling: 3,560.00 left (12,440.00 of 16,000.00 paid)
    Member  Deductible paid        Left  Total paid  Left to ceiling
    Ann            9,200.00  family met    9,200.00              met
    Bob            2,800.00  family met    3,240.00         3,560.00
    Cal                0.00  family met        0.00         3,560.00
    """

  plan = family_only_plan()
  section = Files { plan, home: household(claims: [bill("Ann", "10000")]) }.section()
  expect section.family_deductible
    == "Family deductible: 2,800.00 left (9,200.00 of 12,000.00 paid)"
  expect section.rows.has("Ann 9,200.00 ceiling met 9,200.00 met")

  both = Files { plan, home: household(claims: [bill("Ann", "10000"), bill("Bob", "5000")]) }
  expect both.output(status_command).contains("\n\n{expected}\n\n")
}

test "with only a family deductible, a credit stops counting at its member's ceiling" {
  files = Files { plan: family_only_plan(), home: household(credits: [credit("Ann", "10000")]) }
  expect files.section().credits
    == ["Credit for Ann: 10,000.00 from an earlier plan, of which 9,200.00 counts"]
  expect files.rows(preview_of("Ann", "1000")).last() == "Total 1,000.00 0.00 1,000.00"
  expect files.rows(preview_of("Bob", "5000")).last() == "Total 5,000.00 3,240.00 1,760.00"
}

test "with only a family deductible, a credit and a claim together stop at the ceiling" {
  expected = """
    Family deductible: 2,800.00 left (9,200.00 of 12,000.00 paid), but no member can be charged it
    Family ceiling: 6,800.00 left (9,200.00 of 16,000.00 paid), but every member has met their own
    Member  Deductible paid         Left  Total paid  Left to ceiling
    Ann            9,200.00  ceiling met    9,200.00              met
    Credit for Ann: 9,000.00 from an earlier plan
    """

  plan = family_only_plan()
  members = [member("Ann")]
  credits = [credit("Ann", "9000.00")]
  before = Files { plan, home: household(members, credits: credits) }
  expect before.rows(preview_of("Ann", "1000.00")) == [
    "Deductible 200.00 200.00 0.00",
    "Beyond the ceiling 800.00 0.00 800.00",
    "Total 1,000.00 200.00 800.00",
  ]

  after = Files {
    plan,
    home: household(members, credits: credits, claims: [bill("Ann", "1000.00")]),
  }

  expect after.output(status_command).contains("\n{expected}\n\n")
}

test "any other ceiling that's below its deductible is refused" {
  (own_deductible, family_ceiling) = each(("12000", "11999.99"), ("11999.99", "16000"))
  files = Files { plan: family_only_plan(own_deductible, family_ceiling) }
  files.expect_refused("plan: networks.in: the ceiling is below the deductible, which it includes")
}
