// How credits count, their lines in `status`, and when they're refused.
import server/scenarios
import ./setup {
  Files, bill, claims_command, credit, credits_home, every_command, example_home, example_members,
  example_plan, household, left_last_year, member, preview_of, services_plan, status_command,
}

with scenarios

// Counting.

test "a preview carries on from the credits in its network" {
  expected = """
    Part                   Amount  Member pays  Insurer pays
    Deductible             200.00       200.00          0.00
    Shared at 20%        7,500.00     1,500.00      6,000.00
    Beyond the ceiling   2,300.00         0.00      2,300.00
    Total               10,000.00     1,700.00      8,300.00

    """

  files = Files { home: household(credits: [credit("Bob", "100.00"), credit("Ann", "300.00")]) }
  expect files.output(preview_of("Ann", "10000")) == expected
  expect files.rows(preview_of("Ann", "1000")).last() == "Total 1,000.00 360.00 640.00"
  expect files.rows(preview_of("Ann", "1000", network: "out")).last()
    == "Total 1,000.00 1,000.00 0.00"
}

test "credits count toward the family's deductible, and aren't listed as claims" {
  credits = [credit("Ann", "450"), credit("Bob", "450")]
  files = Files { home: household(credits: credits, claims: [bill("Cal", "1000")]) }
  expect files.rows(claims_command) == ["2027-03-02 Cal in 1,000.00 300.00 140.00 0.00 560.00"]
  expect files.output(status_command).starts_with("Plan year 2027-01-01 to 2027-12-31, 1 claim\n")

  section = files.section()
  expect section.family_lines() == [
    "Family deductible: met (1,200.00 of 1,200.00 paid)",
    "Family ceiling: 2,660.00 left (1,340.00 of 4,000.00 paid)",
  ]

  expect section.headings == "Member Deductible paid Left Total paid Left to ceiling"
  expect section.rows == [
    "Ann 450.00 family met 450.00 1,550.00",
    "Bob 450.00 family met 450.00 1,550.00",
    "Cal 300.00 family met 440.00 1,560.00",
  ]
}

test "a credit counts for someone who left last year, and doesn't cover them" {
  members = example_members + [member("Dee", left_last_year)]
  files = Files {
    home: household(members, credits: [credit("Dee", "200")], claims: [bill("Dee", "100")]),
  }

  expect files.section().family_deductible
    == "Family deductible: 1,000.00 left (200.00 of 1,200.00 paid)"
  expect files.rows(claims_command) == ["2027-03-02 Dee in 100.00 0.00 0.00 100.00 0.00"]
}

test "a credit uses no visit, and its line comes before the services" {
  files = Files { plan: services_plan, home: household(credits: [credit("Ann", "300")]) }
  section = files.section()
  expect section.rows == [
    "Ann 300.00 200.00 300.00 1,700.00 2",
    "Bob 0.00 500.00 0.00 2,000.00 2",
    "Cal 0.00 500.00 0.00 2,000.00 2",
  ]

  expect section.credits == ["Credit for Ann: 300.00 from an earlier plan"]
  expect section.services.first()
    == "Service preventive: skips the deductible, 0.00 copay, 0% coinsurance"

  expect files.rows(preview_of("Ann", "1000", "emergency")) == [
    "Deductible 200.00 200.00 0.00",
    "Copay 250.00 250.00 0.00",
    "Shared at 20% 550.00 110.00 440.00",
    "Total 1,000.00 560.00 440.00",
  ]
}

test "an empty list of credits changes no report" {
  files = Files { home: example_home.replace(`"claims"`, `"credits": [], "claims"`) }
  for command in every_command { expect files.output(command) == Files {}.output(command) }
}

// A credit's line.

test "status counts credits, and lists them below their network's table" {
  expected = """
    Network in, 20% coinsurance
    Family deductible: 800.00 left (400.00 of 1,200.00 paid)
    Family ceiling: 3,600.00 left (400.00 of 4,000.00 paid)
    Member  Deductible paid    Left  Total paid  Left to ceiling
    Ann              300.00  200.00      300.00         1,700.00
    Bob              100.00  400.00      100.00         1,900.00
    Cal                0.00  500.00        0.00         2,000.00
    Credit for Ann: 300.00 from an earlier plan
    Credit for Bob: 100.00 from an earlier plan
    """

  without = Files { home: household(credits: []) }.output(status_command)
  [top, members, _, out] = without.split_text("\n\n").list() else panic("it has four sections")
  expect top.ends_with(", 0 claims")

  files = Files { home: household(credits: [credit("Bob", "100.00"), credit("Ann", "300.00")]) }
  expect files.output(status_command) == "{top}\n\n{members}\n\n{expected}\n\n{out}"
}

test "a member's credits have one line, or none if they come to nothing" {
  credits = [credit("Ann", "120.25"), credit("Ann", "200.00"), credit("Cal", "0.00")]
  section = Files { home: household(credits: credits) }.section()
  expect section.rows == [
    "Ann 320.25 179.75 320.25 1,679.75",
    "Bob 0.00 500.00 0.00 2,000.00",
    "Cal 0.00 500.00 0.00 2,000.00",
  ]

  expect section.credits == ["Credit for Ann: 320.25 from an earlier plan"]
  expect section.services.is_empty()
}

test "a credit's line has what was reported, and its row what was counted" {
  largest = credit("Bob", "92233720368547758.07")
  credits = [credit("Cal", "2500"), largest, largest, credit("Ann", "450")]
  section = Files { home: household(credits: credits) }.section()
  expect section.rows == [
    "Ann 200.00 family met 200.00 1,800.00",
    "Bob 500.00 met 500.00 1,500.00",
    "Cal 500.00 met 500.00 1,500.00",
  ]

  expect section.credits == [
    "Credit for Ann: 450.00 from an earlier plan, of which 200.00 counts",
    "Credit for Bob: 184,467,440,737,095,516.14 from an earlier plan, of which 500.00 counts",
    "Credit for Cal: 2,500.00 from an earlier plan, of which 500.00 counts",
  ]
}

test "a credit's line says when the family's deductible has cut it" {
  credits = [credit("Ann", "500"), credit("Bob", "500"), credit("Cal", "500")]
  files = Files { home: household(credits: credits) }
  section = files.section()
  expect section.rows.last() == "Cal 200.00 family met 200.00 1,800.00"
  expect section.credits == [
    "Credit for Ann: 500.00 from an earlier plan",
    "Credit for Bob: 500.00 from an earlier plan",
    "Credit for Cal: 500.00 from an earlier plan, of which 200.00 counts",
  ]

  expect files.rows(preview_of("Cal", "10000")).last() == "Total 10,000.00 1,800.00 8,200.00"
}

test "a credit's line says how much of a member's credits in its network counted" {
  credits = [
    credit("Ann", "300"),
    credit("Ann", "400"),
    credit("Bob", "500"),
    credit("Cal", "200"),
    credit("Dee", "50"),
    credit("Ann", "700", "out"),
  ]

  files = Files { home: household(example_members + [member("Dee")], credits: credits) }
  expect files.section("in").credits == [
    "Credit for Ann: 700.00 from an earlier plan, of which 500.00 counts",
    "Credit for Bob: 500.00 from an earlier plan",
    "Credit for Cal: 200.00 from an earlier plan",
    "Credit for Dee: 50.00 from an earlier plan, of which 0.00 counts",
  ]

  expect files.section("out").credits == ["Credit for Ann: 700.00 from an earlier plan"]
}

test "a credit's line has its cents" {
  files = Files {
    home: household(credits: [credit("Ann", "0.05"), credit("Bob", "1000.05", "out")]),
  }

  expect files.section("in").credits == ["Credit for Ann: 0.05 from an earlier plan"]
  expect files.section("out").credits
    == ["Credit for Bob: 1,000.05 from an earlier plan, of which 1,000.00 counts"]
}

// Refusals.

test "every command refuses a file with a bad credit" {
  (second, problem) = each(
    (`{"member": "Anne", "network": "in", "amount": 1}`, ": the household has no such member\n"),
    (`{"member": "Ann", "network": "inn", "amount": 1}`, ": the plan has no such network\n"),
    (`{"network": "in", "amount": 1}`, ".member: "),
    (`{"member": "Ann", "amount": 1}`, ".network: "),
    (`{"member": "Ann", "network": "in"}`, ".amount: "),
    (`{"member": "Ann", "network": "in", "amount": -1}`, ".amount: "),
    (`{"member": "Ann", "network": "in", "amount": 0.001}`, ".amount: "),
    (`{"member": "Ann", "network": "in", "amount": 1, "date": "2027-03-02"}`, ".date: "),
  )

  files = Files { home: household(credits: [credit("Bob", "100"), second]) }
  for command in every_command {
    result = files.run(command)
    expect result.exit_code == 1 and result.stdout == ""
    expect result.stderr.starts_with("deductibles: home: credits[1]{problem}")
  }
}

test "last year's credits are refused once the plan is renewed" {
  plan = example_plan.replace("2027", "2028")
  stale = "home: credits_for: the credits are for another plan year"
  Files { plan, home: credits_home }.expect_refused(stale)

  // That comes before last year's claims, and before a credit's own fault.
  home = household(credits: [credit("Anne", "300")], claims: [bill("Ann", "100")])
  Files { plan, home }.expect_refused(stale)

  dropped = Files { plan, home: household(credits: []) }
  expect dropped.rows(preview_of("Ann", "1000", date: "2028-03-02")).last()
    == "Total 1,000.00 600.00 400.00"
}

test "credits count only if the file names the plan year's first day" {
  expect Files { home: credits_home }.rows(preview_of("Ann", "1000")).last()
    == "Total 1,000.00 360.00 640.00"

  unnamed = Files { home: credits_home.replace(`"credits_for": "2027-01-01",`, "") }
  unnamed.expect_refused("home: credits_for: is needed when credits are listed")

  a_day_late = Files { home: credits_home.replace("2027-01-01", "2027-01-02") }
  a_day_late.expect_refused("home: credits_for: the credits are for another plan year")
}

test "the credits of a plan year that starts in July are for its first day" {
  plan = example_plan.replace("2027-01-01", "2027-07-01").replace("2027-12-31", "2028-06-30")
  credits = [credit("Ann", "300.00")]
  july = Files { plan, home: household(credits: credits, credits_for: "2027-07-01") }
  expect july.rows(preview_of("Ann", "1000.00", date: "2028-02-29")).last()
    == "Total 1,000.00 360.00 640.00"

  january = Files { plan, home: household(credits: credits, credits_for: "2027-01-01") }
  january.expect_refused("home: credits_for: the credits are for another plan year")
}
