// The two lines in `status` that give the family's progress, and when each has an ending.
import server/scenarios
import ./setup { Files, bill, household, joins_next_year, left_last_year, member, services_plan }

with scenarios

const only_ann: List<Text> = [member("Ann")]
const ann_and_bob: List<Text> = [member("Ann"), member("Bob")]

test "status says when someone who's covered alone has met their own" {
  files = Files { home: household(only_ann, claims: [bill("Ann", "10000")]) }
  expect files.section("in").family_lines() == [
    "Family deductible: 700.00 left (500.00 of 1,200.00 paid), but every member has met their own",
    "Family ceiling: 2,000.00 left (2,000.00 of 4,000.00 paid), but every member has met their own",
  ]

  expect files.section("out").family_lines() == [
    "Family deductible: 2,000.00 left (0.00 of 2,000.00 paid)",
    "Family ceiling: none (0.00 paid)",
  ]
}

test "the ending is decided for each threshold, to the cent" {
  met = Files { home: household(ann_and_bob, claims: [bill("Ann", "500"), bill("Bob", "500")]) }
  expect met.section().family_lines() == [
    "Family deductible: 200.00 left (1,000.00 of 1,200.00 paid), but every member has met their own",
    "Family ceiling: 3,000.00 left (1,000.00 of 4,000.00 paid)",
  ]

  short = Files {
    home: household(ann_and_bob, claims: [bill("Ann", "500"), bill("Bob", "499.99")]),
  }

  expect short.section().family_deductible
    == "Family deductible: 200.01 left (999.99 of 1,200.00 paid)"
}

test "the ending is decided for each network, and a missing ceiling has none" {
  files = Files { home: household(only_ann, claims: [bill("Ann", "1000", network: "out")]) }
  expect files.section("in").family_lines() == [
    "Family deductible: 1,200.00 left (0.00 of 1,200.00 paid)",
    "Family ceiling: 4,000.00 left (0.00 of 4,000.00 paid)",
  ]

  expect files.section("out").family_lines() == [
    "Family deductible: 1,000.00 left (1,000.00 of 2,000.00 paid), but every member has met their own",
    "Family ceiling: none (1,000.00 paid)",
  ]
}

// The deductible's line once Ann and Bob have met their own, and Cal has paid nothing.
fn line_with_cal(periods: Str) -> Text {
  members = ann_and_bob + [member("Cal", periods)]
  files = Files { home: household(members, claims: [bill("Ann", "500"), bill("Bob", "500")]) }
  files.section().family_deductible
}

test "a member who's never covered in the plan year doesn't count" {
  periods = each(left_last_year, joins_next_year, "{left_last_year}, {joins_next_year}", "")
  expect line_with_cal(periods)
    == "Family deductible: 200.00 left (1,000.00 of 1,200.00 paid), but every member has met their own"
}

test "a member who's covered on any day of the plan year counts" {
  periods = each(
    `{"from": "2024-03-01", "through": "2027-01-01"}`,
    `{"from": "2027-12-31"}`,
    `{"from": "2024-03-01", "through": "2027-06-30"}`,
    `{"from": "2024-03-01", "through": "2030-01-01"}`,
    joins_next_year + `, {"from": "2027-05-05", "through": "2027-05-05"}, ` + left_last_year,
  )

  expect line_with_cal(periods) == "Family deductible: 200.00 left (1,000.00 of 1,200.00 paid)"
}

test "a family line with no amount left has no ending" {
  large = [bill("Ann", "10000"), bill("Bob", "10000")]
  expect Files { home: household(ann_and_bob, claims: large) }.section().family_lines() == [
    "Family deductible: not met, but the ceiling is (1,000.00 of 1,200.00 paid)",
    "Family ceiling: met (4,000.00 of 4,000.00 paid)",
  ]

  outside = [bill("Ann", "1000", network: "out"), bill("Bob", "1000", network: "out")]
  expect Files { home: household(ann_and_bob, claims: outside) }.section("out").family_deductible
    == "Family deductible: met (2,000.00 of 2,000.00 paid)"
}

test "there's no ending if nobody counts" {
  members: List<Text> = if each(true, false) { [member("Cal", left_last_year)] } else { [] }
  expect Files { home: household(members, claims: []) }.section().family_lines() == [
    "Family deductible: 1,200.00 left (0.00 of 1,200.00 paid)",
    "Family ceiling: 4,000.00 left (0.00 of 4,000.00 paid)",
  ]
}

// The deductible's line once Ann has met just her ceiling, and Bob has made this claim.
fn line_with_bob(amount: Str, service: Str? = none) -> Text {
  claims = [bill("Ann", "9000", "drug"), bill("Bob", amount, service)]
  files = Files { plan: services_plan, home: household(ann_and_bob, claims: claims) }
  files.section().family_deductible
}

test "no member can be charged the deductible once each has met it or their ceiling" {
  expect line_with_bob("500")
    == "Family deductible: 700.00 left (500.00 of 1,200.00 paid), but no member can be charged it"
  expect line_with_bob("499") == "Family deductible: 701.00 left (499.00 of 1,200.00 paid)"
  expect line_with_bob("9000", "drug")
    == "Family deductible: not met, but the ceiling is (0.00 of 1,200.00 paid)"
}
