// What `status` prints for plain claims. family_lines.tests has the endings of the family's lines.
import server/scenarios
import ./setup { Files, bill, household, member, status_command }

with scenarios

test "status shows each network's progress" {
  expected = """
    Plan year 2027-01-01 to 2027-12-31, 5 claims

    Member  Covered
    Ann     from 2024-03-01
    Bob     2024-03-01 to 2027-06-30
    Cal     from 2027-02-10

    Network in, 20% coinsurance
    Family deductible: 150.00 left (1,050.00 of 1,200.00 paid)
    Family ceiling: 1,450.00 left (2,550.00 of 4,000.00 paid)
    Member  Deductible paid    Left  Total paid  Left to ceiling
    Ann              500.00     met    2,000.00              met
    Bob              450.00   50.00      450.00         1,450.00
    Cal              100.00  150.00      100.00         1,450.00

    Network out, 40% coinsurance
    Family deductible: 1,679.50 left (320.50 of 2,000.00 paid)
    Family ceiling: none (320.50 paid)
    Member  Deductible paid      Left  Total paid  Left to ceiling
    Ann                0.00  1,000.00        0.00       no ceiling
    Bob                0.00  1,000.00        0.00       no ceiling
    Cal              320.50    679.50      320.50       no ceiling

    """

  expect Files {}.output(status_command) == expected
}

test "status shows all of a member's periods, or that they have none" {
  periods = `{"from": "2027-01-01", "through": "2027-03-31"},`
    + `{"from": "2027-06-01", "through": "2027-06-01"}, {"from": "2027-09-01"}`

  expected = """
    Plan year 2027-01-01 to 2027-12-31, 0 claims

    Member  Covered
    Ann     never
    Bob     2027-01-01 to 2027-03-31, 2027-06-01 to 2027-06-01, from 2027-09-01

    Network in
    """

  files = Files { home: household([member("Ann", ""), member("Bob", periods)]) }
  expect files.output(status_command).starts_with(expected)
}

const four_members: List<Text> = [member("A"), member("B"), member("C"), member("D")]

test "status says when the family's deductible has ended a member's" {
  claims = [bill("A", "500"), bill("B", "500"), bill("C", "500")]
  printed = Files { home: household(four_members, claims: claims) }.output(status_command)
  lines = printed.lines()
  expect lines.has("Family deductible: met (1,200.00 of 1,200.00 paid)")
  expect lines.has("B                500.00         met      500.00         1,500.00")
  expect lines.has("C                200.00  family met      260.00         1,740.00")
}

test "status says when the family's ceiling has ended the deductibles" {
  claims = [bill("A", "50000"), bill("B", "50000")]
  printed = Files { home: household(four_members, claims: claims) }.output(status_command)
  lines = printed.lines()
  expect lines.has("Family deductible: not met, but the ceiling is (1,000.00 of 1,200.00 paid)")
  expect lines.has("Family ceiling: met (4,000.00 of 4,000.00 paid)")
  expect lines.has("C                  0.00  ceiling met        0.00       family met")
}
