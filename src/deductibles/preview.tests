// What `preview` prints for a claim that names no service. services.tests has those that do.
import server/scenarios
import ./setup { Files, error, preview_of }

with scenarios

test "a preview is split at the family's deductible and the family's ceiling" {
  expected = """
    Part                  Amount  Member pays  Insurer pays
    Deductible            150.00       150.00          0.00
    Shared at 20%       6,500.00     1,300.00      5,200.00
    Beyond the ceiling  2,350.00         0.00      2,350.00
    Total               9,000.00     1,450.00      7,550.00

    """

  expect Files {}.output(preview_of("Cal", "9000", date: "2027-09-01")) == expected
}

test "a preview names the percentage of the claim's own network" {
  expected = """
    Part             Amount  Member pays  Insurer pays
    Deductible       679.50       679.50          0.00
    Shared at 40%  8,320.50     3,328.20      4,992.30
    Total          9,000.00     4,007.70      4,992.30

    """

  expect Files {}.output(preview_of("Cal", "9000", network: "out", date: "2027-09-01")) == expected
}

test "a preview for someone who has left says so" {
  expected = """
    Part                          Amount  Member pays  Insurer pays
    Not a member on 2027-09-01  9,000.00     9,000.00          0.00
    Total                       9,000.00     9,000.00          0.00

    """

  expect Files {}.output(preview_of("Bob", "9000", date: "2027-09-01")) == expected
}

test "a preview of a bad claim is refused" {
  expect Files {}.run(preview_of("Cal", "9000", date: "2028-09-01"))
    == error(1, "can't preview that claim: its date is outside the plan year")

  amount = each("-1", "0.001", "1e30", "ten")
  expect Files {}.run(preview_of("Cal", amount, date: "2027-09-01")).exit_code == 2
}

test "a preview that gives an option twice is refused" {
  (name, value) =
    each(("member", "Ann"), ("date", "2027-01-01"), ("network", "out"), ("amount", "1"))

  expect Files {}.run("{preview_of("Cal", "9000")} --{name} {value}")
    == error(2, "--{name} was given twice (see --help)")
}
