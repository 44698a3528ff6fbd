// What `claims` prints, and which columns it has.
import server/scenarios
import ./setup {
  Files, bill, claims_command, example_plan, household, services_home, services_plan,
}

with scenarios

test "claims lists every claim's shares" {
  expected = """
    Date        Member  Network     Amount  Deductible  Coinsurance  Uncovered   Insurer
    2027-01-15  Bob     in          450.00      450.00         0.00       0.00      0.00
    2027-03-02  Ann     in       10,000.00      500.00     1,500.00       0.00  8,000.00
    2027-04-20  Cal     out         320.50      320.50         0.00       0.00      0.00
    2027-07-08  Bob     in          200.00        0.00         0.00     200.00      0.00
    2027-08-11  Cal     in          100.00      100.00         0.00       0.00      0.00

    """

  expect Files {}.output(claims_command) == expected
}

test "claims lists each claim's service and copay" {
  expected = """
    Date        Member  Network  Service       Amount  Deductible  Copay  Coinsurance  Uncovered  Insurer
    2027-03-02  Ann     in       preventive    240.00        0.00   0.00         0.00       0.00   240.00
    2027-03-02  Ann     in       office        150.00        0.00  30.00         0.00       0.00   120.00
    2027-03-02  Ann     in       office          0.00        0.00   0.00         0.00       0.00     0.00
    2027-03-02  Ann     out      office        150.00      150.00   0.00         0.00       0.00     0.00
    2027-03-02  Ann     in       office        150.00        0.00  30.00         0.00       0.00   120.00
    2027-03-02  Ann     in       office        150.00      150.00   0.00         0.00       0.00     0.00
    2027-07-08  Bob     in       office        150.00        0.00   0.00         0.00     150.00     0.00
    2027-03-02  Cal     in       office        150.00        0.00  30.00         0.00       0.00   120.00
    2027-03-02  Ann     in       -           1,000.00      350.00   0.00       130.00       0.00   520.00

    """

  expect Files { plan: services_plan, home: services_home }.output(claims_command) == expected
}

test "claims has the service and the copay if any network lists a service, even with no claims" {
  expected = """
    Date        Member  Network  Service    Amount  Deductible  Copay  Coinsurance  Uncovered  Insurer
    2027-03-02  Ann     out      lab      1,215.00    1,000.00  15.00       100.00       0.00   100.00
    2027-03-02  Bob     in       lab        600.00      500.00   0.00        20.00       0.00    80.00

    """

  lab = `"lab": {"skips_deductible": false, "copay": 15, "coinsurance_percent": 50}`
  plan = example_plan.replace(`_percent": 40`, `_percent": 40, "services": {` + lab + "}")
  claims = [bill("Ann", "1215.00", "lab", "out"), bill("Bob", "600.00", "lab")]
  expect Files { plan, home: household(claims: claims) }.output(claims_command) == expected
  expect Files { plan, home: household() }.output(claims_command)
    == "Date  Member  Network  Service  Amount  Deductible  Copay  Coinsurance  Uncovered  Insurer\n"
}
