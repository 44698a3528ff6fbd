// These tests run the real main on a simulated machine.
import server/scenarios { CommandResult, run_command, write_file }
import ../cent_model { Bill, Draw }
import ../command_model { Case, preview_options, single_spaced }

const plan_json: [u8] = embed "../../example/plan.json"
const household_json: [u8] = embed "../../example/household.json"

// The machine starts with the example, in the files "plan" and "home".
fn with_tool(scene: fn()) {
  scenarios.run(main, autostart: false, () => {
    write_file("plan", plan_json)
    write_file("home", household_json)
    scene()
  })
}

// Replaces "home" with a household of four, who have made these claims in the network "in".
fn write_claims(claims: [(Str, Int)]) {
  members = ["A", "B", "C", "D"].map(name => `"` + name + `": [{"from": "2027-01-01"}]`)
  listed = claims.map(((member, amount)) => {
    "\{\"member\": \"{member}\", \"date\": \"2027-05-01\", \"network\": \"in\", \"amount\": {amount}}"
  })

  write_file(
    "home",
    `{"members": {` + members.join(",") + `}, "claims": [` + listed.join(",") + "]}",
  )
}

test "status shows each network's progress" with scenarios {
  expected = """
    Plan year 2027-01-01 to 2027-12-31, 5 claims

    Member  Covered
    Ann     from 2024-03-01
    Bob     2024-03-01 to 2027-06-30
    Cal     from 2027-02-10

    Network in, 20% coinsurance
    Family deductible: 150.00 left (1,050.00 of 1,200.00 paid)
    Family ceiling: 1,450.00 left (2,550.00 of 4,000.00 paid)
    Member  Deductible paid    Left  Total paid  Left to ceiling
    Ann              500.00     met    2,000.00              met
    Bob              450.00   50.00      450.00         1,450.00
    Cal              100.00  150.00      100.00         1,450.00

    Network out, 40% coinsurance
    Family deductible: 1,679.50 left (320.50 of 2,000.00 paid)
    Family ceiling: none (320.50 paid)
    Member  Deductible paid      Left  Total paid  Left to ceiling
    Ann                0.00  1,000.00        0.00       no ceiling
    Bob                0.00  1,000.00        0.00       no ceiling
    Cal              320.50    679.50      320.50       no ceiling

    """

  with_tool(() => {
    expect run_command("status plan home") == CommandResult { stdout: expected }
  })
}

test "status says when the family's deductible has ended a member's" with scenarios {
  with_tool(() => {
    write_claims([("A", 500), ("B", 500), ("C", 500)])
    lines = run_command("status plan home").stdout.lines().map(line => Text(line))
    expect lines.has("Family deductible: met (1,200.00 of 1,200.00 paid)")
    expect lines.has("B                500.00         met      500.00         1,500.00")
    expect lines.has("C                200.00  family met      260.00         1,740.00")
  })
}

test "status says when the family's ceiling has ended the deductibles" with scenarios {
  with_tool(() => {
    write_claims([("A", 50_000), ("B", 50_000)])
    lines = run_command("status plan home").stdout.lines().map(line => Text(line))
    expect lines.has("Family deductible: not met, but the ceiling is (1,000.00 of 1,200.00 paid)")
    expect lines.has("Family ceiling: met (4,000.00 of 4,000.00 paid)")
    expect lines.has("C                  0.00  ceiling met        0.00       family met")
  })
}

const since_2024 = `{"from": "2024-03-01"}`
const left_last_year = `{"from": "2024-03-01", "through": "2026-12-31"}`
const joins_next_year = `{"from": "2028-01-01"}`

// Returns the family lines of "in" and then of "out", for members with these periods and claims.
fn family_lines(members: [(Str, Str)], claims: [(Str, Str)], network: Str = "in") -> List<Text> {
  periods = members.map(((member, spans)) => "\"{member}\": [{spans}]")
  listed = claims.map(((member, amount)) => {
    "\{\"member\": \"{member}\", \"date\": \"2027-03-02\", "
      + "\"network\": \"{network}\", \"amount\": {amount}}"
  })

  write_file(
    "home",
    `{"members": {` + periods.join(",") + `}, "claims": [` + listed.join(",") + "]}",
  )

  printed_by("status plan home").filter(line => line.starts_with("Family "))
}

test "status says when someone who's covered alone has met their own" with scenarios {
  with_tool(() => {
    expect family_lines([("Ann", since_2024)], [("Ann", "10000")]) == [
      "Family deductible: 700.00 left (500.00 of 1,200.00 paid), but every member has met their own",
      "Family ceiling: 2,000.00 left (2,000.00 of 4,000.00 paid), but every member has met their own",
      "Family deductible: 2,000.00 left (0.00 of 2,000.00 paid)",
      "Family ceiling: none (0.00 paid)",
    ]
  })
}

test "the ending is decided for each threshold, to the cent" with scenarios {
  with_tool(() => {
    members = [("Ann", since_2024), ("Bob", since_2024)]
    expect family_lines(members, [("Ann", "500"), ("Bob", "500")])[..2] == [
      "Family deductible: 200.00 left (1,000.00 of 1,200.00 paid), but every member has met their own",
      "Family ceiling: 3,000.00 left (1,000.00 of 4,000.00 paid)",
    ]

    expect family_lines(members, [("Ann", "500"), ("Bob", "499.99")])[0]
      == "Family deductible: 200.01 left (999.99 of 1,200.00 paid)"
  })
}

test "the ending is decided for each network, and a missing ceiling has none" with scenarios {
  with_tool(() => {
    expect family_lines([("Ann", since_2024)], [("Ann", "1000")], "out") == [
      "Family deductible: 1,200.00 left (0.00 of 1,200.00 paid)",
      "Family ceiling: 4,000.00 left (0.00 of 4,000.00 paid)",
      "Family deductible: 1,000.00 left (1,000.00 of 2,000.00 paid), but every member has met their own",
      "Family ceiling: none (1,000.00 paid)",
    ]
  })
}

// The deductible's line once Ann and Bob have met their own, and Cal has paid nothing.
fn line_with_cal(periods: Str) -> Text {
  members = [("Ann", since_2024), ("Bob", since_2024), ("Cal", periods)]
  family_lines(members, [("Ann", "500"), ("Bob", "500")])[0]
}

test "a member who's never covered in the plan year doesn't count" with scenarios {
  periods = each(left_last_year, joins_next_year, "{left_last_year}, {joins_next_year}", "")
  with_tool(() => {
    expect line_with_cal(periods)
      == "Family deductible: 200.00 left (1,000.00 of 1,200.00 paid), but every member has met their own"
  })
}

test "a member who's covered on any day of the plan year counts" with scenarios {
  periods = each(
    `{"from": "2024-03-01", "through": "2027-01-01"}`,
    `{"from": "2027-12-31"}`,
    `{"from": "2024-03-01", "through": "2027-06-30"}`,
    `{"from": "2024-03-01", "through": "2030-01-01"}`,
    joins_next_year + `, {"from": "2027-05-05", "through": "2027-05-05"}, ` + left_last_year,
  )

  with_tool(() => {
    expect line_with_cal(periods) == "Family deductible: 200.00 left (1,000.00 of 1,200.00 paid)"
  })
}

test "a family line with no amount left has no ending" with scenarios {
  with_tool(() => {
    members = [("Ann", since_2024), ("Bob", since_2024)]
    expect family_lines(members, [("Ann", "10000"), ("Bob", "10000")])[..2] == [
      "Family deductible: not met, but the ceiling is (1,000.00 of 1,200.00 paid)",
      "Family ceiling: met (4,000.00 of 4,000.00 paid)",
    ]

    expect family_lines(members, [("Ann", "1000"), ("Bob", "1000")], "out")[2]
      == "Family deductible: met (2,000.00 of 2,000.00 paid)"
  })
}

test "there's no ending if nobody counts" with scenarios {
  with_tool(() => {
    members: List<(Str, Str)> = if each(true, false) { [("Cal", left_last_year)] } else { [] }
    expect family_lines(members, [])[..2] == [
      "Family deductible: 1,200.00 left (0.00 of 1,200.00 paid)",
      "Family ceiling: 4,000.00 left (0.00 of 4,000.00 paid)",
    ]
  })
}

test "status shows all of a member's periods, or that they have none" with scenarios {
  members = [
    `"Ann": []`,
    `"Bob": [{"from": "2027-01-01", "through": "2027-03-31"},`
      + `{"from": "2027-06-01", "through": "2027-06-01"}, {"from": "2027-09-01"}]`,
  ]

  expected = """
    Plan year 2027-01-01 to 2027-12-31, 0 claims

    Member  Covered
    Ann     never
    Bob     2027-01-01 to 2027-03-31, 2027-06-01 to 2027-06-01, from 2027-09-01

    Network in
    """

  with_tool(() => {
    write_file("home", `{"members": {` + members.join(",") + "}}")
    expect run_command("status plan home").stdout.starts_with(expected)
  })
}

test "claims lists every claim's shares" with scenarios {
  expected = """
    Date        Member  Network     Amount  Deductible  Coinsurance  Uncovered   Insurer
    2027-01-15  Bob     in          450.00      450.00         0.00       0.00      0.00
    2027-03-02  Ann     in       10,000.00      500.00     1,500.00       0.00  8,000.00
    2027-04-20  Cal     out         320.50      320.50         0.00       0.00      0.00
    2027-07-08  Bob     in          200.00        0.00         0.00     200.00      0.00
    2027-08-11  Cal     in          100.00      100.00         0.00       0.00      0.00

    """

  with_tool(() => {
    expect run_command("claims plan home") == CommandResult { stdout: expected }
  })
}

const preview = "preview plan home --member Cal --date 2027-09-01 --network in --amount 9000"

test "a preview is split at the family's deductible and the family's ceiling" with scenarios {
  expected = """
    Part                  Amount  Member pays  Insurer pays
    Deductible            150.00       150.00          0.00
    Shared at 20%       6,500.00     1,300.00      5,200.00
    Beyond the ceiling  2,350.00         0.00      2,350.00
    Total               9,000.00     1,450.00      7,550.00

    """

  with_tool(() => {
    expect run_command(preview) == CommandResult { stdout: expected }
  })
}

test "a preview names the percentage of the claim's own network" with scenarios {
  expected = """
    Part             Amount  Member pays  Insurer pays
    Deductible       679.50       679.50          0.00
    Shared at 40%  8,320.50     3,328.20      4,992.30
    Total          9,000.00     4,007.70      4,992.30

    """

  with_tool(() => {
    expect run_command(preview.replace("--network in", "--network out"))
      == CommandResult { stdout: expected }
  })
}

test "a preview for someone who has left says so" with scenarios {
  expected = """
    Part                          Amount  Member pays  Insurer pays
    Not a member on 2027-09-01  9,000.00     9,000.00          0.00
    Total                       9,000.00     9,000.00          0.00

    """

  with_tool(() => {
    expect run_command(preview.replace("Cal", "Bob")) == CommandResult { stdout: expected }
  })
}

test "a preview of a bad claim is refused" with scenarios {
  with_tool(() => {
    expect run_command(preview.replace("2027", "2028")) == CommandResult {
      exit_code: 1,
      stderr: "deductibles: can't preview that claim: its date is outside the plan year\n",
    }

    expect run_command(preview.replace("9000", each("-1", "0.001", "1e30", "ten"))).exit_code == 2
  })
}

test "a preview that gives an option twice is refused" with scenarios {
  (name, value) =
    each(("member", "Ann"), ("date", "2027-01-01"), ("network", "out"), ("amount", "1"))

  with_tool(() => {
    expect run_command("{preview} --{name} {value}") == CommandResult {
      exit_code: 2,
      stderr: "deductibles: --{name} was given twice (see --help)\n",
    }
  })
}

test "a name can't send control characters to the terminal" with scenarios {
  with_tool(() => {
    write_file("plan", plan_json.replace(`"out"`, `"o\u001b[2J"`))
    write_file("home", household_json.replace(`"out"`, `"o\u001b[2J"`).replace("Cal", `C\u001b[2J`))
    result = run_command("{each("status", "claims")} plan home")
    expect result.exit_code == 0 and not result.stdout.bytes.has(0x1b)
  })
}

test "a refused file exits with 1, and a missing one with 2" with scenarios {
  with_tool(() => {
    write_claims([("A", 1), ("Z", 1)])
    expect run_command("status plan home") == CommandResult {
      exit_code: 1,
      stderr: "deductibles: home: claims[1]: the household has no such member\n",
    }

    expect run_command("status plan x")
      == CommandResult { exit_code: 2, stderr: "deductibles: x: no such file or folder\n" }
    expect run_command("status plan").exit_code == 2
  })
}

test "every command refuses a plan that was renewed without moving its start" with scenarios {
  with_tool(() => {
    write_file("plan", plan_json.replace("2027-01-01", "2026-01-01"))
    expect run_command(each("status plan home", "claims plan home", preview)) == CommandResult {
      exit_code: 1,
      stderr: "deductibles: plan: the plan year is longer than a year\n",
    }
  })
}

fn printed_by(command: Str) -> List<Text> {
  result = run_command(command)
  expect result.exit_code == 0 and result.stderr == ""
  single_spaced(result.stdout)
}

fn check_commands(case: Case, next: Bill) {
  write_file("plan", case.plan_json())
  write_file("home", case.household_json())
  expect printed_by("preview plan home {preview_options(next)}") == case.preview(next)
  expect printed_by("status plan home") == case.status()
  expect printed_by("claims plan home") == case.claims()
}

test "each command prints what the model does" (case: Case, next: Bill) with scenarios {
  with_tool(() => check_commands(case, next))
}

// Drawn cases can miss a threshold that's met to the cent. Here a member's deductible is 3 cents
// and their ceiling is 5, and the family's are 7 and 9.
test "each command prints what the model does, on both sides of every threshold" with scenarios {
  inside = Draw { base: 3, family_step: 4, ceiling_steps: (2, 2), percent: 50 }
  outside = Draw { base: 1, family_step: 0, ceiling_steps: none, percent: 30 }
  with_tool(() => {
    for ann in [0, 2, 3, 4, 7] {
      for bob in [0, 2, 3, 4, 7] {
        for cal in [0, 1, 2, 7] {
          bills: List<Bill> = [
            Bill { person: :ann, month: 3, label: :inside, cents: ann },
            Bill { person: :bob, month: 2, label: :inside, cents: bob },
            Bill { person: :cal, month: 1, label: :inside, cents: cal },
          ]

          next = Bill { person: :cal, month: 4, label: :inside, cents: 10 }
          check_commands(Case { inside, outside, bills }, next)
        }
      }
    }
  })
}
