// These tests run the real main on a simulated machine.
import server/scenarios { CommandResult, run_command, write_file }
import ../cent_model { Bill, Care, Carried, Draw, Offer }
import ../command_model { Case, Tenure, single_spaced }

const plan_json: [u8] = embed "../../example/plan.json"
const household_json: [u8] = embed "../../example/household.json"
const credits_household_json: [u8] = embed "../../example/credits_household.json"
const services_plan_json: [u8] = embed "../../example/services_plan.json"
const services_household_json: [u8] = embed "../../example/services_household.json"

// Runs a command on a new simulated machine, which has the files "plan" and "home".
pub fn run_on_files(plan: Str, home: Str, command: Str) -> CommandResult {
  var result = CommandResult {}
  scenarios.run(main, autostart: false, () => {
    write_file("plan", plan)
    write_file("home", home)
    result = run_command(command)
  })

  result
}

// The machine starts with the example, in the files "plan" and "home".
fn with_tool(scene: fn()) {
  scenarios.run(main, autostart: false, () => {
    write_file("plan", plan_json)
    write_file("home", household_json)
    scene()
  })
}

// Replaces "home" with a household of four, who have made these claims in the network "in".
fn write_claims(claims: [(Str, Int)]) {
  members = ["A", "B", "C", "D"].map(name => `"` + name + `": [{"from": "2027-01-01"}]`)
  listed = claims.map(((member, amount)) => {
    "\{\"member\": \"{member}\", \"date\": \"2027-05-01\", \"network\": \"in\", \"amount\": {amount}}"
  })

  write_file(
    "home",
    `{"members": {` + members.join(",") + `}, "claims": [` + listed.join(",") + "]}",
  )
}

const since_2024 = `{"from": "2024-03-01"}`
const left_last_year = `{"from": "2024-03-01", "through": "2026-12-31"}`

const preview = "preview plan home --member Cal --date 2027-09-01 --network in --amount 9000"

test "a name can't send control characters to the terminal" with scenarios {
  with_tool(() => {
    write_file("plan", plan_json.replace(`"out"`, `"o\u001b[2J"`))
    write_file("home", household_json.replace(`"out"`, `"o\u001b[2J"`).replace("Cal", `C\u001b[2J`))
    result = run_command("{each("status", "claims")} plan home")
    expect result.exit_code == 0 and not result.stdout.bytes.has(0x1b)
  })
}

test "a refused file exits with 1, and a missing one with 2" with scenarios {
  with_tool(() => {
    write_claims([("A", 1), ("Z", 1)])
    expect run_command("status plan home") == CommandResult {
      exit_code: 1,
      stderr: "deductibles: home: claims[1]: the household has no such member\n",
    }

    expect run_command("status plan x")
      == CommandResult { exit_code: 2, stderr: "deductibles: x: no such file or folder\n" }
    expect run_command("status plan").exit_code == 2
  })
}

test "every command refuses a plan that was renewed without moving its start" with scenarios {
  with_tool(() => {
    write_file("plan", plan_json.replace("2027-01-01", "2026-01-01"))
    expect run_command(each("status plan home", "claims plan home", preview)) == CommandResult {
      exit_code: 1,
      stderr: "deductibles: plan: the plan year is longer than a year\n",
    }
  })
}

// The machine starts with the example that has services.
fn with_services(scene: fn()) {
  with_tool(() => {
    write_file("plan", services_plan_json)
    write_file("home", services_household_json)
    scene()
  })
}

// Replaces "home" with these members, and their claims in the network "in". "-" is no service.
fn write_visits(members: [Str], claims: [(Str, Str, Int)]) {
  periods = members.map(member => "\"{member}\": [{since_2024}]")
  listed = claims.map(((member, service, amount)) => {
    named: Text = if service == "-" { "" } else { ", \"service\": \"{service}\"" }
    "\{\"member\": \"{member}\", \"date\": \"2027-03-02\", "
      + "\"network\": \"in\", \"amount\": {amount}{named}}"
  })

  write_file(
    "home",
    `{"members": {` + periods.join(",") + `}, "claims": [` + listed.join(",") + "]}",
  )
}

const ann_previews = "preview plan home --member Ann --date 2027-03-02 --network in"

// The rows below the headings.
fn parts_of(service: Str, amount: Str, member: Str = "Ann") -> List<Text> {
  command = "{ann_previews.replace("Ann", member)} --service {service} --amount {amount}"
  copy printed_by(command)[1..]
}

test "a service's name can't send control characters to the terminal" with scenarios {
  with_tool(() => {
    write_file("plan", services_plan_json.replace("office", `o\u001b[2J`))
    write_file("home", services_household_json.replace("office", `o\u001b[2J`))
    result = run_command("{each("status", "claims")} plan home")
    expect result.exit_code == 0 and not result.stdout.bytes.has(0x1b)
  })
}

test "a name in a preview's note can't send control characters to the terminal" with scenarios {
  (label, reason) = each(
    ("in", "A\u{fffd} has no o\u{fffd} visits left"),
    ("'u\u{1b}'", "network u\u{fffd} doesn't list o\u{fffd}"),
  )

  with_tool(() => {
    for (file, source) in [("plan", services_plan_json), ("home", services_household_json)] {
      renamed = source.replace("office", `o\u001b`).replace("Ann", `A\u001b`)
      write_file(file, renamed.replace(`"out"`, `"u\u001b"`))
    }

    options = "--member 'A\u{1b}' --date 2027-03-02 --network {label} --service 'o\u{1b}'"
    expect printed_by("preview plan home {options} --amount 1").last() == "Ordinary terms: {reason}"
  })
}

const example_members = `"Ann": [{"from": "2024-03-01"}], `
  + `"Bob": [{"from": "2024-03-01", "through": "2027-06-30"}], "Cal": [{"from": "2027-02-10"}]`

fn credit(member: Str, amount: Str) -> Text {
  "\{\"member\": \"{member}\", \"network\": \"in\", \"amount\": {amount}}"
}

// Replaces "home" with a household that has these credits, and these claims in the network "in".
fn write_credits(credits: [Text], claims: [(Str, Int)] = [], members: Str = example_members) {
  listed = claims.map(((member, amount)) => {
    "\{\"member\": \"{member}\", \"date\": \"2027-03-02\", \"network\": \"in\", \"amount\": {amount}}"
  })

  write_file(
    "home",
    "\{\"members\": \{{members}}, \"credits_for\": \"2027-01-01\", "
      + "\"credits\": [{credits.join(",")}], \"claims\": [{listed.join(",")}]}",
  )
}

// The members' rows in the network "in", and the lines that follow them.
fn rows_after(credits: [Text]) -> List<Text> {
  write_credits(credits)
  lines = printed_by("status plan home")[11..]
  copy lines[..lines.find("") else lines.size]
}

test "a name in a credit's line can't send control characters to the terminal" with scenarios {
  name = `C\u001b[2J`
  with_tool(() => {
    write_credits([credit(name, "1")], members: example_members.replace("Cal", name))
    printed = run_command("status plan home").stdout
    expect printed.contains("Credit for C") and not printed.bytes.has(0x1b)
  })
}

fn expect_refused(problem: Str) {
  for command in ["status plan home", "claims plan home", preview] {
    expect run_command(command)
      == CommandResult { exit_code: 1, stderr: "deductibles: {problem}\n" }
  }
}

// The example, with only a family deductible in the network "in".
fn write_family_only_plan(own_deductible: Str = "12000", family_ceiling: Str = "16000") {
  deductible = "\"individual\": {own_deductible}, \"family\": 12000"
  ceiling = "\"individual\": 9200, \"family\": {family_ceiling}"
  plan = plan_json.replace(`"individual": 500, "family": 1200`, deductible)
  write_file("plan", plan.replace(`"individual": 2000, "family": 4000`, ceiling))
}

test "with only a family deductible, a member stops paying at their ceiling" with scenarios {
  expected = """
    Network in, 20% coinsurance
    Family deductible: met (12,000.00 of 12,000.00 paid)
    Family ceiling: 3,560.00 left (12,440.00 of 16,000.00 paid)
    Member  Deductible paid        Left  Total paid  Left to ceiling
    Ann            9,200.00  family met    9,200.00              met
    Bob            2,800.00  family met    3,240.00         3,560.00
    Cal                0.00  family met        0.00         3,560.00
    """

  with_tool(() => {
    write_family_only_plan()
    write_credits([], [("Ann", 10_000)])
    lines = printed_by("status plan home")
    expect lines.has("Family deductible: 2,800.00 left (9,200.00 of 12,000.00 paid)")
    expect lines.has("Ann 9,200.00 ceiling met 9,200.00 met")

    write_credits([], [("Ann", 10_000), ("Bob", 5000)])
    expect run_command("status plan home").stdout.contains("\n\n{expected}\n\n")
  })
}

test "with only a family deductible, a credit stops counting at its member's ceiling"
    with scenarios {
  with_tool(() => {
    write_family_only_plan()
    expect rows_after([credit("Ann", "10000")]).last()
      == "Credit for Ann: 10,000.00 from an earlier plan, of which 9,200.00 counts"
    expect printed_by("{ann_previews} --amount 1000").last() == "Total 1,000.00 0.00 1,000.00"
    expect printed_by("{ann_previews.replace("Ann", "Bob")} --amount 5000").last()
      == "Total 5,000.00 3,240.00 1,760.00"
  })
}

test "any other ceiling that's below its deductible is refused" with scenarios {
  (own_deductible, family_ceiling) = each(("12000", "11999.99"), ("11999.99", "16000"))
  with_tool(() => {
    write_family_only_plan(own_deductible, family_ceiling)
    expect_refused("plan: networks.in: the ceiling is below the deductible, which it includes")
  })
}

test "every command refuses two members whose names look alike" with scenarios {
  with_tool(() => {
    write_visits(["Ann", "Ann "], [("Ann", "-", 500), ("Ann ", "-", 500)])
    expect_refused(`home: members: two names look alike: "Ann "`)

    // The name can't send control characters to the terminal.
    write_visits([`A\u001b`, `A\u001b `], [])
    expect_refused(`home: members: two names look alike: "A\x1b "`)
  })
}

test "a name that's accepted still has to be matched exactly" with scenarios {
  with_tool(() => {
    write_visits(["Ann "], [("Ann ", "-", 500)])
    expect printed_by("status plan home").has("Ann 500.00 met 500.00 1,500.00")
    expect run_command("{ann_previews} --amount 100") == CommandResult {
      exit_code: 1,
      stderr: "deductibles: can't preview that claim: the household has no such member\n",
    }

    write_visits(["Ann "], [("Ann", "-", 500)])
    expect_refused("home: claims[0]: the household has no such member")
    write_credits([credit("Ann ", "100")])
    expect_refused("home: credits[0]: the household has no such member")
  })
}

fn printed_by(command: Str) -> List<Text> {
  result = run_command(command)
  expect result.exit_code == 0 and result.stderr == ""
  single_spaced(result.stdout)
}

fn check_commands(case: Case, next: Bill) {
  write_file("plan", case.plan_json())
  write_file("home", case.household_json())
  expect printed_by("preview plan home {case.preview_options(next)}") == case.preview(next)
  expect printed_by("status plan home") == case.status()
  expect printed_by("claims plan home") == case.claims()
}

test "each command prints what the model does" (case: Case, next: Bill) with scenarios {
  uncredited = Case { ..case, credits: [] }
  with_tool(() => {
    check_commands(uncredited, next)
    check_commands(uncredited.without_services(), next)
  })
}

test "each command prints what the model does, with credits" (case: Case, next: Bill)
    with scenarios {
  with_tool(() => check_commands(case, next))
}

// Drawn cases can miss a threshold that's met to the cent. Here a member's deductible is 3 cents
// and their ceiling is 5, and the family's are 7 and 9.
test "each command prints what the model does, on both sides of every threshold" with scenarios {
  inside = Draw { base: 3, family_step: 4, ceiling_steps: (2, 2), percent: 50 }
  outside = Draw { base: 1, family_step: 0, ceiling_steps: none, percent: 30 }
  with_tool(() => {
    for ann in [0, 2, 3, 4, 7] {
      for bob in [0, 2, 3, 4, 7] {
        for cal in [0, 1, 2, 7] {
          bills: List<Bill> = [
            Bill { person: :ann, month: 3, label: :inside, cents: ann },
            Bill { person: :bob, month: 2, label: :inside, cents: bob },
            Bill { person: :cal, month: 1, label: :inside, cents: cal },
          ]

          next = Bill { person: :cal, month: 4, label: :inside, cents: 10 }
          check_commands(Case { inside, outside, bills }, next)
        }
      }
    }
  })
}

// The same thresholds. Ann can meet her ceiling with none of her deductible, and Bob's second visit
// has the ordinary terms.
test "each command prints what the model does, on both sides of every threshold, with services"
    with scenarios {
  office = Offer { skips: each(true, false), copay: 2, percent: 0, visits: 1 }
  drug = Offer { skips: true, copay: 1, percent: 50 }
  inside = Draw {
    base: 3,
    family_step: 4,
    ceiling_steps: (2, 2),
    percent: 50,
    offers: [office, drug],
  }

  outside = Draw { base: 1, family_step: 0, ceiling_steps: none, percent: 30 }
  with_tool(() => {
    for ann in [0, 1, 7, 8, 12] {
      for first in [0, 1, 4] {
        for second in [0, 2, 3, 7] {
          bills: List<Bill> = [
            Bill { person: :ann, month: 3, label: :inside, cents: ann, care: Care.drug },
            Bill { person: :bob, month: 2, label: :inside, cents: first, care: Care.office },
            Bill { person: :bob, month: 1, label: :inside, cents: second, care: Care.office },
          ]

          next = Bill { person: :bob, month: 4, label: :inside, cents: 10, care: Care.office }
          case = Case { inside, outside, tenures: [:all_year, :all_year, :during([])], bills }
          check_commands(case, next)
        }
      }
    }
  })
}

// The same thresholds. Cal's credit can be cut by the family's deductible, and Cal is never
// covered.
test "each command prints what the model does, on both sides of every threshold, with credits"
    with scenarios {
  inside = Draw { base: 3, family_step: 4, ceiling_steps: (2, 2), percent: 50 }
  outside = Draw { base: 1, family_step: 0, ceiling_steps: none, percent: 30 }
  with_tool(() => {
    for ann in [0, 2, 3, 4, 10] {
      for bob in [0, 2, 3, 6] {
        for cal in [0, 1, 2] {
          credits: List<Carried> = [
            Carried { person: :bob, label: :inside, cents: bob },
            Carried { person: :ann, label: :inside, cents: ann },
            Carried { person: :cal, label: :inside, cents: cal },
          ]

          bills: List<Bill> = [Bill { person: :ann, month: 3, label: :inside, cents: 1 }]
          next = Bill { person: :bob, month: 4, label: :inside, cents: 10 }
          tenures: [Tenure; 3] = [:all_year, :all_year, :during([])]
          check_commands(Case { inside, outside, tenures, credits, bills }, next)
        }
      }
    }
  })
}

// The only deductible is the family's 7 cents. A member's ceiling is 5, and the family's is 9.
test "each command prints what the model does, on both sides of every threshold, with only a family deductible"
    with scenarios {
  inside = Draw {
    base: 3,
    family_step: 4,
    ceiling_steps: (2, 2),
    percent: 50,
    is_family_only: true,
  }

  outside = Draw { base: 1, family_step: 0, ceiling_steps: none, percent: 30 }
  tenures: [Tenure; 3] = [:all_year, :during([]), :during([])]
  with_tool(() => {
    for ann in [0, 4, 5, 6] {
      for bob in [0, 1, 2, 3, 6] {
        for claimed in [0, 1, 7] {
          credits: List<Carried> = [
            Carried { person: :ann, label: :inside, cents: ann },
            Carried { person: :bob, label: :inside, cents: bob },
          ]

          bills: List<Bill> = [Bill { person: :ann, month: 3, label: :inside, cents: claimed }]
          next = Bill { person: :ann, month: 4, label: :inside, cents: 10 }
          check_commands(Case { inside, outside, tenures, credits, bills }, next)
        }
      }
    }
  })
}
