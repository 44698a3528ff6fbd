// These tests run the real main on a simulated machine.
import server/scenarios { CommandResult, run_command, write_file }
import ../cent_model { Bill, Care, Carried, Draw, Offer }
import ../command_model { Case, Tenure, single_spaced }

const plan_json: [u8] = embed "../../example/plan.json"
const household_json: [u8] = embed "../../example/household.json"
const credits_household_json: [u8] = embed "../../example/credits_household.json"
const services_plan_json: [u8] = embed "../../example/services_plan.json"
const services_household_json: [u8] = embed "../../example/services_household.json"

// Runs a command on a new simulated machine, which has the files "plan" and "home".
pub fn run_on_files(plan: Str, home: Str, command: Str) -> CommandResult {
  var result = CommandResult {}
  scenarios.run(main, autostart: false, () => {
    write_file("plan", plan)
    write_file("home", home)
    result = run_command(command)
  })

  result
}

// The machine starts with the example, in the files "plan" and "home".
fn with_tool(scene: fn()) {
  scenarios.run(main, autostart: false, () => {
    write_file("plan", plan_json)
    write_file("home", household_json)
    scene()
  })
}

// Replaces "home" with a household of four, who have made these claims in the network "in".
fn write_claims(claims: [(Str, Int)]) {
  members = ["A", "B", "C", "D"].map(name => `"` + name + `": [{"from": "2027-01-01"}]`)
  listed = claims.map(((member, amount)) => {
    "\{\"member\": \"{member}\", \"date\": \"2027-05-01\", \"network\": \"in\", \"amount\": {amount}}"
  })

  write_file(
    "home",
    `{"members": {` + members.join(",") + `}, "claims": [` + listed.join(",") + "]}",
  )
}

test "a refused file exits with 1, and a missing one with 2" with scenarios {
  with_tool(() => {
    write_claims([("A", 1), ("Z", 1)])
    expect run_command("status plan home") == CommandResult {
      exit_code: 1,
      stderr: "deductibles: home: claims[1]: the household has no such member\n",
    }

    expect run_command("status plan x")
      == CommandResult { exit_code: 2, stderr: "deductibles: x: no such file or folder\n" }
    expect run_command("status plan").exit_code == 2
  })
}

fn printed_by(command: Str) -> List<Text> {
  result = run_command(command)
  expect result.exit_code == 0 and result.stderr == ""
  single_spaced(result.stdout)
}

fn check_commands(case: Case, next: Bill) {
  write_file("plan", case.plan_json())
  write_file("home", case.household_json())
  expect printed_by("preview plan home {case.preview_options(next)}") == case.preview(next)
  expect printed_by("status plan home") == case.status()
  expect printed_by("claims plan home") == case.claims()
}

test "each command prints what the model does" (case: Case, next: Bill) with scenarios {
  uncredited = Case { ..case, credits: [] }
  with_tool(() => {
    check_commands(uncredited, next)
    check_commands(uncredited.without_services(), next)
  })
}

test "each command prints what the model does, with credits" (case: Case, next: Bill)
    with scenarios {
  with_tool(() => check_commands(case, next))
}

// Drawn cases can miss a threshold that's met to the cent. Here a member's deductible is 3 cents
// and their ceiling is 5, and the family's are 7 and 9.
test "each command prints what the model does, on both sides of every threshold" with scenarios {
  inside = Draw { base: 3, family_step: 4, ceiling_steps: (2, 2), percent: 50 }
  outside = Draw { base: 1, family_step: 0, ceiling_steps: none, percent: 30 }
  with_tool(() => {
    for ann in [0, 2, 3, 4, 7] {
      for bob in [0, 2, 3, 4, 7] {
        for cal in [0, 1, 2, 7] {
          bills: List<Bill> = [
            Bill { person: :ann, month: 3, label: :inside, cents: ann },
            Bill { person: :bob, month: 2, label: :inside, cents: bob },
            Bill { person: :cal, month: 1, label: :inside, cents: cal },
          ]

          next = Bill { person: :cal, month: 4, label: :inside, cents: 10 }
          check_commands(Case { inside, outside, bills }, next)
        }
      }
    }
  })
}

// The same thresholds. Ann can meet her ceiling with none of her deductible, and Bob's second visit
// has the ordinary terms.
test "each command prints what the model does, on both sides of every threshold, with services"
    with scenarios {
  office = Offer { skips: each(true, false), copay: 2, percent: 0, visits: 1 }
  drug = Offer { skips: true, copay: 1, percent: 50 }
  inside = Draw {
    base: 3,
    family_step: 4,
    ceiling_steps: (2, 2),
    percent: 50,
    offers: [office, drug],
  }

  outside = Draw { base: 1, family_step: 0, ceiling_steps: none, percent: 30 }
  with_tool(() => {
    for ann in [0, 1, 7, 8, 12] {
      for first in [0, 1, 4] {
        for second in [0, 2, 3, 7] {
          bills: List<Bill> = [
            Bill { person: :ann, month: 3, label: :inside, cents: ann, care: Care.drug },
            Bill { person: :bob, month: 2, label: :inside, cents: first, care: Care.office },
            Bill { person: :bob, month: 1, label: :inside, cents: second, care: Care.office },
          ]

          next = Bill { person: :bob, month: 4, label: :inside, cents: 10, care: Care.office }
          case = Case { inside, outside, tenures: [:all_year, :all_year, :during([])], bills }
          check_commands(case, next)
        }
      }
    }
  })
}

// The same thresholds. Cal's credit can be cut by the family's deductible, and Cal is never
// covered.
test "each command prints what the model does, on both sides of every threshold, with credits"
    with scenarios {
  inside = Draw { base: 3, family_step: 4, ceiling_steps: (2, 2), percent: 50 }
  outside = Draw { base: 1, family_step: 0, ceiling_steps: none, percent: 30 }
  with_tool(() => {
    for ann in [0, 2, 3, 4, 10] {
      for bob in [0, 2, 3, 6] {
        for cal in [0, 1, 2] {
          credits: List<Carried> = [
            Carried { person: :bob, label: :inside, cents: bob },
            Carried { person: :ann, label: :inside, cents: ann },
            Carried { person: :cal, label: :inside, cents: cal },
          ]

          bills: List<Bill> = [Bill { person: :ann, month: 3, label: :inside, cents: 1 }]
          next = Bill { person: :bob, month: 4, label: :inside, cents: 10 }
          tenures: [Tenure; 3] = [:all_year, :all_year, :during([])]
          check_commands(Case { inside, outside, tenures, credits, bills }, next)
        }
      }
    }
  })
}

// The only deductible is the family's 7 cents. A member's ceiling is 5, and the family's is 9.
test "each command prints what the model does, on both sides of every threshold, with only a family deductible"
    with scenarios {
  inside = Draw {
    base: 3,
    family_step: 4,
    ceiling_steps: (2, 2),
    percent: 50,
    is_family_only: true,
  }

  outside = Draw { base: 1, family_step: 0, ceiling_steps: none, percent: 30 }
  tenures: [Tenure; 3] = [:all_year, :during([]), :during([])]
  with_tool(() => {
    for ann in [0, 4, 5, 6] {
      for bob in [0, 1, 2, 3, 6] {
        for claimed in [0, 1, 7] {
          credits: List<Carried> = [
            Carried { person: :ann, label: :inside, cents: ann },
            Carried { person: :bob, label: :inside, cents: bob },
          ]

          bills: List<Bill> = [Bill { person: :ann, month: 3, label: :inside, cents: claimed }]
          next = Bill { person: :ann, month: 4, label: :inside, cents: 10 }
          check_commands(Case { inside, outside, tenures, credits, bills }, next)
        }
      }
    }
  })
}
