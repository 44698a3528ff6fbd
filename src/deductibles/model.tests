// Compares every word that the commands print with what command_model.tests says that they should.
import server/scenarios
import ../cent_model { Bill, Care, Carried, Cents, Draw, Month, Offer, Person }
import ../command_model { Case, Tenure }
import ./setup { Files, claims_command, status_command }

with scenarios

fn check_commands(case: Case, next: Bill) {
  files = Files { plan: case.plan_json(), home: case.household_json() }
  expect files.lines("preview plan home {case.preview_options(next)}") == case.preview(next)
  expect files.lines(status_command) == case.status()
  expect files.lines(claims_command) == case.claims()
}

test "each command prints what the model does" (case: Case, next: Bill) {
  uncredited = Case { ..case, credits: [] }
  check_commands(uncredited, next)
  check_commands(uncredited.without_services(), next)
}

test "each command prints what the model does, with credits" (case: Case, next: Bill) {
  check_commands(case, next)
}

// Drawn cases can miss a threshold that's met to the cent, so the tests below start from this one.
// Inside, a member's deductible is 3 cents and their ceiling is 5, and the family's are 7 and 9.
const small = Case {
  inside: Draw { base: 3, family_step: 4, ceiling_steps: (2, 2), percent: 50 },
  outside: Draw { base: 1, family_step: 0, ceiling_steps: none, percent: 30 },
  bills: [],
}

fn bill(person: Person, month: Month, cents: Cents, care: Care? = none) -> Bill {
  Bill { person, month, label: :inside, cents, care }
}

fn credit(person: Person, cents: Cents) -> Carried { Carried { person, label: :inside, cents } }

const uncovered: Tenure = :during([])

test "each command prints what the model does, on both sides of every threshold" {
  for ann in [0, 2, 3, 4, 7] {
    for bob in [0, 2, 3, 4, 7] {
      for cal in [0, 1, 2, 7] {
        case = Case { ..small, bills: [bill(:ann, 3, ann), bill(:bob, 2, bob), bill(:cal, 1, cal)] }
        check_commands(case, bill(:cal, 4, 10))
      }
    }
  }
}

// Ann can meet her ceiling with none of her deductible, and Bob's second visit has the ordinary
// terms.
test "each command prints what the model does, on both sides of every threshold, with services" {
  office = Offer { skips: each(true, false), copay: 2, percent: 0, visits: 1 }
  drug = Offer { skips: true, copay: 1, percent: 50 }
  for ann in [0, 1, 7, 8, 12] {
    for first in [0, 1, 4] {
      for second in [0, 2, 3, 7] {
        case = Case {
          ..small,
          inside: Draw { ..small.inside, offers: [office, drug] },
          tenures: [:all_year, :all_year, uncovered],
          bills: [
            bill(:ann, 3, ann, Care.drug),
            bill(:bob, 2, first, Care.office),
            bill(:bob, 1, second, Care.office),
          ],
        }

        check_commands(case, bill(:bob, 4, 10, Care.office))
      }
    }
  }
}

// Cal's credit can be cut by the family's deductible, and Cal is never covered.
test "each command prints what the model does, on both sides of every threshold, with credits" {
  for ann in [0, 2, 3, 4, 10] {
    for bob in [0, 2, 3, 6] {
      for cal in [0, 1, 2] {
        case = Case {
          ..small,
          tenures: [:all_year, :all_year, uncovered],
          credits: [credit(:bob, bob), credit(:ann, ann), credit(:cal, cal)],
          bills: [bill(:ann, 3, 1)],
        }

        check_commands(case, bill(:bob, 4, 10))
      }
    }
  }
}

// The only deductible is the family's 7 cents, which is above a member's ceiling.
test "each command prints what the model does, on both sides of every threshold, with only a family deductible" {
  for ann in [0, 4, 5, 6] {
    for bob in [0, 1, 2, 3, 6] {
      for claimed in [0, 1, 7] {
        case = Case {
          ..small,
          inside: Draw { ..small.inside, is_family_only: true },
          tenures: [:all_year, uncovered, uncovered],
          credits: [credit(:ann, ann), credit(:bob, bob)],
          bills: [bill(:ann, 3, claimed)],
        }

        check_commands(case, bill(:ann, 4, 10))
      }
    }
  }
}
