// Uses the library without the command or its files.
import deductibles { Claim, Household, Limit, Membership, Plan, Terms }
import time { Date }

fn day(text: Str) -> Date { Date.read(text) else panic("not a date") }

fn main() {
  in_network = Terms {
    deductible: Limit { individual: 500, family: 800 },
    coinsurance_percent: 20,
    ceiling: Limit { individual: 2000, family: 4000 },
  }

  new_year = day("2027-01-01")
  plan = Plan {
    from: new_year,
    through: day("2027-12-31"),
    networks: Map.of_pairs([("in", in_network)]),
  }

  var members = Map<Text, List<Membership>>()
  members["Ann"] = [Membership { from: new_year }]
  members["Bob"] = [Membership { from: new_year, through: day("2027-06-30") }]

  var home = Household.new(plan, members)
  _ = home.post(Claim { member: "Bob", date: day("2027-03-02"), network: "in", amount: 450 })
  Console.print("The family has {home.family_remaining("in").deductible} of its deductible left.")

  next = home.preview(Claim { member: "Ann", date: day("2027-09-01"), network: "in", amount: 1000 })
  Console.print("Ann would pay {next.member_pays}, and the insurer {next.insurer_pays}.")
}
