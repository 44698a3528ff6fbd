import ./counters { Paid }
import ./terms { Limit, Service }

fn day(text: Str) -> Date { Date.read(text) else panic("not a date") }

fn bill(member: Str, date: Str, amount: Money, network: Str = "in") -> Claim {
  Claim { member, date: day(date), network, amount }
}

fn visit(member: Str, service: Str, amount: Money, date: Str = "2027-03-02") -> Claim {
  Claim { ..bill(member, date, amount), service }
}

fn family_plan() -> Plan {
  in_network = Terms {
    deductible: Limit { individual: 500, family: 800 },
    coinsurance_percent: 20,
    ceiling: Limit { individual: 2000, family: 4000 },
    services: Map<Text, Service>.of_pairs([
      ("office", Service { skips_deductible: true, copay: 30, coinsurance_percent: 0, visits: 2 }),
      ("emergency", Service { skips_deductible: false, copay: 250, coinsurance_percent: 20 }),
      ("drug", Service { skips_deductible: true, copay: 10, coinsurance_percent: 25 }),
    ]),
  }

  out_of_network = Terms {
    deductible: Limit { individual: 1000, family: 2000 },
    coinsurance_percent: 40,
  }

  Plan {
    from: day("2027-01-01"),
    through: day("2027-12-31"),
    networks: Map.of_pairs([("in", in_network), ("out", out_of_network)]),
  }
}

// Ann stays all year, Bob leaves after June, and Cal is away from April through August.
fn family() -> Household {
  var members = Map<Text, List<Membership>>()
  members["ann"] = [Membership { from: day("2020-01-01") }]
  members["bob"] = [Membership { from: day("2027-02-01"), through: day("2027-06-30") }]
  members["cal"] = [
    Membership { from: day("2027-09-01") },
    Membership { from: day("2020-01-01"), through: day("2027-03-31") },
  ]

  Household.new(family_plan(), members)
}

test "each network has its own counters" {
  var home = family()
  expect home.post(bill("ann", "2027-03-01", 1500, "out")).member_pays == 1200
  expect home.networks["out"].family == Paid { deductible: 1000, total: 1200 }
  expect home.networks["in"].family == Paid {}
}

test "a departed member's payments still count for the family" {
  var home = family()
  _ = home.post(bill("bob", "2027-03-01", 500))
  expect home.post(bill("ann", "2027-10-01", 500)).deductible == 300
  expect home.networks["in"].family == Paid { deductible: 800, total: 840 }
}

test "a membership's first and last days are covered" {
  expect family().preview(bill("bob", each("2027-02-01", "2027-06-30"), 600)).member_pays == 520
}

test "a claim outside a membership is all the member's, and counts toward nothing" {
  var home = family()
  expect home.post(bill("bob", each("2027-01-31", "2027-07-01"), 600))
    == Split { member_pays: 600, insurer_pays: 0, uncovered: 600 }
  expect home.networks["in"].family == Paid {}
}

test "a member who rejoins carries on from what they had paid" {
  var home = family()
  _ = home.post(bill("cal", "2027-03-01", 400))
  expect home.post(bill("cal", "2027-05-01", 400)).uncovered == 400
  expect home.post(bill("cal", "2027-09-01", 400)).deductible == 100
}

test "a late claim counts when it's posted, even after its member has left" {
  var home = family()
  _ = home.post(bill("ann", "2027-11-01", 500))
  expect home.post(bill("bob", "2027-03-01", 500)).deductible == 300
  expect home.entries.map(entry => entry.split.member_pays) == [500, 340]
}

test "the plan year's first and last days are accepted" {
  expect family().preview(bill("ann", each("2027-01-01", "2027-12-31"), 10)).deductible == 10
}

test "what remains is reported only for a known member and network" {
  var home = family()
  _ = home.post(bill("ann", "2027-03-01", 500))
  expect home.remaining_for("bob", "in") == Remaining { deductible: 300, ceiling: 2000 }
  expect home.family_remaining("in") == Remaining { deductible: 300, ceiling: 3500 }
  expect home.remaining_for("Bob", "in") fails :unknown_member
  expect home.remaining_for("bob", "inn") fails :unknown_network
  expect home.family_remaining("inn") fails :unknown_network
}

test "a caller's names may look alike, and only the household's calls check a name" {
  var members = Map<Text, List<Membership>>()
  for name in ["Ann", "Ann "] { members[name] = [Membership { from: day("2024-03-01") }] }
  home = Household.new(family_plan(), members)
  expect home.remaining_for(each("Ann", "Ann "), "in").deductible == 500
  expect home.remaining_for("Anne", "in") fails :unknown_member
  expect home.networks["in"].remaining_for("Anne").deductible == 500
}

test "a refused claim changes nothing" {
  var home = family()
  expect home.post(bill("Ann", "2027-03-01", 1)) fails :unknown_member
  expect home.post(bill("ann", "2027-03-01", 1, "inn")) fails :unknown_network
  expect home.post(bill("ann", each("2026-12-31", "2028-01-01"), 1)) fails :outside_plan_year
  expect home.entries.is_empty() and home.networks["in"].family == Paid {}
}

test "a total that can't be held is refused" {
  var home = family()
  largest = bill("ann", "2027-03-01", Money.units(Int.max_value()), "out")
  for _ in 0..2 { _ = home.post(largest) }
  expect home.preview(largest) fails :too_large
  expect home.post(largest) fails :too_large
}

test "a claim with several faults is refused for its member, then its network, then its date" {
  expect family().preview(bill("Ann", "2028-01-01", 1, "inn")) fails :unknown_member
  expect family().preview(bill("ann", "2028-01-01", 1, "inn")) fails :unknown_network
}

test "a claim outside the plan year is refused, even if its member had left by then" {
  expect family().preview(bill("bob", "2028-01-01", 1)) fails :outside_plan_year
}

test "the largest claim is accepted if what the member owes on it can be counted" {
  var home = family()
  largest = Money.units(Int.max_value())
  _ = home.post(bill("ann", "2027-03-01", largest, "out"))
  expect home.post(bill("ann", "2027-03-01", largest, "out")).shared == largest
  expect home.post(bill("bob", "2027-07-01", largest, "out")).uncovered == largest
}

test "periods may overlap or last one day, and someone with none is never covered" {
  var members = Map<Text, List<Membership>>()
  members["ann"] = []
  members["bob"] = [
    Membership { from: day("2027-05-01"), through: day("2027-05-01") },
    Membership { from: day("2027-02-01"), through: day("2027-03-31") },
    Membership { from: day("2027-03-01"), through: day("2027-03-15") },
  ]

  plan = Plan { from: day("2027-01-01"), through: day("2027-12-31"), networks: Map() }
  home = Household.new(plan, members)
  expect home.covers("bob", day(each("2027-03-10", "2027-03-16", "2027-05-01")))
  expect not home.covers("bob", day(each("2027-04-30", "2027-05-02", "9999-12-31")))
  expect not home.covers(each("ann", "nobody"), day("2027-05-01"))
}

test "copays and coinsurance count toward the ceilings, and not toward the deductibles" {
  var home = family()
  expect home.post(visit("ann", "drug", 110)).member_pays == 35
  expect home.networks["in"].family == Paid { deductible: 0, total: 35 }
  expect home.post(visit("ann", "emergency", 3000)).member_pays == 1200
  expect home.networks["in"].family == Paid { deductible: 500, total: 1235 }
  expect home.networks["in"].paid_by("ann") == Paid { deductible: 500, total: 1235 }
}

test "a service that only another network lists has the ordinary terms" {
  expect family().preview(Claim { ..visit("ann", "office", 1500), network: "out" })
    == family().preview(bill("ann", "2027-03-02", 1500, "out"))
}

test "an uncovered claim has no copay" {
  expect family().preview(visit("bob", "office", 150, "2027-07-08"))
    == Split { member_pays: 150, insurer_pays: 0, uncovered: 150 }
}

test "a service that no network lists is refused, after the network and before the date" {
  var home = family()
  date = each("2027-03-02", "2027-07-08", "2028-01-01")
  next = visit("bob", each("ofice", "Office", ""), 150, date)
  expect home.preview(next) fails :unknown_service
  expect home.post(next) fails :unknown_service
  expect home.post(Claim { ..next, network: "inn" }) fails :unknown_network
  expect home.entries.is_empty()
}

test "each member has their own visits, and then the ordinary terms" {
  var home = family()
  for date in ["2027-09-01", "2027-06-01", "2027-01-01"] {
    _ = home.post(visit("ann", "office", 150, date))
  }

  expect home.entries.map(entry => entry.split.member_pays) == [30, 30, 150]
  expect home.networks["in"].family == Paid { deductible: 150, total: 210 }
  expect home.visits_left("ann", "in", "office") == 0
  expect home.visits_left("bob", "in", "office") == 2
}

test "a claim that's uncovered, refused, previewed, for nothing or elsewhere uses no visit" {
  var home = family()
  _ = home.post(visit("bob", "office", 150, "2027-07-08"))
  expect home.post(visit("bob", "office", 150, "2028-01-01")) fails :outside_plan_year
  _ = home.preview(visit("bob", "office", 150))
  _ = home.post(visit("bob", "office", 0))
  _ = home.post(Claim { ..visit("bob", "office", 150), network: "out" })
  _ = home.post(visit("bob", "drug", 150))
  expect home.visits_left("bob", "in", "office") == 2
}

test "a claim uses a visit even after a ceiling is met" {
  var home = family()
  _ = home.post(bill("ann", "2027-03-02", 10_000))
  expect home.post(visit("ann", "office", 0.01)).member_pays == 0
  expect home.visits_left("ann", "in", "office") == 1
}

test "a member who rejoins carries on with the visits they had left" {
  var home = family()
  for date in ["2027-03-01", "2027-05-01", "2027-09-01", "2027-09-02"] {
    _ = home.post(visit("cal", "office", 150, date))
  }

  expect home.entries.map(entry => entry.split.copay) == [30, 0, 30, 0]
}

test "visits left are reported only for a known member, network and service" {
  home = family()
  expect home.visits_left("ann", "in", "drug") is none
  expect home.visits_left("ann", "out", each("office", "drug")) == 0
  expect home.visits_left("Ann", "inn", "ofice") fails :unknown_member
  expect home.visits_left("ann", "inn", "ofice") fails :unknown_network
  expect home.visits_left("ann", "in", "ofice") fails :unknown_service
}

fn credit(member: Str, amount: Money, network: Str = "in") -> Credit {
  Credit { member, network, amount }
}

fn credited(credits: [Credit]) -> Household {
  Household.with_credits(family_plan(), family().members, credits)
}

test "a credit counts toward the deductibles and ceilings of just its member and network" {
  home = credited([credit("ann", 100), credit("ann", 100), credit("bob", 50, "out")])
  expect home.remaining_for("ann", "in") == Remaining { deductible: 300, ceiling: 1800 }
  expect home.remaining_for("bob", "in") == Remaining { deductible: 500, ceiling: 2000 }
  expect home.family_remaining("in") == Remaining { deductible: 600, ceiling: 3800 }
  expect home.remaining_for("ann", "out").deductible == 1000
  expect home.remaining_for("bob", "out").deductible == 950
}

test "a credit isn't a claim, and claims carry on from it" {
  var home = credited([credit("ann", 300)])
  expect home.entries.is_empty() and home.visits_left("ann", "in", "office") == 2
  next = bill("ann", "2027-03-02", 1000)
  expect home.preview(next).member_pays == 360
  expect home.post(next).member_pays == 360
  expect home.networks["in"].paid_by("ann") == Paid { deductible: 500, total: 660 }
}

test "a credit above its member's deductible meets it, and the rest counts toward nothing" {
  amount: Money = each(500, 500.01, 2000.01, 4000.01, Money.units(Int.max_value()))
  home = credited([credit("ann", amount), credit("ann", amount)])
  expect home.credits.map(entry => entry.counted) == [500, 0]
  expect home.remaining_for("ann", "in") == Remaining { deductible: 0, ceiling: 1500 }
  expect home.family_remaining("in") == Remaining { deductible: 300, ceiling: 3500 }
}

test "credits stop at the family's deductible, in the order listed" {
  home = credited([credit("cal", 450), credit("ann", 450), credit("bob", 450)])
  expect home.credits.map(entry => entry.counted) == [450, 350, 0]
  expect home.networks["in"].paid_by("ann") == Paid { deductible: 350, total: 350 }
  expect home.networks["in"].family == Paid { deductible: 800, total: 800 }
}

test "a credit is refused for its member and then its network, and its position is given" {
  amount: Money = each(0, 1)
  expect credited([
    credit("ann", 1),
    credit("Ann", amount, each("in", "inn")),
  ]) fails RefusedCredit { index: 1, reason: :unknown_member }
  expect credited([credit("ann", amount, "inn"), credit("Ann", 1)]) fails RefusedCredit {
    index: 0,
    reason: :unknown_network,
  }
}
