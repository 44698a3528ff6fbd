// Compares a Household with the model in cent_model.tests. It imports the library by name, so it
// sees only what a caller does.
import deductibles { Claim, Credit, Household, Limit, Membership, Money, Plan, Service, Terms }
import time { Date }
import ./cent_model { Bill, Care, Carried, Charge, Draw, Model, Month, Person }

fn limit(own: Int, family: Int) -> Limit {
  Limit { individual: Money.units(own), family: Money.units(family) }
}

fn terms_of(model: Model) -> Terms {
  var services = Map<Text, Service>()
  for care in Care.all {
    offer = model.offer(care) else continue
    services[care.name] = Service {
      skips_deductible: offer.skips,
      copay: Money.units(offer.copay),
      coinsurance_percent: offer.percent,
      visits: offer.visits.map(count => Int(count)),
    }
  }

  Terms {
    deductible: limit(model.own_deductible, model.family_deductible),
    coinsurance_percent: model.percent,
    ceiling: model.ceilings.map(((own, family)) => limit(own, family)),
    services,
  }
}

fn first_of(month: Month) -> Date {
  Date.of(2027, month, 1) else panic("every month has a first")
}

// Bob leaves after the second month, and Cal joins in it.
fn is_covered(bill: Bill) -> Bool {
  match bill.person {
    :ann => true
    :bob => bill.month <= 2
    :cal => bill.month >= 2
  }
}

fn household_with(inside: Model, outside: Model, credits: [Carried]) -> Household {
  var members = Map<Text, List<Membership>>()
  members["ann"] = [Membership { from: first_of(1) }]
  members["bob"] = [Membership { from: first_of(1), through: first_of(2) }]
  members["cal"] = [Membership { from: first_of(2) }]
  networks =
    Map<Text, Terms>.of_pairs([("inside", terms_of(inside)), ("outside", terms_of(outside))])
  plan = Plan { from: first_of(1), through: first_of(4), networks }
  if credits.is_empty() { return Household.new(plan, members) }
  Household.with_credits(plan, members, credits.map(credit => Credit {
    member: credit.person.name,
    network: credit.label.name,
    amount: Money.units(credit.cents),
  }))
}

fn check_household(inside: Draw, outside: Draw, credits: [Carried], bills: [Bill]) {
  var home = household_with(inside.model(), outside.model(), credits), history = List<Charge>()
  for credit in credits {
    model = if credit.label is :inside { inside.model() } else { outside.model() }
    history.push(model.credit(history, credit))
  }

  expect home.credits.map(entry => entry.counted.units) == history.map(charge => charge.deductible)
  listed =
    Care.all.filter(care => [inside, outside].any(draw => draw.model().offer(care) is not none))
  for bill in bills {
    model = if bill.label is :inside { inside.model() } else { outside.model() }
    var next = Claim {
      member: bill.person.name,
      date: first_of(bill.month),
      network: bill.label.name,
      amount: Money.units(bill.cents),
      service: bill.care.map(care => Text(care.name)),
    }

    // A bill for an unknown service is tried again without it.
    if bill.care is some(care) and not listed.has(care) {
      expect home.post(next) fails :unknown_service
      next.service = none
    }

    previewed = home.preview(next)
    shares = home.post(next)
    expect previewed == shares
    expect shares.insurer_pays.units == bill.cents - shares.member_pays.units
    if is_covered(bill) {
      (deductible, copay, total) =
        model.charge(history, bill.label, bill.person, bill.cents, bill.care)
      expect (shares.deductible.units, shares.member_pays.units) == (deductible, total)
      expect shares.copay.units == copay
      history.push(Charge { bill, deductible, copay, total })
    } else {
      expect shares.uncovered.units == bill.cents and shares.insurer_pays == 0
    }

    label = bill.label.name
    expect home.family_remaining(label) == model.remaining(history, bill.label, none)
    for person in Person.all {
      expect home.remaining_for(person.name, label) == model.remaining(history, bill.label, person)
      for care in listed {
        expect home.visits_left(person.name, label, care.name)
          == model.visits_left(history, bill.label, person, care)
      }
    }
  }
}

test "a household agrees with the model" (inside: Draw, outside: Draw, bills: List<Bill>) {
  check_household(inside, outside, [], bills)
}

test "a household with credits agrees with the model" (
  inside: Draw,
  outside: Draw,
  credits: List<Carried>,
  bills: List<Bill>,
) {
  check_household(inside, outside, credits, bills)
}
