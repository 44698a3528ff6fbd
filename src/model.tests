// Compares a Household with a model that keeps no counters, and charges a claim a cent at a time.
import time { Date }
import ./household { Claim, Household, Membership, Plan }
import ./split { Remaining }
import ./terms { Limit, Money, Percent, Terms }

// Amounts are a few cents, so that a short list of claims crosses every threshold.
type Cents = Int where 0 <= it <= 40
type Month = Int where 1 <= it <= 4
type Person = ann | bob | cal
type Label = inside | outside

data Bill { person: Person, month: Month, label: Label, cents: Cents }
data Charge { bill: Bill, deductible: Int, total: Int }

// Each threshold is drawn as a step up from those below it, so every draw is a valid plan.
data Draw { base: Cents, family_step: Cents, ceiling_step: Cents?, percent: Percent }

data Model { own_deductible: Int, family_deductible: Int, ceilings: (Int, Int)?, percent: Percent }

fn Draw.model(self) -> Model {
  Model {
    own_deductible: @base,
    family_deductible: @base + @family_step,
    ceilings: @ceiling_step.map(step => (@base + step, @base + @family_step + step)),
    percent: @percent,
  }
}

fn limit(own: Int, family: Int) -> Limit {
  Limit { individual: Money.units(own), family: Money.units(family) }
}

fn Model.terms(self) -> Terms {
  Terms {
    deductible: limit(@own_deductible, @family_deductible),
    coinsurance_percent: @percent,
    ceiling: @ceilings.map(((own, family)) => limit(own, family)),
  }
}

// Charges a covered bill. With no person, it's for someone who has no thresholds of their own.
fn Model.charge(self, history: [Charge], label: Label, person: Person?, cents: Int) -> (Int, Int) {
  family = history.filter(charge => charge.bill.label == label)
  own = family.filter(charge => person == charge.bill.person)
  var deductible = 0, total = 0, hundredths = 0
  for _ in 0..cents {
    if @ceilings is some((own_ceiling, family_ceiling)) {
      if person is not none and own.sum(charge => charge.total) + total == own_ceiling { break }
      if family.sum(charge => charge.total) + total == family_ceiling { break }
    }

    is_own_met =
      person is not none and own.sum(charge => charge.deductible) + deductible == @own_deductible

    is_family_met = family.sum(charge => charge.deductible) + deductible == @family_deductible
    if is_own_met or is_family_met { hundredths += @percent } else { deductible += 1 }
    total = deductible + (hundredths + 50) / 100
  }

  (deductible, total)
}

// What remains is what a claim larger than any threshold would cost at 100%.
fn Model.remaining(self, history: [Charge], label: Label, person: Person?) -> Remaining {
  (deductible, total) = Model { ..self, percent: 100 }.charge(history, label, person, 121)
  Remaining { deductible: Money.units(deductible), ceiling: @ceilings.map(_ => Money.units(total)) }
}

fn first_of(month: Month) -> Date {
  Date.of(2027, month, 1) else panic("every month has a first")
}

// Bob leaves after the second month, and Cal joins in it.
fn is_covered(bill: Bill) -> Bool {
  match bill.person {
    :ann => true
    :bob => bill.month <= 2
    :cal => bill.month >= 2
  }
}

fn household_with(inside: Model, outside: Model) -> Household {
  var members = Map<Text, List<Membership>>()
  members["ann"] = [Membership { from: first_of(1) }]
  members["bob"] = [Membership { from: first_of(1), through: first_of(2) }]
  members["cal"] = [Membership { from: first_of(2) }]
  networks = Map<Text, Terms>.of_pairs([("inside", inside.terms()), ("outside", outside.terms())])
  Household.new(Plan { from: first_of(1), through: first_of(4), networks }, members)
}

test "a household agrees with the model" (inside: Draw, outside: Draw, bills: List<Bill>) {
  var home = household_with(inside.model(), outside.model()), history = List<Charge>()
  for bill in bills {
    model = if bill.label is :inside { inside.model() } else { outside.model() }
    next = Claim {
      member: bill.person.name,
      date: first_of(bill.month),
      network: bill.label.name,
      amount: Money.units(bill.cents),
    }

    previewed = home.preview(next)
    shares = home.post(next)
    expect previewed == shares
    expect shares.insurer_pays.units == bill.cents - shares.member_pays.units
    if is_covered(bill) {
      (deductible, total) = model.charge(history, bill.label, bill.person, bill.cents)
      expect (shares.deductible.units, shares.member_pays.units) == (deductible, total)
      history.push(Charge { bill, deductible, total })
    } else {
      expect shares.uncovered.units == bill.cents and shares.insurer_pays == 0
    }

    network = home.networks[bill.label.name]
    expect network.family_remaining() == model.remaining(history, bill.label, none)
    for person in Person.all {
      expect network.remaining_for(person.name) == model.remaining(history, bill.label, person)
    }
  }
}
