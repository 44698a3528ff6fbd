// A model of the rules that keeps no counters, and charges a claim a cent at a time. It mustn't
// call the code that it checks.
import ./split { Remaining }
import ./terms { Money, Percent }

// Amounts are a few cents, so that a short list of claims crosses every threshold.
pub type Cents = Int where 0 <= it <= 40
pub type Month = Int where 1 <= it <= 4
pub type Person = ann | bob | cal
pub type Label = inside | outside

pub type Care = office | drug
pub type FewVisits = Int where 1 <= it <= 3

pub data Bill { person: Person, month: Month, label: Label, cents: Cents, care: Care? = none }
pub data Charge { bill: Bill, deductible: Int, copay: Int, total: Int }

// A credit from an earlier plan.
pub data Carried { person: Person, label: Label, cents: Cents }

// A service's terms. A network has an offer, or none, for each kind of care.
pub data Offer { skips: Bool, copay: Cents, percent: Percent, visits: FewVisits? = none }

// Each threshold is drawn as a step up from those below it, so every draw is a valid plan.
pub data Draw {
  base: Cents,
  family_step: Cents,
  ceiling_steps: (Cents, Cents)?,
  percent: Percent,
  offers: [Offer?; 2] = [none, none],
  // The member's deductible is raised to the family's, which can put it above their ceiling.
  is_family_only: Bool = false,
}

pub data Model {
  own_deductible: Int,
  family_deductible: Int,
  ceilings: (Int, Int)?,
  percent: Percent,
  offers: [Offer?; 2],
}

pub fn Draw.model(self) -> Model {
  Model {
    own_deductible: if @is_family_only { @base + @family_step } else { @base },
    family_deductible: @base + @family_step,
    ceilings: @ceiling_steps.map(
      ((own, family)) => (@base + own, @base + max(@family_step, own) + family)
    ),
    percent: @percent,
    offers: @offers,
  }
}

pub fn Model.offer(self, care: Care) -> Offer? { @offers[Int(care)] }

// How many more of a person's bills get an offer's terms, or none if they all do.
pub fn Model.visits_left(
  self,
  history: [Charge],
  label: Label,
  person: Person?,
  care: Care,
) -> Int? {
  offer = @offer(care) else return 0
  var left: Int = try offer.visits
  for charge in history {
    bill = charge.bill
    is_same = bill.label == label and person == bill.person and bill.care == care
    if is_same and bill.cents > 0 and left > 0 { left -= 1 }
  }

  left
}

pub fn Model.terms(self, history: [Charge], label: Label, person: Person?, care: Care?) -> Offer {
  ordinary = Offer { skips: false, copay: 0, percent: @percent }
  named = care else return ordinary
  offer = @offer(named) else return ordinary
  if @visits_left(history, label, person, named) == 0 { ordinary } else { offer }
}

// Returns the deductible, the copay and the total that a covered bill is charged. With no person,
// it's for someone who has no thresholds of their own.
pub fn Model.charge(
  self,
  history: [Charge],
  label: Label,
  person: Person?,
  cents: Int,
  care: Care? = none,
) -> (Int, Int, Int) {
  offer = @terms(history, label, person, care)
  family = history.filter(charge => charge.bill.label == label)
  own = family.filter(charge => person == charge.bill.person)
  var deductible = 0, copay = 0, total = 0, hundredths = 0
  for _ in 0..cents {
    if @ceilings is some((own_ceiling, family_ceiling)) {
      if person is not none and own.sum(charge => charge.total) + total == own_ceiling { break }
      if family.sum(charge => charge.total) + total == family_ceiling { break }
    }

    is_own_met =
      person is not none and own.sum(charge => charge.deductible) + deductible == @own_deductible

    is_family_met = family.sum(charge => charge.deductible) + deductible == @family_deductible
    if not (offer.skips or is_own_met or is_family_met) {
      deductible += 1
    } else if copay < offer.copay {
      copay += 1
    } else {
      hundredths += offer.percent
    }

    total = deductible + copay + (hundredths + 50) / 100
  }

  (deductible, copay, total)
}

// Each cent of a credit is paid as deductible, unless the person's or the family's is already met,
// or the person's ceiling is.
pub fn Model.credit(self, history: [Charge], credit: Carried) -> Charge {
  family = history.filter(charge => charge.bill.label == credit.label)
  own = family.filter(charge => charge.bill.person == credit.person)
  var paid = 0
  for _ in 0..credit.cents {
    if own.sum(charge => charge.deductible) + paid == @own_deductible { break }
    if family.sum(charge => charge.deductible) + paid == @family_deductible { break }
    if @ceilings?.0 == own.sum(charge => charge.total) + paid { break }
    paid += 1
  }

  // Nothing reads the month of a bill that has been charged.
  bill = Bill { person: credit.person, month: 1, label: credit.label, cents: credit.cents }
  Charge { bill, deductible: paid, copay: 0, total: paid }
}

// What remains is what a claim larger than any threshold would cost at 100%.
pub fn Model.remaining(self, history: [Charge], label: Label, person: Person?) -> Remaining {
  (deductible, _, total) = Model { ..self, percent: 100 }.charge(history, label, person, 121)
  Remaining { deductible: Money.units(deductible), ceiling: @ceilings.map(_ => Money.units(total)) }
}
