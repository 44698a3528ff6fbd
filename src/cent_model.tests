// A model of the rules that keeps no counters, and charges a claim a cent at a time. It mustn't
// call the code that it checks.
import ./split { Remaining }
import ./terms { Money, Percent }

// Amounts are a few cents, so that a short list of claims crosses every threshold.
pub type Cents = Int where 0 <= it <= 40
pub type Month = Int where 1 <= it <= 4
pub type Person = ann | bob | cal
pub type Label = inside | outside

pub data Bill { person: Person, month: Month, label: Label, cents: Cents }
pub data Charge { bill: Bill, deductible: Int, total: Int }

// Each threshold is drawn as a step up from those below it, so every draw is a valid plan.
pub data Draw { base: Cents, family_step: Cents, ceiling_steps: (Cents, Cents)?, percent: Percent }

pub data Model {
  own_deductible: Int,
  family_deductible: Int,
  ceilings: (Int, Int)?,
  percent: Percent,
}

pub fn Draw.model(self) -> Model {
  Model {
    own_deductible: @base,
    family_deductible: @base + @family_step,
    ceilings: @ceiling_steps.map(
      ((own, family)) => (@base + own, @base + max(@family_step, own) + family)
    ),
    percent: @percent,
  }
}

// Charges a covered bill. With no person, it's for someone who has no thresholds of their own.
pub fn Model.charge(
  self,
  history: [Charge],
  label: Label,
  person: Person?,
  cents: Int,
) -> (Int, Int) {
  family = history.filter(charge => charge.bill.label == label)
  own = family.filter(charge => person == charge.bill.person)
  var deductible = 0, total = 0, hundredths = 0
  for _ in 0..cents {
    if @ceilings is some((own_ceiling, family_ceiling)) {
      if person is not none and own.sum(charge => charge.total) + total == own_ceiling { break }
      if family.sum(charge => charge.total) + total == family_ceiling { break }
    }

    is_own_met =
      person is not none and own.sum(charge => charge.deductible) + deductible == @own_deductible

    is_family_met = family.sum(charge => charge.deductible) + deductible == @family_deductible
    if is_own_met or is_family_met { hundredths += @percent } else { deductible += 1 }
    total = deductible + (hundredths + 50) / 100
  }

  (deductible, total)
}

// What remains is what a claim larger than any threshold would cost at 100%.
pub fn Model.remaining(self, history: [Charge], label: Label, person: Person?) -> Remaining {
  (deductible, total) = Model { ..self, percent: 100 }.charge(history, label, person, 121)
  Remaining { deductible: Money.units(deductible), ceiling: @ceilings.map(_ => Money.units(total)) }
}
