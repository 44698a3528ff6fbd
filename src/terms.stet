// What a plan says about one network: its thresholds, and how it shares costs between them.

pub type Amount = Decimal(2)
pub type Money = Amount where it >= 0, "can't be negative"
pub type Percent = Int where 0 <= it <= 100
pub type Visits = Int where it >= 1

// A threshold, for each member and for the whole family. Whichever is reached first applies.
pub data Limit { individual: Money, family: Money }
  // The other way around, the two have most likely been swapped.
  where individual <= family, "the individual amount is above the family's"

// The terms for one kind of care, such as an office visit.
pub data Service {
  skips_deductible: Bool,
  copay: Money,                  // a flat amount, which comes after any deductible
  coinsurance_percent: Percent,  // the member's part of each claim after the copay
  visits: Visits? = none,        // how many of each member's claims get these terms, if not all
}

pub data Terms {
  deductible: Limit,
  coinsurance_percent: Percent,  // the member's part of each claim after the deductible
  ceiling: Limit? = none,        // the most that members pay in the year, deductible included
  services: Map<Text, Service> = Map(),
}
  // A lower ceiling most likely leaves the deductible out, and would understate what's owed.
  where is_within(deductible, ceiling), "the ceiling is below the deductible, which it includes"

// The terms of a claim that doesn't get a service's.
internal fn Terms.ordinary(self) -> Service {
  Service { skips_deductible: false, copay: 0, coinsurance_percent: @coinsurance_percent }
}

fn is_within(deductible: Limit, ceiling: Limit?) -> Bool {
  most = ceiling else return true

  // Equal amounts mean that there's only a family deductible, which one member needn't pay all of.
  is_family_only = deductible.individual == deductible.family
  (is_family_only or deductible.individual <= most.individual) and deductible.family <= most.family
}
