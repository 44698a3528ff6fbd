// Splits one claim at the thresholds that it crosses.

must not panic

import ./terms { Money, Percent, Service }

// The most that can still be charged before each threshold is met.
pub data Remaining {
  deductible: Money,
  ceiling: Money?,  // none if the network has no ceiling
}

pub data Split {
  member_pays: Money,
  insurer_pays: Money,

  // The parts of the claim, which add up to it.
  deductible: Money = 0,      // the member pays all of this
  copay: Money = 0,           // and all of this, which doesn't count toward a deductible
  shared: Money = 0,          // the member pays `coinsurance` of this, and the insurer the rest
  beyond_ceiling: Money = 0,  // the insurer pays all of this
  uncovered: Money = 0,       // the member pays all of this, and it counts toward nothing

  coinsurance: Money = 0,
}

// Both the shares and the parts account for every cent, and they agree with each other.
pub spec fn Split.adds_up_to(self, amount: Money) -> Bool {
  @member_pays + @insurer_pays == amount
    and @deductible + @copay + @shared + @beyond_ceiling + @uncovered == amount
    and @member_pays == @deductible + @copay + @coinsurance + @uncovered
    and @coinsurance <= @shared
}

// A percentage of some cents, to the nearest cent. Half a cent rounds up.
pub spec fn exact_percentage(cents: Int, percent: Int) -> Int { (cents * percent + 50) / 100 }

// The plan's rule in the usual words: the member owes the deductible unless the service skips it,
// then the copay, and a percentage of the rest, but never more than the ceiling allows.
pub spec fn cents_owed(amount: Money, remaining: Remaining, service: Service) -> Int {
  deductible = if service.skips_deductible { 0 } else { min(amount, remaining.deductible).units }
  in_full = min(deductible + service.copay.units, amount.units)
  owed = in_full + exact_percentage(amount.units - in_full, service.coinsurance_percent)
  min(owed, (remaining.ceiling else amount).units)
}

// What the member pays goes to the deductible first, and then to the copay.
pub spec fn Split.follows(self, amount: Money, remaining: Remaining, service: Service) -> Bool {
  deductible = min(min(amount, remaining.deductible), remaining.ceiling else amount)
  @member_pays.units == cents_owed(amount, remaining, service)
    and @deductible.units == (if service.skips_deductible { 0 } else { deductible.units })
    and @copay.units == min(service.copay.units, @member_pays.units - @deductible.units)
    and @uncovered == 0
}

pub fn covered(amount: Money, remaining: Remaining, service: Service) -> Split {
  spec rate = service.coinsurance_percent
  claim result.adds_up_to(amount)
  claim result.follows(amount, remaining, service)

  // The cuts are in the right places: a later part starts only once the threshold before it is met,
  // and the coinsurance is the plan's percentage of the shared part.
  claim if (result.copay > 0 or result.shared > 0) and not service.skips_deductible {
    result.deductible == remaining.deductible
  }

  claim if result.shared > 0 { result.copay == service.copay }
  claim if result.beyond_ceiling > 0 { remaining.ceiling == result.member_pays }
  claim result.coinsurance.units == exact_percentage(result.shared.units, rate)

  // Nothing is shared once the ceiling is met, even if the member's part of it would be nothing.
  claim if remaining.ceiling == result.deductible + result.copay { result.shared == 0 }

  // Where the ceiling cuts the sharing short, it does so at the nearest cent. Half a cent goes up.
  claim if result.shared > 0 and result.beyond_ceiling > 0 {
    excess = result.shared.units * rate - result.coinsurance.units * 100
    0 - rate < 2 * excess <= rate
  }

  // Without a ceiling, only the claim itself limits what the member pays.
  most = min(amount, remaining.ceiling else amount)
  deductible: Money = if service.skips_deductible { 0 } else { min(remaining.deductible, most) }
  copay = min(service.copay, most - deductible)
  rest = amount - deductible - copay
  percent = service.coinsurance_percent
  shared = match remaining.ceiling {
    some(ceiling) => part_below_ceiling(rest, ceiling - deductible - copay, percent)
    none => rest
  }

  coinsurance = percentage(shared, percent)
  beyond_ceiling = rest - shared
  Split {
    member_pays: deductible + copay + coinsurance,
    insurer_pays: shared - coinsurance + beyond_ceiling,
    deductible,
    copay,
    shared,
    beyond_ceiling,
    coinsurance,
  }
}

pub fn uncovered(amount: Money) -> Split {
  Split { member_pays: amount, insurer_pays: 0, uncovered: amount }
}

fn percentage(amount: Money, percent: Percent) -> Money {
  amount.mul_div(percent, 100, :half_up) else never
}

// Returns how much of `amount` is shared before the member's coinsurance has used up `room`.
fn part_below_ceiling(amount: Money, room: Money, percent: Percent) -> Money {
  if room == 0 { return 0 }
  if percentage(amount, percent) <= room { return amount }

  // It has to be the nearest cent. Rounded up or down, its percentage could miss `room` by a cent.
  room.mul_div(100, percent, :half_up) else never
}
