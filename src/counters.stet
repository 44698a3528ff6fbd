// The personal and family counters of one network.

must not panic

import ./split { Remaining, Split }
import ./terms { Money, Service, Terms }

// What has been paid on covered claims, or counted from credits.
pub data Paid {
  deductible: Money = 0,
  total: Money = 0,  // the deductible, copays and coinsurance, which all count toward the ceiling
}

// The family's total would no longer fit in a Money. Only a network with no ceiling gets that far.
pub data TotalTooLarge {}

pub type Counters {
  pub readonly terms: Terms,
  pub readonly family: Paid = Paid {},
  by_member: Map<Text, Paid> = Map(),
  // by member and service, for those that have `visits`
  visits_used: Map<(Text, Text), Int> = Map(),
}
  // No deductible is overpaid.
  claim @family.deductible <= @terms.deductible.family
  claim every _, paid in @by_member { paid.deductible <= @terms.deductible.individual }

  // No ceiling is passed.
  claim if @terms.ceiling is some(ceiling) {
    @family.total <= ceiling.family
      and every _, paid in @by_member { paid.total <= ceiling.individual }
  }

  // The family's counters hold what all its members have ever paid.
  claim @family.deductible == @by_member.values().sum(paid => paid.deductible)
  claim @family.total == @by_member.values().sum(paid => paid.total)

  // Nobody has used more visits than a service has.
  claim every key, used in @visits_used {
    @terms.services.get(key.1) is some(service)
      and service.visits is some(visits)
      and 1 <= used <= visits
  }

pub fn Counters.new(terms: Terms) -> Counters {
  claim identical(result.terms, terms) and result.family == Paid {}
  claim every member: Text { result.paid_by(member) == Paid {} }
  claim every member: Text {
    every name: Text {
      is_visits_left(result.visits_left(member, name), terms, name, 0)
    }
  }

  Counters { terms }
}

pub fn Counters.paid_by(self, member: Str) -> Paid { @by_member.get(member) else Paid {} }

// The most that this member can still be charged.
pub fn Counters.remaining_for(self, member: Str) -> Remaining {
  // Each amount can be paid in full, and one more cent would pass a threshold.
  claim (result.ceiling is none) == (@terms.ceiling is none)
  claim if result.ceiling is some(left) {
    not @passes_ceiling(member, left.units) and @passes_ceiling(member, left.units + 1)
  }

  spec cents = result.deductible.units
  claim not @passes_deductible(member, cents) and not @passes_ceiling(member, cents)
  claim @passes_deductible(member, cents + 1) or @passes_ceiling(member, cents + 1)

  paid = @paid_by(member)
  ceiling = @terms.ceiling.map(limit => {
    min(limit.individual - paid.total, limit.family - @family.total)
  })

  limit = @terms.deductible
  deductible = min(limit.individual - paid.deductible, limit.family - @family.deductible)
  remaining_within(deductible, ceiling)
}

spec fn Counters.passes_deductible(self, member: Str, more_cents: Int) -> Bool {
  @paid_by(member).deductible.units + more_cents > @terms.deductible.individual.units
    or @family.deductible.units + more_cents > @terms.deductible.family.units
}

spec fn Counters.passes_ceiling(self, member: Str, more_cents: Int) -> Bool {
  ceiling = @terms.ceiling else return false
  @paid_by(member).total.units + more_cents > ceiling.individual.units
    or @family.total.units + more_cents > ceiling.family.units
}

// The most that the whole family can still be charged, by the family's thresholds alone.
pub fn Counters.family_remaining(self) -> Remaining {
  claim is_left_for_family(result, @terms, @family.deductible.units, @family.total.units)

  // No member is told that they have more left than the family has.
  claim every member: Text {
    own = @remaining_for(member)
    own.deductible <= result.deductible and (own.ceiling else 0) <= (result.ceiling else 0)
  }

  remaining_within(
    @terms.deductible.family - @family.deductible,
    @terms.ceiling.map(limit => limit.family - @family.total),
  )
}

// After these payments, in cents, each amount in `left` can be paid in full, and one more cent
// would pass a threshold of the family's.
pub spec fn is_left_for_family(left: Remaining, terms: Terms, deductible: Int, total: Int) -> Bool {
  deductible_after = deductible + left.deductible.units
  meets_deductible = deductible_after == terms.deductible.family.units
  ceiling = terms.ceiling else return left.ceiling is none and meets_deductible
  to_ceiling = left.ceiling else return false
  total + to_ceiling.units == ceiling.family.units
    and deductible_after <= terms.deductible.family.units
    and left.deductible <= to_ceiling
    and (meets_deductible or left.deductible == to_ceiling)
}

// A ceiling can be met before a deductible is, and then the rest of that is never owed.
fn remaining_within(deductible: Money, ceiling: Money?) -> Remaining {
  Remaining { deductible: min(deductible, ceiling else deductible), ceiling }
}

// How many more of the member's claims get this service's terms, or none if there's no limit. It's
// 0 if the network doesn't list the service.
pub fn Counters.visits_left(self, member: Str, name: Str) -> Int? {
  service = @terms.services.get(name) else return 0
  service.visits.map(visits => visits - (@visits_used.get((member, name)) else 0))
}

// `left` is exact for a member who has made this many visits, including any past the limit.
pub spec fn is_visits_left(left: Int?, terms: Terms, name: Str, made: Int) -> Bool {
  service = terms.services.get(name) else return left == 0
  visits = service.visits else return left is none
  left is some(count) and count == max(visits - made, 0)
}

// Whether a claim gets the terms of the service that it names, or else why not.
internal type Eligibility = eligible(Service) | not_listed | no_visits_left

// Decides that for the member's next covered claim.
internal fn Counters.eligibility(self, member: Str, name: Str) -> Eligibility {
  service = @terms.services.get(name) else return :not_listed
  if @visits_left(member, name) == 0 { :no_visits_left } else { :eligible(service) }
}

// The terms that the member's next covered claim gets if it names this service, or names none.
internal fn Counters.terms_for(self, member: Str, service: Str?) -> Service {
  name = service else return @terms.ordinary()
  match @eligibility(member, name) {
    :eligible(listed) => listed
    :not_listed | :no_visits_left => @terms.ordinary()
  }
}

// Splits the member's next covered claim, without counting it.
pub fn Counters.preview(self, member: Str, amount: Money, service: Str? = none) -> Split
    fails TotalTooLarge {
  claim if succeeds {
    result.adds_up_to(amount)
      and result.follows(amount, @remaining_for(member), @terms_for(member, service))
  }

  // The claim is cut just where `covered` cuts it, so that function's claims hold here too.
  claim if succeeds {
    result == split.covered(amount, @remaining_for(member), @terms_for(member, service))
  }

  // Nobody pays toward a deductible once their own or the family's is met.
  spec is_met = @paid_by(member).deductible >= @terms.deductible.individual
    or @family.deductible >= @terms.deductible.family

  claim if succeeds and is_met { result.deductible == 0 }
  claim fails == @would_overflow(member, amount, service)
  claim if fails {
    @terms.ceiling is none and @family.total.checked_add(amount) is none
  }

  next = split.covered(amount, @remaining_for(member), @terms_for(member, service))
  if @family.total.checked_add(next.member_pays) is none { fail TotalTooLarge {} }
  next
}

// What the member owes on this claim would take the family's total past the largest amount.
pub spec fn Counters.would_overflow(self, member: Str, amount: Money, service: Str?) -> Bool {
  owed = split.cents_owed(amount, @remaining_for(member), @terms_for(member, service))
  @family.total.units + owed > Int.max_value()
}

// Splits the member's next covered claim, and counts what they pay and any visit that it uses.
pub fn Counters.add(edit self, member: Str, amount: Money, service: Str? = none) -> Split
    fails TotalTooLarge {
  claim identical(@terms, old @terms)
  claim if fails { identical(self, old self) }
  claim if succeeds {
    result == (old self).preview(member, amount, service)
      and @family.is_after(old @family, result)
      and @paid_by(member).is_after((old self).paid_by(member), result)
  }

  claim every other: Text {
    other == member or @paid_by(other) == (old self).paid_by(other)
  }

  // A claim above 0.00 uses one of its member's visits for its service, if any is left.
  claim every other: Text {
    every name: Text {
      before = (old self).visits_left(other, name)
      is_visit = succeeds and other == member and service == name and amount > 0
      if is_visit and before is some(left) and left > 0 {
        @visits_left(other, name) is some(after) and after == left - 1
      } else {
        @visits_left(other, name) == before
      }
    }
  }

  next = @preview(member, amount, service)
  paid = Paid { deductible: next.deductible, total: next.member_pays }
  @by_member[member] = @paid_by(member).plus(paid)
  @family = @family.plus(paid)
  if amount > 0
      and service is some(name)
      and @visits_left(member, name) is some(left)
      and left > 0 {
    @visits_used.increment((member, name))
  }

  next
}

// Counts deductible that the member paid under an earlier plan, and returns how much of it counted.
// That plan's deductible may have been higher, so anything above what's left counts toward nothing.
internal fn Counters.credit(edit self, member: Str, amount: Money) -> Money {
  // Credits come before claims, so there's room in the totals for whatever a deductible has left.
  proved require @family.total == @family.deductible
  proved require @paid_by(member).total == @paid_by(member).deductible

  // All of it counts, unless that would overpay the member's or the family's deductible, or pass
  // the member's ceiling.
  spec own = (old self).paid_by(member)
  spec limit = (old @terms).deductible
  spec own_room = limit.individual.units - own.deductible.units
  spec family_room = limit.family.units - (old @family).deductible.units
  spec fitting = min(amount.units, min(own_room, family_room))
  claim result.units == match (old @terms).ceiling {
    some(ceiling) => min(fitting, ceiling.individual.units - own.total.units)
    none => fitting
  }

  claim @family.is_credited(old @family, result) and @paid_by(member).is_credited(own, result)
  claim every other: Text {
    other == member or @paid_by(other) == (old self).paid_by(other)
  }

  claim identical(self, Counters { ..old self, family: @family, by_member: @by_member })

  counted = min(amount, @remaining_for(member).deductible)
  paid = Paid { deductible: counted, total: counted }
  @by_member[member] = @paid_by(member).plus(paid)
  @family = @family.plus(paid)
  counted
}

pub spec fn Paid.is_credited(self, before: Paid, counted: Money) -> Bool {
  @deductible == before.deductible + counted and @total == before.total + counted
}

pub spec fn Paid.is_after(self, before: Paid, counted: Split) -> Bool {
  @deductible == before.deductible + counted.deductible
    and @total == before.total + counted.member_pays
}

fn Paid.plus(self, more: Paid) -> Paid {
  proved require @deductible.checked_add(more.deductible) is not none
  proved require @total.checked_add(more.total) is not none

  Paid { deductible: @deductible + more.deductible, total: @total + more.total }
}
