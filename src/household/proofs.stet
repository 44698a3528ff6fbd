// What's proved of every household, and the terms that its claims use. None of this is built, and
// it's kept apart from the code that it checks so that one slip can't change both.

part of household

// What the credits count for and the posted claims charge, added up, never passes a threshold.
pub proof fn no_threshold_is_passed(home: Household, member: Text, label: Text) {
  require home.networks.has(label)

  spec limits = home.networks[label].terms
  claim home.deductible_by(member, label) <= limits.deductible.individual.units
  claim home.family_deductible_in(label) <= limits.deductible.family.units
  claim if limits.ceiling is some(ceiling) {
    home.spending_by(member, label) <= ceiling.individual.units
      and home.family_spending_in(label) <= ceiling.family.units
  }
}

// No claims but a household's entries count toward its thresholds, and no two are a year apart.
pub proof fn no_claims_are_a_year_apart(home: Household) {
  claim every one in home.entries {
    every other in home.entries { is_before_anniversary(other.filed.date, one.filed.date) }
  }
}

// Whether `date` comes before the first anniversary of `start`. That of 29 February is 1 March.
spec fn is_before_anniversary(date: Date, start: Date) -> Bool {
  (month, day) = if start.month == 2 and start.day == 29 {
    (3, 1)
  } else {
    (start.month, start.day)
  }

  date.year <= start.year
    or date.year == start.year + 1
      and (date.month < month or date.month == month and date.day < day)
}

spec fn Entry.agrees_with(self, members: Map<Text, List<Membership>>) -> Bool {
  spans = members.get(@filed.member) else return false
  if includes(spans, @filed.date) {
    @split.uncovered == 0
  } else {
    @split.uncovered == @filed.amount
  }
}

spec fn includes(spans: [Membership], date: Date) -> Bool {
  any span in spans {
    not (date < span.from) and not (span.through is some(last) and last < date)
  }
}

spec fn counted_in(credits: [CreditEntry], label: Str) -> Int {
  credits.sum(credit => if credit.reported.network == label { credit.counted.units } else { 0 })
}

pub spec fn counted_for(credits: [CreditEntry], member: Str, label: Str) -> Int {
  credits.sum(credit => {
    is_own = credit.reported.member == member and credit.reported.network == label
    if is_own { credit.counted.units } else { 0 }
  })
}

// The cents that a credit counts for, after these others.
spec fn credit_cents_due(credit: Credit, earlier: [CreditEntry], listed: Terms) -> Int {
  paid = counted_for(earlier, credit.member, credit.network)
  own = listed.deductible.individual.units - paid
  family = listed.deductible.family.units - counted_in(earlier, credit.network)
  fitting = min(credit.amount.units, min(own, family))
  ceiling = listed.ceiling else return fitting
  min(fitting, ceiling.individual.units - paid)
}

spec fn Entry.deductible_in(self, label: Str) -> Int {
  if @filed.network == label { @split.deductible.units } else { 0 }
}

spec fn Entry.spending_in(self, label: Str) -> Int {
  if @filed.network == label { @split.member_pays.units - @split.uncovered.units } else { 0 }
}

spec fn Household.family_deductible_in(self, label: Str) -> Int {
  counted_in(@credits, label) + @entries.sum(entry => entry.deductible_in(label))
}

spec fn Household.family_spending_in(self, label: Str) -> Int {
  counted_in(@credits, label) + @entries.sum(entry => entry.spending_in(label))
}

spec fn Household.deductible_by(self, member: Str, label: Str) -> Int {
  claimed =
    @entries.sum(entry => if entry.filed.member == member { entry.deductible_in(label) } else { 0 })
  counted_for(@credits, member, label) + claimed
}

spec fn Household.spending_by(self, member: Str, label: Str) -> Int {
  counted_for(@credits, member, label)
    + @entries.sum(entry => if entry.filed.member == member { entry.spending_in(label) } else { 0 })
}

pub spec fn Household.visits_by(self, member: Str, label: Str, name: Str) -> Int {
  @entries.count(entry => {
    entry.filed.member == member
      and entry.filed.network == label
      and entry.filed.service == name
      and entry.filed.amount > 0
      and entry.split.uncovered == 0
  })
}

// The terms that a covered claim is due in a network, by the claims that were posted before it.
pub spec fn Household.terms_due(self, next: Claim, listed: Terms) -> Service {
  ordinary = Service {
    skips_deductible: false,
    copay: 0,
    coinsurance_percent: listed.coinsurance_percent,
  }

  name = next.service else return ordinary
  service = listed.services.get(name) else return ordinary
  visits = service.visits else return service
  if @visits_by(next.member, next.network, name) < visits { service } else { ordinary }
}

// Whether the reason is true of the claim. Several can be.
pub spec fn Household.has_reason(self, next: Claim, reason: Refusal) -> Bool {
  match reason {
    :unknown_member => not @members.has(next.member)
    :unknown_network => not @networks.has(next.network)
    :unknown_service => next.service is some(name)
      and every _, network in @networks { not network.terms.services.has(name) }
    :outside_plan_year => next.date < @from or @through < next.date
    :too_large => @covers(next.member, next.date)
      and @networks.get(next.network) is some(network)
      and network.would_overflow(next.member, next.amount, next.service)
  }
}
