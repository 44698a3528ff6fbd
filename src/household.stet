// Folds a household's claims for one plan year.

must not panic

part household/records, household/proofs

import json { Json }
import time { Date }
import ./counters { Counters }
import ./split { Remaining, Split }
import ./terms { Money, Service, Terms }

pub type Household {
  pub readonly from: Date,
  pub readonly through: Date,
  pub readonly members: Map<Text, List<Membership>>,  // someone who rejoins has several
  pub readonly networks: Map<Text, Counters>,
  pub readonly credits: List<CreditEntry> = [],  // in the order that they were counted
  pub readonly entries: List<Entry> = [],        // in the order that they were posted
}
  claim @from <= @through and is_before_anniversary(@through, @from)
  claim every entry in @entries { entry.split.adds_up_to(entry.filed.amount) }
  claim every entry in @entries { @networks.has(entry.filed.network) }

  // Every claim is for a member and in the plan year, and is uncovered just if they were that day.
  claim every entry in @entries { @from <= entry.filed.date <= @through }
  claim every entry in @entries { entry.agrees_with(@members) }

  // Each credit counts in full, unless less was left of a deductible or its member's ceiling.
  claim every index, credit in @credits {
    @members.has(credit.reported.member)
      and @networks.get(credit.reported.network) is some(network)
      and credit.counted.units
        == credit_cents_due(credit.reported, @credits[..index], network.terms)
  }

  // The family's counters hold every credit, and every covered claim that was posted, whoever has
  // left since.
  claim every label, network in @networks {
    network.family.deductible.units == @family_deductible_in(label)
      and network.family.total.units == @family_spending_in(label)
  }

  // A member's counters hold their own credits and covered claims, and nobody else's.
  claim every label, network in @networks {
    every member: Text {
      network.paid_by(member).deductible.units == @deductible_by(member, label)
        and network.paid_by(member).total.units == @spending_by(member, label)
    }
  }

  // A member's visits left go by their own covered claims above 0.00, in that network.
  claim every label, network in @networks {
    every member: Text {
      every name: Text {
        counters.is_visits_left(
          network.visits_left(member, name),
          network.terms,
          name,
          @visits_by(member, label, name),
        )
      }
    }
  }

pub fn Household.new(plan: Plan, take members: Map<Text, List<Membership>>) -> Household {
  claim result.from == plan.from and result.through == plan.through
  claim identical(result.members, old members) and result.entries.is_empty()
  claim result.credits.is_empty()
  claim every label: Text {
    result.networks.get(label)?.terms == plan.networks.get(label)
  }

  var networks = Map<Text, Counters>()
  for label, network_terms in plan.networks { networks[label] = Counters.new(network_terms) }
  Household { from: plan.from, through: plan.through, members, networks }
}

// Starts a plan year with deductible that was paid under an earlier plan. The credits count in the
// order listed, each up to what's left of its member's deductible and ceiling, and of the family's
// deductible.
pub fn Household.with_credits(
  plan: Plan,
  take members: Map<Text, List<Membership>>,
  credits: [Credit],
) -> Household fails RefusedCredit {
  claim succeeds == every credit in credits {
    (old members).has(credit.member) and plan.networks.has(credit.network)
  }

  // The credit that's named has the fault that's given.
  claim if fails RefusedCredit(refused) {
    credits.get(refused.index) is some(credit)
      and if (old members).has(credit.member) {
        refused.reason is :unknown_network and not plan.networks.has(credit.network)
      } else {
        refused.reason is :unknown_member
      }
  }

  // It holds each credit once, and no claims.
  claim if succeeds {
    result.credits.map(entry => entry.reported) == credits and result.entries.is_empty()
  }

  claim if succeeds {
    result.from == plan.from
      and result.through == plan.through
      and identical(result.members, old members)
      and every label: Text {
        result.networks.get(label)?.terms == plan.networks.get(label)
      }
  }

  var home = Household.new(plan, members)
  for index, credit in credits {
    invariant home.credits.map(entry => entry.reported) == credits[..index]
    invariant every label: Text { home.networks.get(label)?.terms == plan.networks.get(label) }

    home.add_credit(credit) catch reason { fail RefusedCredit { index, reason } }
  }

  home
}

fn Household.add_credit(edit self, credit: Credit) fails Refusal {
  proved require @entries.is_empty()
  claim if not @members.has(credit.member) {
    fails :unknown_member
  } else if not (old @networks).has(credit.network) {
    fails :unknown_network
  } else {
    succeeds
  }

  claim if succeeds {
    @credits.map(entry => entry.reported) == (old @credits).map(entry => entry.reported) + [credit]
  }

  claim identical(self, Household { ..old self, networks: @networks, credits: @credits })
  claim every label: Text {
    @networks.get(label)?.terms == (old @networks).get(label)?.terms
  }

  edit network = @counters_for(credit.member, credit.network)
  counted = network.credit(credit.member, credit.amount)
  @credits.push(CreditEntry { reported: credit, counted })
}

pub fn Household.covers(self, member: Str, date: Date) -> Bool {
  claim result == (@members.get(member) is some(spans) and includes(spans, date))

  memberships = @members.get(member) else return false
  memberships.any(span => span.from <= date <= (span.through else date))
}

// The members who are covered on at least one day of the plan year. That includes those who have
// left during it, since a late claim can still be charged to them.
internal fn Household.members_in_year(self) -> List<Text> {
  claim every member: Text {
    result.has(member) == any date: Date { @from <= date <= @through and @covers(member, date) }
  }

  // A period that overlaps the year covers the later of their two first days.
  prove every member, spans in @members {
    every span in spans {
      day = if span.from < @from { @from } else { span.from }
      if span.from <= @through and @from <= (span.through else @through) {
        @from <= day <= @through and @covers(member, day)
      }
    }
  }

  @members.keys().filter(member => {
    @members[member].any(span => span.from <= @through and @from <= (span.through else @through))
  })
}

// The most that a member can still be charged on covered claims in a network, by their own and the
// family's limits. It doesn't say whether they're still a member, which `covers` does.
pub fn Household.remaining_for(self, member: Str, label: Str) -> Remaining fails Refusal {
  claim succeeds == (@members.has(member) and @networks.has(label))
  claim if succeeds { result == @networks[label].remaining_for(member) }
  claim if fails {
    if @members.has(member) { fails :unknown_network } else { fails :unknown_member }
  }

  @counters_for(member, label).remaining_for(member)
}

// The most that the whole family can still be charged on covered claims in a network, by the
// family's limits alone.
pub fn Household.family_remaining(self, label: Str) -> Remaining fails Refusal {
  claim if @networks.has(label) { succeeds } else { fails :unknown_network }

  // It's exact for the credits and the claims that were posted, and not just for the counters.
  claim if succeeds {
    counters.is_left_for_family(
      result,
      @networks[label].terms,
      @family_deductible_in(label),
      @family_spending_in(label),
    )
  }

  network = @networks.get(label) else fail Refusal.unknown_network
  network.family_remaining()
}

// How many more of a member's claims in a network get a service's terms, or none if there's no
// limit. It's 0 if only another network lists the service.
pub fn Household.visits_left(self, member: Str, label: Str, service: Str) -> Int? fails Refusal {
  spec is_listed = any _, network in @networks { network.terms.services.has(service) }
  claim succeeds == (@members.has(member) and @networks.has(label) and is_listed)
  claim if succeeds {
    counters.is_visits_left(
      result,
      @networks[label].terms,
      service,
      @visits_by(member, label, service),
    )
  }

  network = @counters_for(member, label)
  if not @has_service(service) { fail Refusal.unknown_service }
  network.visits_left(member, service)
}

// Whether any network lists the service.
fn Household.has_service(self, name: Str) -> Bool {
  @networks.any((_, network) => network.terms.services.has(name))
}

// The counters of a network, for a member. An unknown member is refused before an unknown network.
fn Household.counters_for(self, member: Str, label: Str) -> edit Counters fails Refusal {
  if not @members.has(member) { fail Refusal.unknown_member }
  @networks.get(label) else fail Refusal.unknown_network
}

// Refuses a claim for its first fault, unless that's a total that would be too large.
fn Household.check_claim(self, next: Claim) fails Refusal {
  _ = @counters_for(next.member, next.network)
  if next.service is some(name) and not @has_service(name) { fail Refusal.unknown_service }
  if not (@from <= next.date <= @through) { fail Refusal.outside_plan_year }
}

// Returns what `post` would, and changes nothing.
pub fn Household.preview(self, next: Claim) -> Split fails Refusal {
  claim if succeeds { result.adds_up_to(next.amount) }

  // It's refused exactly when there's a reason to, and the reason that it gives is true.
  claim if succeeds {
    every reason: Refusal { not @has_reason(next, reason) }
  }

  claim if fails Refusal(reason) { @has_reason(next, reason) }

  // It's too large only if the whole of it wouldn't fit in the family's total.
  claim if fails :too_large {
    @networks[next.network].family.total.checked_add(next.amount) is none
  }

  claim if succeeds and not @covers(next.member, next.date) { result.uncovered == next.amount }
  claim if succeeds and @covers(next.member, next.date) {
    result == @networks[next.network].preview(next.member, next.amount, next.service)
  }

  // It gets its service's terms exactly when the network lists them and the member has a visit
  // left.
  claim if succeeds and @covers(next.member, next.date) {
    network = @networks[next.network]
    result == split.covered(
      next.amount,
      network.remaining_for(next.member),
      @terms_due(next, network.terms),
    )
  }

  @check_claim(next)
  if not @covers(next.member, next.date) { return split.uncovered(next.amount) }
  @networks[next.network].preview(next.member, next.amount, next.service) catch _ {
    fail Refusal.too_large
  }
}

// Splits a claim, and counts what the member pays toward their own and the family's thresholds.
pub fn Household.post(edit self, next: Claim) -> Split fails Refusal {
  claim if fails { identical(self, old self) }
  claim if fails Refusal(reason) { (old self).has_reason(next, reason) }
  claim if succeeds {
    result == (old self).preview(next)
      and @entries == old @entries + [Entry { filed: next, split: result }]
  }

  // The plan, the memberships and the credits stay as they were.
  claim identical(self, Household { ..old self, networks: @networks, entries: @entries })
  claim every label: Text {
    @networks.get(label)?.terms == (old @networks).get(label)?.terms
  }

  @check_claim(next)
  shares = if @covers(next.member, next.date) {
    @networks[next.network].add(next.member, next.amount, next.service) catch _ {
      fail Refusal.too_large
    }
  } else {
    split.uncovered(next.amount)
  }

  @entries.push(Entry { filed: next, split: shares })
  shares
}
