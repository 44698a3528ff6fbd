// Folds a household's claims for one plan year. This is the module that callers start from.

must not panic

import time { Date }
import ./counters { Counters }
import ./split { Split }
import ./terms { Money, Terms }

// One year of a plan, with the terms for each network label.
pub data Plan { from: Date, through: Date, networks: Map<Text, Terms> }
  where from <= through, "the plan year ends before it starts"

// A time when someone is a member. Both of its days are included.
pub data Membership { from: Date, through: Date? = none }
  where from <= (through else from), "the membership ends before it starts"

pub data Claim { member: Text, date: Date, network: Text, amount: Money }

pub data Entry { filed: Claim, split: Split }

// A claim that's refused has no shares at all. Calling it uncovered would bill the member in full
// for what is most likely a typing mistake, or a claim on another year's plan.
pub table Refusal   | message: Str {
  unknown_member    | "the household has no such member"
  unknown_network   | "the plan has no such network"
  outside_plan_year | "its date is outside the plan year"
  too_large         | "the family's total would be too large to count"
}

pub type Household {
  pub readonly from: Date,
  pub readonly through: Date,
  pub readonly members: Map<Text, List<Membership>>,  // someone who rejoins has several
  pub readonly networks: Map<Text, Counters>,
  pub readonly entries: List<Entry> = [],  // in the order that they were posted
}

pub fn Household.new(plan: Plan, take members: Map<Text, List<Membership>>) -> Household {
  var networks = Map<Text, Counters>()
  for label, network_terms in plan.networks { networks[label] = Counters.new(network_terms) }
  Household { from: plan.from, through: plan.through, members, networks }
}

pub fn Household.covers(self, member: Str, date: Date) -> Bool {
  memberships = @members.get(member) else return false
  memberships.any(span => span.from <= date <= (span.through else date))
}

fn Household.refusal(self, next: Claim) -> Refusal? {
  if not @members.has(next.member) { return :unknown_member }
  if not @networks.has(next.network) { return :unknown_network }
  if not (@from <= next.date <= @through) { return :outside_plan_year }
  none
}

// Returns what `post` would, and changes nothing.
pub fn Household.preview(self, next: Claim) -> Split {
  if @refusal(next) is some(reason) { fail reason }
  if not @covers(next.member, next.date) { return split.uncovered(next.amount) }
  @networks[next.network].preview(next.member, next.amount) catch _ { fail Refusal.too_large }
}

// Splits a claim, and counts what the member pays toward their own and the family's thresholds.
pub fn Household.post(edit self, next: Claim) -> Split {
  if @refusal(next) is some(reason) { fail reason }
  shares = if @covers(next.member, next.date) {
    @networks[next.network].add(next.member, next.amount) catch _ { fail Refusal.too_large }
  } else {
    split.uncovered(next.amount)
  }

  @entries.push(Entry { filed: next, split: shares })
  shares
}
