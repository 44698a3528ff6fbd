// Reads a plan and a household from JSON. Unknown names are refused, since a misspelled "ceiling"
// or "through" would otherwise mean that there is none.

must not panic

import json { Json }
import time { Date }
import unicode
import ./household { Claim, Credit, Household, Membership, Plan }

data HouseholdFile {
  members: Map<Text, List<Membership>>,
  credits_for: Date? = none,  // the first day of the plan year that the credits are for
  credits: List<Credit> = [],
  claims: List<Claim> = [],
}

HouseholdFile is Json

// `path` is a place in the JSON, such as claims[2].amount. It's empty for the file as a whole.
pub data InvalidInput { path: Text, reason: Text }

pub InvalidInput is Shown {
  fn text(self) -> Text {
    if @path.is_empty() { @reason } else { "{@path}: {@reason}" }
  }
}

fn decode<T: Json + Owned>(source: [u8]) -> T {
  json.decode_strict<T>(source) catch e { fail InvalidInput { path: e.path, reason: "{e.reason}" } }
}

pub fn read_plan(source: [u8]) -> Plan {
  claim if succeeds { json.means_strictly(json.unmarked(source), result) }
  claim every plan: Plan {
    if is_utf8(json.unmarked(source)) and json.means_strictly(json.unmarked(source), plan) {
      succeeds
    }
  }

  decode<Plan>(source)
}

// Counts the credits and then posts the claims, in the order that they're listed. One that's
// refused fails the whole household, because every share after it could be wrong.
pub fn read_household(plan: Plan, source: [u8]) -> Household {
  claim if succeeds {
    any file: HouseholdFile {
      json.means_strictly(json.unmarked(source), file)
        and holds_exactly(result, plan, file)
        and has_no_stale_credit(result, file)
    }
  }

  claim if succeeds { are_told_apart(result.members) }

  claim if decode<HouseholdFile>(source) returns file {
    if are_told_apart(file.members) and is_countable(plan, file) { succeeds }
  }

  file = decode<HouseholdFile>(source)
  check_names(file.members)
  check_credits_for(plan, file)

  spec listed = file
  spec credited = listed.credits.sum(credit => credit.amount.units)
  var home = Household.with_credits(plan, file.members, file.credits) catch refused {
    fail InvalidInput { path: "credits[{refused.index}]", reason: refused.reason.message }
  }

  for index, next in file.claims {
    invariant home.entries.map(entry => entry.filed) == listed.claims[..index]
    invariant home.credits.map(entry => entry.reported) == listed.credits
    invariant identical(home.members, listed.members) and is_under(home, plan)
    invariant every _, network in home.networks {
      network.family.total.units
        <= credited + listed.claims[..index].sum(filed => filed.amount.units)
    }

    // In a countable file, the family's total has room for the whole of this claim.
    prove listed.claims[..index].sum(filed => filed.amount.units) + next.amount.units
      <= listed.claims.sum(filed => filed.amount.units)
    prove if is_countable(plan, listed) {
      home.networks.has(next.network)
        and home.networks[next.network].family.total.checked_add(next.amount) is not none
    }

    _ = home.post(next) catch refusal {
      fail InvalidInput { path: "claims[{index}]", reason: refusal.message }
    }
  }

  home
}

// Someone who's listed under two names that look alike would pay two deductibles.
fn check_names(members: Map<Text, List<Membership>>) {
  claim succeeds == are_told_apart(members)

  var seen = Set<Text>()
  for name, _ in members {
    invariant every key in seen {
      any one, _ in members { not _rest.has(one) and appearance(one) == key }
    }

    invariant every one, _ in members { _rest.has(one) or seen.has(appearance(one)) }
    invariant every one, _ in members {
      every other, _ in members {
        _rest.has(one) or _rest.has(other) or one == other or appearance(one) != appearance(other)
      }
    }

    if not seen.add(appearance(name)) {
      fail InvalidInput { path: "members", reason: "two names look alike: \"{name}\"" }
    }
  }
}

spec fn are_told_apart(members: Map<Text, List<Membership>>) -> Bool {
  every one, _ in members {
    every other, _ in members { one == other or appearance(one) != appearance(other) }
  }
}

// Invisible characters go first, since one can hide a space from `trim` or an accent from `nfc`.
// `unicode.name_key` won't do, as it keeps them and ignores case.
fn appearance(name: Str) -> Text {
  var visible = ""
  for c in name.chars {
    if not unicode.is_default_ignorable(c) { visible.push_char(c) }
  }

  unicode.nfc(unicode.trim(visible))
}

// A credit has no date, so last year's would otherwise count again once the plan is renewed.
fn check_credits_for(plan: Plan, file: HouseholdFile) {
  if file.credits.is_empty() { return }
  first_day = file.credits_for
    else fail InvalidInput { path: "credits_for", reason: "is needed when credits are listed" }

  if first_day != plan.from {
    fail InvalidInput { path: "credits_for", reason: "the credits are for another plan year" }
  }
}

// The file's members, and its credits and claims in its order, with none added, dropped or changed.
spec fn holds_exactly(home: Household, plan: Plan, file: HouseholdFile) -> Bool {
  home.entries.map(entry => entry.filed) == file.claims
    and home.credits.map(entry => entry.reported) == file.credits
    and identical(home.members, file.members)
    and is_under(home, plan)
}

// A file's credits count only in the plan year that it names.
spec fn has_no_stale_credit(home: Household, file: HouseholdFile) -> Bool {
  home.credits.is_empty() or file.credits_for == home.from
}

spec fn is_under(home: Household, plan: Plan) -> Bool {
  home.from == plan.from
    and home.through == plan.through
    and every label: Text { home.networks.get(label)?.terms == plan.networks.get(label) }
}

// Every claim is for one of the members, in a network and the year of the plan, with no service or
// one that the plan lists. Every credit is for a member, a network and that year too, and together
// the credits and the claims aren't above the largest amount.
spec fn is_countable(plan: Plan, file: HouseholdFile) -> Bool {
  credited = file.credits.sum(credit => credit.amount.units)
  claimed = file.claims.sum(filed => filed.amount.units)
  are_credits_known = every credit in file.credits {
    file.members.has(credit.member) and plan.networks.has(credit.network)
  }

  are_credits_current = file.credits.is_empty() or file.credits_for == plan.from
  are_claims_valid = every filed in file.claims {
    file.members.has(filed.member)
      and plan.networks.has(filed.network)
      and plan.from <= filed.date <= plan.through
      and if filed.service is some(name) {
        any _, listed in plan.networks { listed.services.has(name) }
      }
  }

  credited + claimed <= Int.max_value()
    and are_credits_known
    and are_credits_current
    and are_claims_valid
}
