// Rules that compare calls. The functions exist to be proved, and nothing needs to call them.

import ./household { Claim, Household }
import ./split { Split }

// A preview and a post give the same shares, or are refused for the same reason.
pub fn preview_matches_post(take home: Household, next: Claim) -> Bool {
  claim result

  previewed = home.preview(next) catch reason {
    _ = home.post(next) catch other { return other == reason }
    return false
  }

  posted = home.post(next) catch _ { return false }
  posted == previewed
}

// No member's claim charges more than the family was told that it had left. So once the family's
// deductible is reported as met, nobody pays toward it.
pub proof fn family_is_never_charged_more_than_quoted(home: Household, next: Claim) {
  claim if home.preview(next) returns shares {
    quoted = home.family_remaining(next.network)
    shares.deductible <= quoted.deductible
      and if quoted.ceiling is some(left) { shares.member_pays - shares.uncovered <= left }
  }
}

// What the family has left never goes up, in any network, so what's met stays met.
pub fn family_remaining_never_rises(take home: Household, next: Claim, label: Str) -> Bool {
  claim result

  before = home.family_remaining(label) catch _ { return true }
  _ = home.post(next) catch _ {}
  after = home.family_remaining(label) catch _ { return false }
  after.deductible <= before.deductible and (after.ceiling else 0) <= (before.ceiling else 0)
}

// Posting a claim adds none of its copay or coinsurance to anyone's deductible, in any network, and
// nothing at all if it skips the deductible.
pub fn post_spares_deductibles(
  edit home: Household,
  next: Claim,
  member: Str,
  label: Str,
) -> Split {
  require home.networks.has(label)

  spec before = (old home).networks[label]
  claim if succeeds {
    skips = (old home).terms_due(next, (old home).networks[next.network].terms).skips_deductible
    most = if skips {
      0
    } else {
      result.member_pays.units - result.copay.units - result.coinsurance.units
    }

    after = home.networks[label]
    after.family.deductible.units - before.family.deductible.units <= most
      and after.paid_by(member).deductible.units - before.paid_by(member).deductible.units <= most
  }

  home.post(next)
}

// Once a member has made a service's visits, naming it changes nothing about what they pay.
pub proof fn visits_run_out(home: Household, next: Claim, name: Text) {
  require next.service == name

  claim if home.preview(next) returns shares {
    visits = home.networks[next.network].terms.services.get(name)?.visits
    if visits is some(most) and home.visits_by(next.member, next.network, name) >= most {
      shares.copay == 0 and shares == home.preview(Claim { ..next, service: none })
    }
  }
}
