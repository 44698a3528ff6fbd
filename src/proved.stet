// Rules that compare calls. The functions exist to be proved, and nothing needs to call them.

import ./household { Claim, Household }

// A preview and a post give the same shares, or are refused for the same reason.
pub fn preview_matches_post(take home: Household, next: Claim) -> Bool {
  claim result

  previewed = home.preview(next) catch reason {
    _ = home.post(next) catch other { return other == reason }
    return false
  }

  posted = home.post(next) catch _ { return false }
  posted == previewed
}

// No member's claim charges more than the family was told that it had left. So once the family's
// deductible is reported as met, nobody pays toward it.
pub proof fn family_is_never_charged_more_than_quoted(home: Household, next: Claim) {
  claim if home.preview(next) returns shares {
    quoted = home.family_remaining(next.network)
    shares.deductible <= quoted.deductible
      and if quoted.ceiling is some(left) { shares.member_pays - shares.uncovered <= left }
  }
}

// What the family has left never goes up, in any network, so what's met stays met.
pub fn family_remaining_never_rises(take home: Household, next: Claim, label: Str) -> Bool {
  claim result

  before = home.family_remaining(label) catch _ { return true }
  _ = home.post(next) catch _ {}
  after = home.family_remaining(label) catch _ { return false }
  after.deductible <= before.deductible and (after.ceiling else 0) <= (before.ceiling else 0)
}
