// A rule that compares two calls. The function exists to be proved, and nothing needs to call it.

import ./household { Claim, Household }

// A preview and a post give the same shares, or are refused for the same reason.
pub fn preview_matches_post(take home: Household, next: Claim) -> Bool {
  claim result

  previewed = home.preview(next) catch reason {
    _ = home.post(next) catch other { return other == reason }
    return false
  }

  posted = home.post(next) catch _ { return false }
  posted == previewed
}
