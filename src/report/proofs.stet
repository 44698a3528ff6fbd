// What's proved across the reports' functions, and the terms that their claims use. None of this is
// built, and it's kept apart from the code that it checks so that one slip can't change both.

part of report

// Once a family line has an ending, no claim that's accepted is charged any of its amount.
pub proof fn nobody_owes_the_rest(home: Household, next: Claim) {
  claim if home.preview(next) returns shares {
    line = family_deductible(home.networks[next.network], home.members_in_year())
    if line.ends_with(all_met_ending) or line.ends_with(unchargeable_ending) {
      shares.deductible == 0
    }
  }

  claim if home.preview(next) returns shares {
    line = family_ceiling(home.networks[next.network], home.members_in_year())
    if line.ends_with(all_met_ending) { shares.member_pays == shares.uncovered }
  }
}

// A credit's line says how much counted exactly when that's less than was reported. `counted_for`
// is what the household's claims say that a member's counters hold from credits.
pub proof fn credit_line_is_true(home: Household, member: Text, label: Text) {
  spec reported = reported_for(home.credits, member, label)
  spec counted = household.counted_for(home.credits, member, label)
  claim match credit_line(credit_totals(home.credits), member, label) {
    none => reported == 0 and counted == 0
    some(line) => {
      start = "Credit for {printf.replace_control_chars(member)}: {wide_money(i128(reported))}"
      reported > 0
        and if counted == reported {
          line == "{start} from an earlier plan\n"
        } else {
          counted < reported
            and line
              == "{start} from an earlier plan, of which {wide_money(i128(counted))} counts\n"
        }
    }
  }
}

// With these four, claims say when each word is used from what's been paid, and not from what's
// left.
spec fn is_own_deductible_met(network: Counters, member: Str) -> Bool {
  network.paid_by(member).deductible >= network.terms.deductible.individual
}

spec fn is_family_deductible_met(network: Counters) -> Bool {
  network.family.deductible >= network.terms.deductible.family
}

spec fn is_own_ceiling_met(network: Counters, member: Str) -> Bool {
  network.terms.ceiling is some(limit) and network.paid_by(member).total >= limit.individual
}

spec fn is_family_ceiling_met(network: Counters) -> Bool {
  network.terms.ceiling is some(limit) and network.family.total >= limit.family
}

spec fn are_totals_of(totals: Map<(Text, Text), CreditTotal>, credits: [CreditEntry]) -> Bool {
  every member: Text {
    every label: Text {
      total = totals.get((member, label)) else CreditTotal {}
      total.reported == reported_for(credits, member, label)
        and total.counted == household.counted_for(credits, member, label)
    }
  }
}

spec fn reported_for(credits: [CreditEntry], member: Str, label: Str) -> Int {
  credits.sum(entry => {
    is_own = entry.reported.member == member and entry.reported.network == label
    if is_own { entry.reported.amount.units } else { 0 }
  })
}

// A part has one row, or none if it's empty.
spec fn part_rows(name: Str, amount: Money, member_pays: Money) -> [List<Text>] {
  if amount == 0 or member_pays > amount { return [] }
  [[name, money(amount), money(member_pays), money(amount - member_pays)]]
}
