// The two lines in `status` that give the family's progress in a network.

part of report

const all_met_ending = ", but every member has met their own"
const unchargeable_ending = ", but no member can be charged it"

// `counted` is the members who could be charged what the family has left.
fn family_deductible(network: Counters, counted: [Text]) -> Text {
  spec progress =
    "({money(network.family.deductible)} of {money(network.terms.deductible.family)} paid)"

  spec has_ending = counted.size > 0
    and every member in counted { is_own_deductible_met(network, member) }

  spec is_unchargeable = counted.size > 0 and every member in counted {
    is_own_deductible_met(network, member) or is_own_ceiling_met(network, member)
  }

  claim if is_family_deductible_met(network) {
    result == "met {progress}"
  } else if is_family_ceiling_met(network) {
    result == "not met, but the ceiling is {progress}"
  } else {
    quoted = network.family_remaining().deductible
    line = "{money(quoted)} left {progress}"
    tail = if has_ending {
      all_met_ending
    } else if is_unchargeable {
      unchargeable_ending
    } else {
      ""
    }

    quoted > 0 and result == "{line}{tail}"
  }

  // No other line can be mistaken for one with an ending.
  claim if result.ends_with(all_met_ending) { has_ending }
  claim if result.ends_with(unchargeable_ending) { is_unchargeable }

  paid = network.family.deductible
  limit = network.terms.deductible.family
  left = network.family_remaining().deductible
  state = if left == 0 and paid < limit { "not met, but the ceiling is" } else { left_or_met(left) }
  own_limit = network.terms.deductible.individual
  is_all_met =
    needs_ending(left, counted, member => network.paid_by(member).deductible == own_limit)
  ending = if is_all_met {
    all_met_ending
  } else if needs_ending(left, counted, member => network.remaining_for(member).deductible == 0) {
    unchargeable_ending
  } else {
    ""
  }

  "{state} ({money(paid)} of {money(limit)} paid){ending}"
}

fn family_ceiling(network: Counters, counted: [Text]) -> Text {
  spec total = network.family.total
  spec has_ending = counted.size > 0
    and every member in counted { is_own_ceiling_met(network, member) }

  claim match network.terms.ceiling {
    none => result == "none ({money(total)} paid)"
    some(most) if total >= most.family =>
      result == "met ({money(total)} of {money(most.family)} paid)"
    some(most) => {
      line = "{money(most.family - total)} left ({money(total)} of {money(most.family)} paid)"
      result == if has_ending { "{line}{all_met_ending}" } else { line }
    }
  }

  // No other line can be mistaken for one with the ending.
  claim if result.ends_with(all_met_ending) { has_ending }

  paid = money(network.family.total)
  if network.terms.ceiling is some(limit) and network.family_remaining().ceiling is some(left) {
    is_all_met =
      needs_ending(left, counted, member => network.paid_by(member).total == limit.individual)
    ending = if is_all_met { all_met_ending } else { "" }
    return "{left_or_met(left)} ({paid} of {money(limit.family)} paid){ending}"
  }

  "none ({paid} paid)"
}

fn left_or_met(left: Money) -> Text {
  if left == 0 { "met" } else { "{money(left)} left" }
}

// An amount that no member can be charged isn't called met, since someone who joins would owe it.
fn needs_ending(left: Money, counted: [Text], owes_none: fn(Str) -> Bool) -> Bool {
  left > 0 and not counted.is_empty() and counted.all(member => owes_none(member))
}
