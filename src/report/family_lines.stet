// The two lines in `status` that give the family's progress in a network.

part of report

// An amount that no member can be charged isn't called met, since someone who joins would owe it.
// Its line gets one of these endings instead.
const all_met_ending = ", but every member has met their own"
const unchargeable_ending = ", but no member can be charged it"

// Here and below, `members` is those who are covered on some day of the plan year.
fn family_deductible(network: Counters, members: [Text]) -> Text {
  spec progress =
    "({money(network.family.deductible)} of {money(network.terms.deductible.family)} paid)"

  spec have_all_met = members.size > 0
    and every member in members { is_own_deductible_met(network, member) }

  spec is_unchargeable = members.size > 0 and every member in members {
    is_own_deductible_met(network, member) or is_own_ceiling_met(network, member)
  }

  claim if is_family_deductible_met(network) {
    result == "met {progress}"
  } else if is_family_ceiling_met(network) {
    result == "not met, but the ceiling is {progress}"
  } else {
    quoted = network.family_remaining().deductible
    line = "{money(quoted)} left {progress}"
    tail = if have_all_met {
      all_met_ending
    } else if is_unchargeable {
      unchargeable_ending
    } else {
      ""
    }

    quoted > 0 and result == "{line}{tail}"
  }

  // No other line can be mistaken for one with an ending.
  claim if result.ends_with(all_met_ending) { have_all_met }
  claim if result.ends_with(unchargeable_ending) { is_unchargeable }

  paid = money(network.family.deductible)
  limit = money(network.terms.deductible.family)
  "{deductible_state(network)} ({paid} of {limit} paid){deductible_ending(network, members)}"
}

fn deductible_state(network: Counters) -> Text {
  left = network.family_remaining().deductible
  is_ended_by_ceiling = left == 0 and network.family.deductible < network.terms.deductible.family
  if is_ended_by_ceiling { "not met, but the ceiling is" } else { left_or_met(left) }
}

// Says why none of the members can be charged the deductible that's left, or else is empty.
fn deductible_ending(network: Counters, members: [Text]) -> Str {
  if network.family_remaining().deductible == 0 or members.is_empty() { return "" }
  own_limit = network.terms.deductible.individual
  if members.all(member => network.paid_by(member).deductible == own_limit) {
    all_met_ending
  } else if members.all(member => network.remaining_for(member).deductible == 0) {
    unchargeable_ending
  } else {
    ""
  }
}

fn family_ceiling(network: Counters, members: [Text]) -> Text {
  spec total = network.family.total
  spec have_all_met = members.size > 0
    and every member in members { is_own_ceiling_met(network, member) }

  claim match network.terms.ceiling {
    none => result == "none ({money(total)} paid)"
    some(most) if total >= most.family =>
      result == "met ({money(total)} of {money(most.family)} paid)"
    some(most) => {
      line = "{money(most.family - total)} left ({money(total)} of {money(most.family)} paid)"
      result == if have_all_met { "{line}{all_met_ending}" } else { line }
    }
  }

  // No other line can be mistaken for one with the ending.
  claim if result.ends_with(all_met_ending) { have_all_met }

  paid = money(network.family.total)
  if network.terms.ceiling is some(limit) and network.family_remaining().ceiling is some(left) {
    ending = ceiling_ending(network, members)
    return "{left_or_met(left)} ({paid} of {money(limit.family)} paid){ending}"
  }

  "none ({paid} paid)"
}

// Says why none of the members can be charged what's left to the ceiling, or else is empty.
fn ceiling_ending(network: Counters, members: [Text]) -> Str {
  limit = network.terms.ceiling else return ""
  if network.family.total == limit.family or members.is_empty() { return "" }
  is_all_met = members.all(member => network.paid_by(member).total == limit.individual)
  if is_all_met { all_met_ending } else { "" }
}

fn left_or_met(left: Money) -> Text {
  if left == 0 { "met" } else { "{money(left)} left" }
}
