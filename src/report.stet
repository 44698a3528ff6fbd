// Writes a household's progress for someone at a help desk to read out.

import printf
import unicode
import ./counters { Counters }
import ./household { Household, Membership }
import ./terms { Money }

pub fn status(home: Household) -> Text {
  count = home.entries.size.with_noun("claim", "claims")
  var text = "Plan year {home.from} to {home.through}, {count}\n\n"
  var rows: List<List<Text>> = [["Member", "Covered"]]
  for member, memberships in home.members { rows.push([member, describe(memberships)]) }
  text.add(unicode.format_table(rows, []))
  for label, network in home.networks {
    text.add("\nNetwork {printf.replace_control_chars(label)}, ")
    text.add("{network.terms.coinsurance_percent}% coinsurance\n")
    text.add("Family deductible: {family_deductible(network)}\n")
    text.add("Family ceiling: {family_ceiling(network)}\n")
    text.add(member_progress(network, home.members.keys()))
  }

  text
}

fn describe(memberships: [Membership]) -> Text {
  if memberships.is_empty() { return "never" }
  memberships
    .map(span => match span.through {
      some(last) => "{span.from} to {last}"
      none => "from {span.from}"
    })
    .join(", ")
}

fn family_deductible(network: Counters) -> Text {
  paid = network.family.deductible
  limit = network.terms.deductible.family
  left = network.family_remaining().deductible
  state = if left == 0 and paid < limit { "not met, but the ceiling is" } else { left_or_met(left) }
  "{state} ({money(paid)} of {money(limit)} paid)"
}

fn family_ceiling(network: Counters) -> Text {
  paid = money(network.family.total)
  if network.terms.ceiling is some(limit) and network.family_remaining().ceiling is some(left) {
    return "{left_or_met(left)} ({paid} of {money(limit.family)} paid)"
  }

  "none ({paid} paid)"
}

fn left_or_met(left: Money) -> Text {
  if left == 0 { "met" } else { "{money(left)} left" }
}

fn member_progress(network: Counters, members: [Text]) -> Text {
  var rows: List<List<Text>> = [
    ["Member", "Deductible paid", "Left", "Total paid", "Left to ceiling"],
  ]
  for member in members {
    paid = network.paid_by(member)
    rows.push([
      member,
      money(paid.deductible),
      deductible_left(network, member),
      money(paid.total),
      ceiling_left(network, member),
    ])
  }

  unicode.format_table(rows, [:left, :right, :right, :right, :right])
}

// An amount, or else the reason that nothing is left.
fn deductible_left(network: Counters, member: Str) -> Text {
  left = network.remaining_for(member).deductible
  limit = network.terms.deductible
  if left > 0 { return money(left) }
  if network.paid_by(member).deductible == limit.individual { return "met" }
  if network.family.deductible == limit.family { "family met" } else { "ceiling met" }
}

fn ceiling_left(network: Counters, member: Str) -> Text {
  left = network.remaining_for(member).ceiling else return "no ceiling"
  if left > 0 { return money(left) }
  is_own_met = network.terms.ceiling?.individual == network.paid_by(member).total
  if is_own_met { "met" } else { "family met" }
}

fn money(amount: Money) -> Text { amount.text().with_commas() }
