// The report of `status`, with its table of members for each network.

part of report

pub fn status(home: Household) -> Text {
  // The family's lines go by just the members who are covered on some day of the plan year.
  claim before family_deductible(_, members) { members == home.members_in_year() }
  claim before family_ceiling(_, members) { members == home.members_in_year() }

  count = home.entries.size.with_noun("claim", "claims")
  var text = "Plan year {home.from} to {home.through}, {count}\n\n"
  text.add(unicode.format_table(coverage_rows(home), []))
  members_in_year = home.members_in_year()
  credited = credit_totals(home.credits)
  for label, network in home.networks {
    text.add("\nNetwork {printf.replace_control_chars(label)}, ")
    text.add("{network.terms.coinsurance_percent}% coinsurance\n")
    text.add("Family deductible: {family_deductible(network, members_in_year)}\n")
    text.add("Family ceiling: {family_ceiling(network, members_in_year)}\n")
    progress = member_rows(network, home.members.keys())
    var alignments: List<unicode.Align> = [:left]
    alignments.grow_to(progress[0].size, :right)
    text.add(unicode.format_table(progress, alignments))
    for member, _ in home.members {
      if credit_line(credited, member, label) is some(line) { text.add(line) }
    }

    for name, service in network.terms.services {
      text.add("Service {printf.replace_control_chars(name)}: {describe_service(service)}\n")
    }
  }

  text
}

fn coverage_rows(home: Household) -> List<List<Text>> {
  claim result.size == 1 + home.members.size
  claim every member, memberships in home.members { result.has([member, describe(memberships)]) }

  var rows: List<List<Text>> = [["Member", "Covered"]]
  for member, memberships in home.members { rows.push([member, describe(memberships)]) }
  rows
}

fn describe(memberships: [Membership]) -> Text {
  // Every period is shown, in the order given.
  claim if memberships.is_empty() {
    result == "never"
  } else {
    result == memberships.map(period).join(", ")
  }

  if memberships.is_empty() { return "never" }
  memberships.map(period).join(", ")
}

fn period(span: Membership) -> Text {
  match span.through {
    some(last) => "{span.from} to {last}"
    none => "from {span.from}"
  }
}

fn member_rows(network: Counters, members: [Text]) -> List<List<Text>> {
  // Below the headings, each member has one row, which has their own amounts.
  claim result.size == 1 + members.size
  claim every index, member in members {
    own: List<Text> = [
      member,
      money(network.paid_by(member).deductible),
      deductible_left(network, member),
      money(network.paid_by(member).total),
      ceiling_left(network, member),
    ]

    result[1 + index] == own + visits_cells(network, member, limited_services(network))
  }

  limited = limited_services(network)
  headings: List<Text> = ["Member", "Deductible paid", "Left", "Total paid", "Left to ceiling"]
  var rows: List<List<Text>> = [headings + limited.map(name => "{name} visits left")]
  for member in members {
    paid = network.paid_by(member)
    amounts: List<Text> = [
      member,
      money(paid.deductible),
      deductible_left(network, member),
      money(paid.total),
      ceiling_left(network, member),
    ]

    rows.push(amounts + visits_cells(network, member, limited))
  }

  rows
}

// An amount, or else the reason that nothing is left.
fn deductible_left(network: Counters, member: Str) -> Text {
  claim if is_own_deductible_met(network, member) {
    result == "met"
  } else if is_family_deductible_met(network) {
    result == "family met"
  } else if is_own_ceiling_met(network, member) or is_family_ceiling_met(network) {
    result == "ceiling met"
  } else {
    quoted = network.remaining_for(member).deductible
    quoted > 0 and result == money(quoted)
  }

  left = network.remaining_for(member).deductible
  limit = network.terms.deductible
  if left > 0 { return money(left) }
  if network.paid_by(member).deductible == limit.individual { return "met" }
  if network.family.deductible == limit.family { "family met" } else { "ceiling met" }
}

fn ceiling_left(network: Counters, member: Str) -> Text {
  claim if network.terms.ceiling is none {
    result == "no ceiling"
  } else if is_own_ceiling_met(network, member) {
    result == "met"
  } else if is_family_ceiling_met(network) {
    result == "family met"
  } else {
    network.remaining_for(member).ceiling is some(quoted) and quoted > 0 and result == money(quoted)
  }

  left = network.remaining_for(member).ceiling else return "no ceiling"
  if left > 0 { return money(left) }
  is_own_met = network.terms.ceiling?.individual == network.paid_by(member).total
  if is_own_met { "met" } else { "family met" }
}

// The services that have `visits`, in the plan's order.
fn limited_services(network: Counters) -> List<Text> {
  claim every name: Text {
    result.has(name)
      == (network.terms.services.get(name) is some(service) and service.visits is not none)
  }

  network.terms.services.keys().filter(name => network.terms.services[name].visits is not none)
}

fn visits_cells(network: Counters, member: Str, limited: [Text]) -> List<Text> {
  proved require every name in limited { network.visits_left(member, name) is not none }
  claim result.size == limited.size
  claim every index, name in limited {
    network.visits_left(member, name) is some(left) and result[index] == left.with_commas()
  }

  limited.map(name => (network.visits_left(member, name) else never).with_commas())
}

fn describe_service(service: Service) -> Text {
  start = if service.skips_deductible { "skips the deductible" } else { "after the deductible" }
  costs = "{start}, {money(service.copay)} copay, {service.coinsurance_percent}% coinsurance"
  visits = service.visits else return costs
  "{costs}, {visits.with_noun("visit", "visits")} each"
}
