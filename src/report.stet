// Writes a household's progress for someone at a help desk to read out.

must not panic

import printf
import unicode
import ./counters { Counters }
import ./household { Claim, CreditEntry, Entry, Household, Membership }
import ./split
import ./terms { Money, Service }

pub fn status(home: Household) -> Text {
  // The family's lines go by just the members who count.
  claim before family_deductible(_, members) { members == home.members_in_year() }
  claim before family_ceiling(_, members) { members == home.members_in_year() }

  count = home.entries.size.with_noun("claim", "claims")
  var text = "Plan year {home.from} to {home.through}, {count}\n\n"
  text.add(unicode.format_table(coverage_rows(home), []))
  counted = home.members_in_year()
  credited = credit_totals(home.credits)
  for label, network in home.networks {
    text.add("\nNetwork {printf.replace_control_chars(label)}, ")
    text.add("{network.terms.coinsurance_percent}% coinsurance\n")
    text.add("Family deductible: {family_deductible(network, counted)}\n")
    text.add("Family ceiling: {family_ceiling(network, counted)}\n")
    progress = member_rows(network, home.members.keys())
    var alignments: List<unicode.Align> = [:left]
    alignments.grow_to(progress[0].size, :right)
    text.add(unicode.format_table(progress, alignments))
    for member, _ in home.members {
      if credit_line(credited, member, label) is some(line) { text.add(line) }
    }

    for name, service in network.terms.services {
      text.add("Service {printf.replace_control_chars(name)}: {describe_service(service)}\n")
    }
  }

  text
}

fn coverage_rows(home: Household) -> List<List<Text>> {
  claim result.size == 1 + home.members.size
  claim every member, memberships in home.members { result.has([member, describe(memberships)]) }

  var rows: List<List<Text>> = [["Member", "Covered"]]
  for member, memberships in home.members { rows.push([member, describe(memberships)]) }
  rows
}

fn describe(memberships: [Membership]) -> Text {
  // Every period is shown, in the order given.
  claim if memberships.is_empty() {
    result == "never"
  } else {
    result == memberships.map(period).join(", ")
  }

  if memberships.is_empty() { return "never" }
  memberships.map(period).join(", ")
}

fn period(span: Membership) -> Text {
  match span.through {
    some(last) => "{span.from} to {last}"
    none => "from {span.from}"
  }
}

// The claims below say when each word is used, from what's been paid and not from what's left.
spec fn is_own_deductible_met(network: Counters, member: Str) -> Bool {
  network.paid_by(member).deductible >= network.terms.deductible.individual
}

spec fn is_family_deductible_met(network: Counters) -> Bool {
  network.family.deductible >= network.terms.deductible.family
}

spec fn is_own_ceiling_met(network: Counters, member: Str) -> Bool {
  network.terms.ceiling is some(limit) and network.paid_by(member).total >= limit.individual
}

spec fn is_family_ceiling_met(network: Counters) -> Bool {
  network.terms.ceiling is some(limit) and network.family.total >= limit.family
}

const all_met_ending = ", but every member has met their own"
const unchargeable_ending = ", but no member can be charged it"

// `counted` is the members who could be charged what the family has left.
fn family_deductible(network: Counters, counted: [Text]) -> Text {
  spec progress =
    "({money(network.family.deductible)} of {money(network.terms.deductible.family)} paid)"

  spec has_ending = counted.size > 0
    and every member in counted { is_own_deductible_met(network, member) }

  spec is_unchargeable = counted.size > 0 and every member in counted {
    is_own_deductible_met(network, member) or is_own_ceiling_met(network, member)
  }

  claim if is_family_deductible_met(network) {
    result == "met {progress}"
  } else if is_family_ceiling_met(network) {
    result == "not met, but the ceiling is {progress}"
  } else {
    quoted = network.family_remaining().deductible
    line = "{money(quoted)} left {progress}"
    tail = if has_ending {
      all_met_ending
    } else if is_unchargeable {
      unchargeable_ending
    } else {
      ""
    }

    quoted > 0 and result == "{line}{tail}"
  }

  // No other line can be mistaken for one with an ending.
  claim if result.ends_with(all_met_ending) { has_ending }
  claim if result.ends_with(unchargeable_ending) { is_unchargeable }

  paid = network.family.deductible
  limit = network.terms.deductible.family
  left = network.family_remaining().deductible
  state = if left == 0 and paid < limit { "not met, but the ceiling is" } else { left_or_met(left) }
  own_limit = network.terms.deductible.individual
  is_all_met =
    needs_ending(left, counted, member => network.paid_by(member).deductible == own_limit)
  ending = if is_all_met {
    all_met_ending
  } else if needs_ending(left, counted, member => network.remaining_for(member).deductible == 0) {
    unchargeable_ending
  } else {
    ""
  }

  "{state} ({money(paid)} of {money(limit)} paid){ending}"
}

fn family_ceiling(network: Counters, counted: [Text]) -> Text {
  spec total = network.family.total
  spec has_ending = counted.size > 0
    and every member in counted { is_own_ceiling_met(network, member) }

  claim match network.terms.ceiling {
    none => result == "none ({money(total)} paid)"
    some(most) if total >= most.family =>
      result == "met ({money(total)} of {money(most.family)} paid)"
    some(most) => {
      line = "{money(most.family - total)} left ({money(total)} of {money(most.family)} paid)"
      result == if has_ending { "{line}{all_met_ending}" } else { line }
    }
  }

  // No other line can be mistaken for one with the ending.
  claim if result.ends_with(all_met_ending) { has_ending }

  paid = money(network.family.total)
  if network.terms.ceiling is some(limit) and network.family_remaining().ceiling is some(left) {
    is_all_met =
      needs_ending(left, counted, member => network.paid_by(member).total == limit.individual)
    ending = if is_all_met { all_met_ending } else { "" }
    return "{left_or_met(left)} ({paid} of {money(limit.family)} paid){ending}"
  }

  "none ({paid} paid)"
}

// Once a family line has an ending, no claim that's accepted is charged any of its amount.
pub proof fn nobody_owes_the_rest(home: Household, next: Claim) {
  claim if home.preview(next) returns shares {
    line = family_deductible(home.networks[next.network], home.members_in_year())
    if line.ends_with(all_met_ending) or line.ends_with(unchargeable_ending) {
      shares.deductible == 0
    }
  }

  claim if home.preview(next) returns shares {
    line = family_ceiling(home.networks[next.network], home.members_in_year())
    if line.ends_with(all_met_ending) { shares.member_pays == shares.uncovered }
  }
}

fn left_or_met(left: Money) -> Text {
  if left == 0 { "met" } else { "{money(left)} left" }
}

// An amount that no member can be charged isn't called met, since someone who joins would owe it.
fn needs_ending(left: Money, counted: [Text], owes_none: fn(Str) -> Bool) -> Bool {
  left > 0 and not counted.is_empty() and counted.all(member => owes_none(member))
}

fn member_rows(network: Counters, members: [Text]) -> List<List<Text>> {
  // Below the headings, each member has one row, which has their own amounts.
  claim result.size == 1 + members.size
  claim every index, member in members {
    own: List<Text> = [
      member,
      money(network.paid_by(member).deductible),
      deductible_left(network, member),
      money(network.paid_by(member).total),
      ceiling_left(network, member),
    ]

    result[1 + index] == own + visits_cells(network, member, limited_services(network))
  }

  limited = limited_services(network)
  headings: List<Text> = ["Member", "Deductible paid", "Left", "Total paid", "Left to ceiling"]
  var rows: List<List<Text>> = [headings + limited.map(name => "{name} visits left")]
  for member in members {
    paid = network.paid_by(member)
    amounts: List<Text> = [
      member,
      money(paid.deductible),
      deductible_left(network, member),
      money(paid.total),
      ceiling_left(network, member),
    ]

    rows.push(amounts + visits_cells(network, member, limited))
  }

  rows
}

// The services that have `visits`, in the plan's order.
fn limited_services(network: Counters) -> List<Text> {
  claim every name: Text {
    result.has(name)
      == (network.terms.services.get(name) is some(service) and service.visits is not none)
  }

  network.terms.services.keys().filter(name => network.terms.services[name].visits is not none)
}

fn visits_cells(network: Counters, member: Str, limited: [Text]) -> List<Text> {
  proved require every name in limited { network.visits_left(member, name) is not none }
  claim result.size == limited.size
  claim every index, name in limited {
    network.visits_left(member, name) is some(left) and result[index] == left.with_commas()
  }

  limited.map(name => (network.visits_left(member, name) else never).with_commas())
}

// The cents of one member's credits in one network. No threshold limits what's reported, so the sum
// may not fit in a Money.
data CreditTotal { reported: i128 = 0, counted: i128 = 0 }

// The keys are a member and a network.
fn credit_totals(credits: [CreditEntry]) -> Map<(Text, Text), CreditTotal> {
  claim are_totals_of(result, credits)

  var totals = Map<(Text, Text), CreditTotal>()
  for index, entry in credits {
    invariant every _, total in totals {
      0 <= total.reported <= index * Int.max_value()
        and 0 <= total.counted <= index * Int.max_value()
    }

    invariant are_totals_of(totals, credits[..index])

    credit = entry.reported
    edit total = totals.get_or_insert((credit.member, credit.network), CreditTotal {})
    total.reported += credit.amount.units
    total.counted += entry.counted.units
  }

  totals
}

spec fn are_totals_of(totals: Map<(Text, Text), CreditTotal>, credits: [CreditEntry]) -> Bool {
  every member: Text {
    every label: Text {
      total = totals.get((member, label)) else CreditTotal {}
      total.reported == reported_for(credits, member, label)
        and total.counted == household.counted_for(credits, member, label)
    }
  }
}

spec fn reported_for(credits: [CreditEntry], member: Str, label: Str) -> Int {
  credits.sum(entry => {
    is_own = entry.reported.member == member and entry.reported.network == label
    if is_own { entry.reported.amount.units } else { 0 }
  })
}

fn credit_line(totals: Map<(Text, Text), CreditTotal>, member: Str, label: Str) -> Text? {
  total = totals.get((member, label)) else CreditTotal {}
  if total.reported == 0 { return none }
  start = "Credit for {printf.replace_control_chars(member)}: {wide_money(total.reported)}"
  if total.counted == total.reported { return "{start} from an earlier plan\n" }
  "{start} from an earlier plan, of which {wide_money(total.counted)} counts\n"
}

// A credit's line says how much counted exactly when that's less than was reported. `counted_for`
// is what the household's claims say that a member's counters hold from credits.
pub proof fn credit_line_is_true(home: Household, member: Text, label: Text) {
  spec reported = reported_for(home.credits, member, label)
  spec counted = household.counted_for(home.credits, member, label)
  claim match credit_line(credit_totals(home.credits), member, label) {
    none => reported == 0 and counted == 0
    some(line) => {
      start = "Credit for {printf.replace_control_chars(member)}: {wide_money(i128(reported))}"
      reported > 0
        and if counted == reported {
          line == "{start} from an earlier plan\n"
        } else {
          counted < reported
            and line
              == "{start} from an earlier plan, of which {wide_money(i128(counted))} counts\n"
        }
    }
  }
}

fn describe_service(service: Service) -> Text {
  start = if service.skips_deductible { "skips the deductible" } else { "after the deductible" }
  costs = "{start}, {money(service.copay)} copay, {service.coinsurance_percent}% coinsurance"
  visits = service.visits else return costs
  "{costs}, {visits.with_noun("visit", "visits")} each"
}

// An amount, or else the reason that nothing is left.
fn deductible_left(network: Counters, member: Str) -> Text {
  claim if is_own_deductible_met(network, member) {
    result == "met"
  } else if is_family_deductible_met(network) {
    result == "family met"
  } else if is_own_ceiling_met(network, member) or is_family_ceiling_met(network) {
    result == "ceiling met"
  } else {
    quoted = network.remaining_for(member).deductible
    quoted > 0 and result == money(quoted)
  }

  left = network.remaining_for(member).deductible
  limit = network.terms.deductible
  if left > 0 { return money(left) }
  if network.paid_by(member).deductible == limit.individual { return "met" }
  if network.family.deductible == limit.family { "family met" } else { "ceiling met" }
}

fn ceiling_left(network: Counters, member: Str) -> Text {
  claim if network.terms.ceiling is none {
    result == "no ceiling"
  } else if is_own_ceiling_met(network, member) {
    result == "met"
  } else if is_family_ceiling_met(network) {
    result == "family met"
  } else {
    network.remaining_for(member).ceiling is some(quoted) and quoted > 0 and result == money(quoted)
  }

  left = network.remaining_for(member).ceiling else return "no ceiling"
  if left > 0 { return money(left) }
  is_own_met = network.terms.ceiling?.individual == network.paid_by(member).total
  if is_own_met { "met" } else { "family met" }
}

// Lists each claim with its shares, in the order that they were counted.
pub fn claims(home: Household) -> Text {
  var alignments = List<unicode.Align>()
  alignments.grow_by(if lists_services(home) { 4 } else { 3 }, :left)
  alignments.grow_by(if lists_services(home) { 6 } else { 5 }, :right)
  unicode.format_table(claim_rows(home), alignments)
}

fn lists_services(home: Household) -> Bool {
  claim result == any _, network in home.networks { network.terms.services.size > 0 }

  home.networks.any((_, network) => not network.terms.services.is_empty())
}

fn claim_rows(home: Household) -> List<List<Text>> {
  claim result.size == 1 + home.entries.size
  claim every index, posted in home.entries {
    result[1 + index] == claim_row(posted, lists_services(home))
  }

  has_services = lists_services(home)
  var headings: List<Text> = [
    "Date", "Member", "Network", "Amount", "Deductible", "Coinsurance", "Uncovered", "Insurer",
  ]

  if has_services { add_service_cells(edit headings, "Service", "Copay") }
  var rows: List<List<Text>> = [headings]
  for entry in home.entries { rows.push(claim_row(entry, has_services)) }
  rows
}

fn claim_row(entry: Entry, has_services: Bool) -> List<Text> {
  claim if has_services {
    result == [
      "{entry.filed.date}",
      entry.filed.member,
      entry.filed.network,
      entry.filed.service else "-",
      money(entry.filed.amount),
      money(entry.split.deductible),
      money(entry.split.copay),
      money(entry.split.coinsurance),
      money(entry.split.uncovered),
      money(entry.split.insurer_pays),
    ]
  } else {
    result == [
      "{entry.filed.date}",
      entry.filed.member,
      entry.filed.network,
      money(entry.filed.amount),
      money(entry.split.deductible),
      money(entry.split.coinsurance),
      money(entry.split.uncovered),
      money(entry.split.insurer_pays),
    ]
  }

  filed = entry.filed
  shares = entry.split
  var row: List<Text> = [
    "{filed.date}",
    filed.member,
    filed.network,
    money(filed.amount),
    money(shares.deductible),
    money(shares.coinsurance),
    money(shares.uncovered),
    money(shares.insurer_pays),
  ]

  if has_services {
    add_service_cells(edit row, filed.service else "-", money(shares.copay))
  }

  row
}

// The service goes after the network, and the copay after the deductible.
fn add_service_cells(edit row: List<Text>, take service: Text, take copay: Text) {
  proved require row.size == 8

  row.insert(3, service)
  row.insert(6, copay)
}

// Shows each part that a claim would be split into, and who would pay it.
pub fn preview(home: Household, next: Claim) -> Text {
  claim if home.preview(next) returns _ { succeeds }

  // A note follows the table exactly when a covered claim names a service and doesn't get its
  // terms, and the reason that it gives is true.
  claim if succeeds {
    parts = preview_table(home, next)
    if home.covers(next.member, next.date) and next.service is some(name) {
      member = printf.replace_control_chars(next.member)
      label = printf.replace_control_chars(next.network)
      shown = printf.replace_control_chars(name)
      made = home.visits_by(next.member, next.network, name)
      match home.networks[next.network].terms.services.get(name) {
        none => result == parts + "Ordinary terms: network {label} doesn't list {shown}\n"
        some(service) if service.visits is some(most) and made >= most =>
          result == parts + "Ordinary terms: {member} has no {shown} visits left\n"
        some(_) => result == parts
      }
    } else {
      result == parts
    }
  }

  // With no note, it's charged on the terms that it names, and with one, as if it named none.
  claim if succeeds and home.covers(next.member, next.date) and next.service is some(name) {
    network = home.networks[next.network]
    if result == preview_table(home, next) {
      network.terms.services.get(name) is some(service)
        and home.preview(next)
          == split.covered(next.amount, network.remaining_for(next.member), service)
    } else {
      home.preview(next) == home.preview(Claim { ..next, service: none })
    }
  }

  preview_table(home, next) + terms_note(home, next)
}

// Says why a covered claim doesn't get the terms of the service that it names. It's empty for any
// other claim.
fn terms_note(home: Household, next: Claim) -> Text {
  proved require home.networks.has(next.network)

  name = next.service else return ""
  network = home.networks[next.network]
  if not home.covers(next.member, next.date) or network.visits_left(next.member, name) != 0 {
    return ""
  }

  service = printf.replace_control_chars(name)
  if network.terms.services.has(name) {
    "Ordinary terms: {printf.replace_control_chars(next.member)} has no {service} visits left\n"
  } else {
    "Ordinary terms: network {printf.replace_control_chars(next.network)} doesn't list {service}\n"
  }
}

fn preview_table(home: Household, next: Claim) -> Text {
  unicode.format_table(preview_rows(home, next), [:left, :right, :right, :right])
}

fn preview_rows(home: Household, next: Claim) -> List<List<Text>> {
  claim if home.preview(next) returns _ { succeeds }
  claim if succeeds {
    quoted = home.preview(next)
    rate = home.networks[next.network].terms_for(next.member, next.service).coinsurance_percent
    result[1..]
      == part_rows("Deductible", quoted.deductible, quoted.deductible)
        + part_rows("Copay", quoted.copay, quoted.copay)
        + part_rows("Shared at {rate}%", quoted.shared, quoted.coinsurance)
        + part_rows("Beyond the ceiling", quoted.beyond_ceiling, 0)
        + part_rows("Not a member on {next.date}", quoted.uncovered, quoted.uncovered)
        + [["Total", money(next.amount), money(quoted.member_pays), money(quoted.insurer_pays)]]
  }

  // The percentage that it names is the one that the member is charged.
  claim if succeeds {
    quoted = home.preview(next)
    rate = home.networks[next.network].terms_for(next.member, next.service).coinsurance_percent
    quoted.coinsurance.units == split.exact_percentage(quoted.shared.units, rate)
  }

  shares = home.preview(next)
  percent = home.networks[next.network].terms_for(next.member, next.service).coinsurance_percent
  var rows: List<List<Text>> = [["Part", "Amount", "Member pays", "Insurer pays"]]
  add_part(edit rows, "Deductible", shares.deductible, shares.deductible)
  add_part(edit rows, "Copay", shares.copay, shares.copay)
  add_part(edit rows, "Shared at {percent}%", shares.shared, shares.coinsurance)
  add_part(edit rows, "Beyond the ceiling", shares.beyond_ceiling, 0)
  add_part(edit rows, "Not a member on {next.date}", shares.uncovered, shares.uncovered)
  rows.push(["Total", money(next.amount), money(shares.member_pays), money(shares.insurer_pays)])
  rows
}

// A part has one row, or none if it's empty.
spec fn part_rows(name: Str, amount: Money, member_pays: Money) -> [List<Text>] {
  if amount == 0 or member_pays > amount { return [] }
  [[name, money(amount), money(member_pays), money(amount - member_pays)]]
}

fn add_part(edit rows: List<List<Text>>, name: Str, amount: Money, member_pays: Money) {
  proved require member_pays <= amount
  claim rows == old rows + part_rows(name, amount, member_pays)

  if amount > 0 {
    rows.push([name, money(amount), money(member_pays), money(amount - member_pays)])
  }
}

fn money(amount: Money) -> Text { amount.text().with_commas() }

fn wide_money(cents: i128) -> Text { "{cents / 100}.{Int(cents % 100).zero_pad(2)}".with_commas() }
