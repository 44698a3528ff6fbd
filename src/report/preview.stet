// The report of `preview`.

part of report

// Shows each part that a claim would be split into, and who would pay it.
pub fn preview(home: Household, next: Claim) -> Text {
  claim if home.preview(next) returns _ { succeeds }

  // A note follows the table exactly when a covered claim names a service and doesn't get its
  // terms, and the reason that it gives is true.
  claim if succeeds {
    parts = preview_table(home, next)
    if home.covers(next.member, next.date) and next.service is some(name) {
      member = printf.replace_control_chars(next.member)
      label = printf.replace_control_chars(next.network)
      shown = printf.replace_control_chars(name)
      made = home.visits_by(next.member, next.network, name)
      match home.networks[next.network].terms.services.get(name) {
        none => result == parts + "Ordinary terms: network {label} doesn't list {shown}\n"
        some(service) if service.visits is some(most) and made >= most =>
          result == parts + "Ordinary terms: {member} has no {shown} visits left\n"
        some(_) => result == parts
      }
    } else {
      result == parts
    }
  }

  // With no note, it's charged on the terms that it names, and with one, as if it named none.
  claim if succeeds and home.covers(next.member, next.date) and next.service is some(name) {
    network = home.networks[next.network]
    if result == preview_table(home, next) {
      network.terms.services.get(name) is some(service)
        and home.preview(next)
          == split.covered(next.amount, network.remaining_for(next.member), service)
    } else {
      home.preview(next) == home.preview(Claim { ..next, service: none })
    }
  }

  preview_table(home, next) + terms_note(home, next)
}

// Says why a covered claim doesn't get the terms of the service that it names. It's empty for any
// other claim.
fn terms_note(home: Household, next: Claim) -> Text {
  proved require home.networks.has(next.network)

  name = next.service else return ""
  if not home.covers(next.member, next.date) { return "" }

  member = printf.replace_control_chars(next.member)
  label = printf.replace_control_chars(next.network)
  service = printf.replace_control_chars(name)
  match home.networks[next.network].eligibility(next.member, name) {
    :eligible(_) => ""
    :not_listed => "Ordinary terms: network {label} doesn't list {service}\n"
    :no_visits_left => "Ordinary terms: {member} has no {service} visits left\n"
  }
}

fn preview_table(home: Household, next: Claim) -> Text {
  unicode.format_table(preview_rows(home, next), [:left, :right, :right, :right])
}

fn preview_rows(home: Household, next: Claim) -> List<List<Text>> {
  claim if home.preview(next) returns _ { succeeds }
  claim if succeeds {
    quoted = home.preview(next)
    rate = home.networks[next.network].terms_for(next.member, next.service).coinsurance_percent
    result[1..]
      == part_rows("Deductible", quoted.deductible, quoted.deductible)
        + part_rows("Copay", quoted.copay, quoted.copay)
        + part_rows("Shared at {rate}%", quoted.shared, quoted.coinsurance)
        + part_rows("Beyond the ceiling", quoted.beyond_ceiling, 0)
        + part_rows("Not a member on {next.date}", quoted.uncovered, quoted.uncovered)
        + [["Total", money(next.amount), money(quoted.member_pays), money(quoted.insurer_pays)]]
  }

  // The percentage that it names is the one that the member is charged.
  claim if succeeds {
    quoted = home.preview(next)
    rate = home.networks[next.network].terms_for(next.member, next.service).coinsurance_percent
    quoted.coinsurance.units == split.exact_percentage(quoted.shared.units, rate)
  }

  shares = home.preview(next)
  percent = home.networks[next.network].terms_for(next.member, next.service).coinsurance_percent
  var rows: List<List<Text>> = [["Part", "Amount", "Member pays", "Insurer pays"]]
  add_part(edit rows, "Deductible", shares.deductible, shares.deductible)
  add_part(edit rows, "Copay", shares.copay, shares.copay)
  add_part(edit rows, "Shared at {percent}%", shares.shared, shares.coinsurance)
  add_part(edit rows, "Beyond the ceiling", shares.beyond_ceiling, 0)
  add_part(edit rows, "Not a member on {next.date}", shares.uncovered, shares.uncovered)
  rows.push(["Total", money(next.amount), money(shares.member_pays), money(shares.insurer_pays)])
  rows
}

fn add_part(edit rows: List<List<Text>>, name: Str, amount: Money, member_pays: Money) {
  proved require member_pays <= amount
  claim rows == old rows + part_rows(name, amount, member_pays)

  if amount > 0 {
    rows.push([name, money(amount), money(member_pays), money(amount - member_pays)])
  }
}
