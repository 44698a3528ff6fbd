// The report of `claims`.

part of report

// Lists each claim with its shares, in the order that they were counted.
pub fn claims(home: Household) -> Text {
  var alignments = List<unicode.Align>()
  alignments.grow_by(if lists_services(home) { 4 } else { 3 }, :left)
  alignments.grow_by(if lists_services(home) { 6 } else { 5 }, :right)
  unicode.format_table(claim_rows(home), alignments)
}

fn lists_services(home: Household) -> Bool {
  claim result == any _, network in home.networks { network.terms.services.size > 0 }

  home.networks.any((_, network) => not network.terms.services.is_empty())
}

fn claim_rows(home: Household) -> List<List<Text>> {
  claim result.size == 1 + home.entries.size
  claim every index, posted in home.entries {
    result[1 + index] == claim_row(posted, lists_services(home))
  }

  has_services = lists_services(home)
  var headings: List<Text> = [
    "Date", "Member", "Network", "Amount", "Deductible", "Coinsurance", "Uncovered", "Insurer",
  ]

  if has_services { add_service_cells(edit headings, "Service", "Copay") }
  var rows: List<List<Text>> = [headings]
  for entry in home.entries { rows.push(claim_row(entry, has_services)) }
  rows
}

fn claim_row(entry: Entry, has_services: Bool) -> List<Text> {
  claim if has_services {
    result == [
      "{entry.filed.date}",
      entry.filed.member,
      entry.filed.network,
      entry.filed.service else "-",
      money(entry.filed.amount),
      money(entry.split.deductible),
      money(entry.split.copay),
      money(entry.split.coinsurance),
      money(entry.split.uncovered),
      money(entry.split.insurer_pays),
    ]
  } else {
    result == [
      "{entry.filed.date}",
      entry.filed.member,
      entry.filed.network,
      money(entry.filed.amount),
      money(entry.split.deductible),
      money(entry.split.coinsurance),
      money(entry.split.uncovered),
      money(entry.split.insurer_pays),
    ]
  }

  filed = entry.filed
  shares = entry.split
  var row: List<Text> = [
    "{filed.date}",
    filed.member,
    filed.network,
    money(filed.amount),
    money(shares.deductible),
    money(shares.coinsurance),
    money(shares.uncovered),
    money(shares.insurer_pays),
  ]

  if has_services {
    add_service_cells(edit row, filed.service else "-", money(shares.copay))
  }

  row
}

// The service goes after the network, and the copay after the deductible.
fn add_service_cells(edit row: List<Text>, take service: Text, take copay: Text) {
  proved require row.size == 8

  row.insert(3, service)
  row.insert(6, copay)
}
