// The report of `claims`.

part of report

// The columns, from left to right. One that needs services is shown only if some network lists one.
table Column  | heading: Str  | alignment: unicode.Align | needs_services: Bool {
  date        | "Date"        | :left                    | false
  member      | "Member"      | :left                    | false
  network     | "Network"     | :left                    | false
  service     | "Service"     | :left                    | true
  amount      | "Amount"      | :right                   | false
  deductible  | "Deductible"  | :right                   | false
  copay       | "Copay"       | :right                   | true
  coinsurance | "Coinsurance" | :right                   | false
  uncovered   | "Uncovered"   | :right                   | false
  insurer     | "Insurer"     | :right                   | false
}

fn Column.cell(self, entry: Entry) -> Text {
  match self {
    :date => "{entry.filed.date}"
    :member => entry.filed.member
    :network => entry.filed.network
    :service => entry.filed.service else "-"
    :amount => money(entry.filed.amount)
    :deductible => money(entry.split.deductible)
    :copay => money(entry.split.copay)
    :coinsurance => money(entry.split.coinsurance)
    :uncovered => money(entry.split.uncovered)
    :insurer => money(entry.split.insurer_pays)
  }
}

const plain_columns: List<Column> = Column.all.filter(column => not column.needs_services)

fn shown_columns(has_services: Bool) -> [Column] {
  if has_services { Column.all } else { plain_columns }
}

// Lists each claim with its shares, in the order that they were counted.
pub fn claims(home: Household) -> Text {
  alignments = shown_columns(lists_services(home)).map(column => column.alignment)
  unicode.format_table(claim_rows(home), alignments)
}

fn lists_services(home: Household) -> Bool {
  claim result == any _, network in home.networks { network.terms.services.size > 0 }

  home.networks.any((_, network) => not network.terms.services.is_empty())
}

fn claim_rows(home: Household) -> List<List<Text>> {
  claim result.size == 1 + home.entries.size
  claim every index, posted in home.entries {
    result[1 + index] == claim_row(posted, lists_services(home))
  }

  has_services = lists_services(home)
  var rows: List<List<Text>> = [shown_columns(has_services).map(column => Text(column.heading))]
  for entry in home.entries { rows.push(claim_row(entry, has_services)) }
  rows
}

fn claim_row(entry: Entry, has_services: Bool) -> List<Text> {
  // This spells the row out, so that a slip in Column can't change the claim too.
  claim if has_services {
    result == [
      "{entry.filed.date}",
      entry.filed.member,
      entry.filed.network,
      entry.filed.service else "-",
      money(entry.filed.amount),
      money(entry.split.deductible),
      money(entry.split.copay),
      money(entry.split.coinsurance),
      money(entry.split.uncovered),
      money(entry.split.insurer_pays),
    ]
  } else {
    result == [
      "{entry.filed.date}",
      entry.filed.member,
      entry.filed.network,
      money(entry.filed.amount),
      money(entry.split.deductible),
      money(entry.split.coinsurance),
      money(entry.split.uncovered),
      money(entry.split.insurer_pays),
    ]
  }

  shown_columns(has_services).map(column => column.cell(entry))
}
