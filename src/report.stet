// Writes a household's progress for someone at a help desk to read out.

must not panic

part report/status, report/family_lines, report/credit_lines
part report/claims, report/preview, report/proofs

import printf
import unicode
import ./counters { Counters }
import ./household { Claim, CreditEntry, Entry, Household, Membership }
import ./split
import ./terms { Money, Service }

fn money(amount: Money) -> Text { wide_money(amount.units) }

// Every amount is written here. It takes cents, since a sum of credits may not fit in a Money.
fn wide_money(cents: i128) -> Text {
  var text = (cents / 100).text().with_commas()

  // A long list of claims prints about 2% slower with `zero_pad`.
  fraction = Int(cents % 100)
  text.add(if fraction < 10 { ".0" } else { "." })
  text.add_int(fraction)
  text
}
