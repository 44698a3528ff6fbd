// The lines in `status` that give each member's credits in a network.

part of report

// The cents of one member's credits in one network. No threshold limits what's reported, so the sum
// may not fit in a Money.
data CreditTotal { reported: i128 = 0, counted: i128 = 0 }

// The keys are a member and a network.
fn credit_totals(credits: [CreditEntry]) -> Map<(Text, Text), CreditTotal> {
  claim are_totals_of(result, credits)

  var totals = Map<(Text, Text), CreditTotal>()
  for index, entry in credits {
    invariant every _, total in totals {
      0 <= total.reported <= index * Int.max_value()
        and 0 <= total.counted <= index * Int.max_value()
    }

    invariant are_totals_of(totals, credits[..index])

    credit = entry.reported
    edit total = totals.get_or_insert((credit.member, credit.network), CreditTotal {})
    total.reported += credit.amount.units
    total.counted += entry.counted.units
  }

  totals
}

fn credit_line(totals: Map<(Text, Text), CreditTotal>, member: Str, label: Str) -> Text? {
  total = totals.get((member, label)) else CreditTotal {}
  if total.reported == 0 { return none }
  start = "Credit for {printf.replace_control_chars(member)}: {wide_money(total.reported)}"
  if total.counted == total.reported { return "{start} from an earlier plan\n" }
  "{start} from an earlier plan, of which {wide_money(total.counted)} counts\n"
}
