// Writes a household's progress for someone at a help desk to read out.

must not panic

part report/status, report/family_lines, report/credit_lines
part report/claims, report/preview, report/proofs

import printf
import unicode
import ./counters { Counters }
import ./household { Claim, CreditEntry, Entry, Household, Membership }
import ./split
import ./terms { Money, Service }

fn money(amount: Money) -> Text { amount.text().with_commas() }

fn wide_money(cents: i128) -> Text { "{cents / 100}.{Int(cents % 100).zero_pad(2)}".with_commas() }
