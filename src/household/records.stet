// What a caller gives a household, and what it gives back.

part of household

// One year of a plan, with the terms for each network label.
pub data Plan { from: Date, through: Date, networks: Map<Text, Terms> }
  where from <= through, "the plan year ends before it starts",
    // A longer one is most likely a renewal that kept `from`, so last year's claims would count.
    is_within_a_year(from, through), "the plan year is longer than a year"

pub Plan is Json

fn is_within_a_year(from: Date, through: Date) -> Bool {
  claim result == is_before_anniversary(through, from)

  from.months_until(through) < 12
}

// A time when someone is a member. Both of its days are included.
pub data Membership { from: Date, through: Date? = none }
  where from <= (through else from), "the membership ends before it starts"

pub data Claim { member: Text, date: Date, network: Text, amount: Money, service: Text? = none }

pub data Entry { filed: Claim, split: Split }

// Deductible that a member paid under an earlier plan, as its insurer reported it.
pub data Credit { member: Text, network: Text, amount: Money }

// `counted` is less than was reported if a deductible or the member's ceiling had less left.
pub data CreditEntry { reported: Credit, counted: Money }

// `index` is the credit's position in the list, from 0.
pub data RefusedCredit { index: Int, reason: Refusal }

// A claim that's refused has no shares at all. Calling it uncovered would bill the member in full
// for what is most likely a typing mistake, or a claim on another year's plan.
pub table Refusal   | message: Str {
  unknown_member    | "the household has no such member"
  unknown_network   | "the plan has no such network"
  outside_plan_year | "its date is outside the plan year"
  too_large         | "the family's total would be too large to count"
  unknown_service   | "the plan has no such service"
}
