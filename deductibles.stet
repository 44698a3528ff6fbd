// Folds a household's claims into its deductibles and spending ceilings. Start from `Household`.
// These are the types that callers may use, and their methods come with them.

pub module

import ./src/counters
import ./src/household
import ./src/split
import ./src/terms

pub type Household = household.Household
pub type Plan = household.Plan
pub type Membership = household.Membership
pub type Claim = household.Claim
pub type Entry = household.Entry
pub type Refusal = household.Refusal
pub type Credit = household.Credit
pub type CreditEntry = household.CreditEntry
pub type RefusedCredit = household.RefusedCredit

pub type Terms = terms.Terms
pub type Service = terms.Service
pub type Limit = terms.Limit
pub type Amount = terms.Amount
pub type Money = terms.Money
pub type Percent = terms.Percent
pub type Visits = terms.Visits

pub type Split = split.Split
pub type Remaining = split.Remaining

// What `Household.networks` holds for each network. Its calls don't check members or services, so
// use Household's.
pub type Counters = counters.Counters
pub type Paid = counters.Paid
pub type TotalTooLarge = counters.TotalTooLarge
