fn ordinary(percent: Percent) -> Service {
  Service { skips_deductible: false, copay: 0, coinsurance_percent: percent }
}

test "a claim inside the deductible is all the member's" {
  expect covered(300, Remaining { deductible: 500, ceiling: 2000 }, ordinary(20))
    == Split { member_pays: 300, insurer_pays: 0, deductible: 300 }
}

test "a claim that crosses the deductible is shared from there" {
  expect covered(800, Remaining { deductible: 500, ceiling: 2000 }, ordinary(20))
    == Split { member_pays: 560, insurer_pays: 240, deductible: 500, shared: 300, coinsurance: 60 }
}

test "one claim can cross the deductible and the ceiling" {
  expect covered(10_000, Remaining { deductible: 500, ceiling: 2000 }, ordinary(20)) == Split {
    member_pays: 2000,
    insurer_pays: 8000,
    deductible: 500,
    shared: 7500,
    beyond_ceiling: 2000,
    coinsurance: 1500,
  }
}

test "a ceiling that's nearer than the deductible cuts it short" {
  expect covered(800, Remaining { deductible: 500, ceiling: 100 }, ordinary(20))
    == Split { member_pays: 100, insurer_pays: 700, deductible: 100, beyond_ceiling: 700 }
}

test "past the ceiling, nothing is shared" {
  expect covered(800, Remaining { deductible: 0, ceiling: 0 }, ordinary(each(0, 20, 100)))
    == Split { member_pays: 0, insurer_pays: 800, beyond_ceiling: 800 }
}

test "with no ceiling, sharing never stops" {
  expect covered(1_000_000, Remaining { deductible: 0, ceiling: none }, ordinary(40)).member_pays
    == 400_000
}

test "coinsurance goes to the nearest cent, and half a cent goes up" {
  met = Remaining { deductible: 0, ceiling: none }
  expect covered(0.14, met, ordinary(10)).member_pays == 0.01
  expect covered(0.15, met, ordinary(10)).member_pays == 0.02
}

test "a ceiling is met to the cent when the percentage doesn't divide it" {
  split = covered(1000, Remaining { deductible: 0, ceiling: 100 }, ordinary(30))
  expect (split.shared, split.coinsurance, split.beyond_ceiling) == (333.33, 100, 666.67)
}

test "a cut at the ceiling that falls on half a cent goes up" {
  split = covered(10, Remaining { deductible: 0, ceiling: 1.01 }, ordinary(40))
  expect (split.shared, split.coinsurance, split.beyond_ceiling) == (2.53, 1.01, 7.47)
}

test "the largest amount is split without overflow" {
  largest = Money.units(Int.max_value())
  split =
    covered(largest, Remaining { deductible: 1, ceiling: largest }, ordinary(each(0, 1, 99, 100)))
  expect split.member_pays + split.insurer_pays == largest
}

const emergency = Service { skips_deductible: false, copay: 250, coinsurance_percent: 20 }
const office = Service { skips_deductible: true, copay: 30, coinsurance_percent: 0 }
const drug = Service { skips_deductible: true, copay: 10, coinsurance_percent: 25 }
const nothing_paid = Remaining { deductible: 500, ceiling: 2000 }

// The claim's deductible, copay and coinsurance.
fn paid_on(amount: Money, service: Service) -> (Money, Money, Money) {
  split = covered(amount, nothing_paid, service)
  (split.deductible, split.copay, split.coinsurance)
}

test "a copay comes after the deductible, and before the coinsurance" {
  expect paid_on(400, emergency) == (400, 0, 0)
  expect paid_on(600, emergency) == (500, 100, 0)
  expect paid_on(3000, emergency) == (500, 250, 450)
  expect paid_on(10_000, emergency) == (500, 250, 1250)
}

test "a service that skips the deductible starts with its copay" {
  expect paid_on(18, office) == (0, 18, 0)
  expect paid_on(150, office) == (0, 30, 0)
  expect paid_on(110.02, drug) == (0, 10, 25.01)
  expect paid_on(9000, drug) == (0, 10, 1990)
}

test "a ceiling stops a copay partway" {
  expect covered(150, Remaining { deductible: 10, ceiling: 10 }, office)
    == Split { member_pays: 10, insurer_pays: 140, copay: 10, beyond_ceiling: 140 }
  expect paid_on(9000, Service { ..office, copay: 5000 }) == (0, 2000, 0)
}

test "nothing is shared after a copay that just meets the ceiling" {
  expect covered(150, Remaining { deductible: 0, ceiling: 30 }, office)
    == Split { member_pays: 30, insurer_pays: 120, copay: 30, beyond_ceiling: 120 }
}

test "the largest copay follows a deductible without overflow" {
  largest = Money.units(Int.max_value())
  service = Service { ..emergency, copay: largest }
  expect covered(largest, Remaining { deductible: 1, ceiling: none }, service)
    == Split { member_pays: largest, insurer_pays: 0, deductible: 1, copay: largest - 1 }
}
