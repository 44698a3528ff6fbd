test "a claim inside the deductible is all the member's" {
  expect covered(300, Remaining { deductible: 500, ceiling: 2000 }, 20)
    == Split { member_pays: 300, insurer_pays: 0, deductible: 300 }
}

test "a claim that crosses the deductible is shared from there" {
  expect covered(800, Remaining { deductible: 500, ceiling: 2000 }, 20)
    == Split { member_pays: 560, insurer_pays: 240, deductible: 500, shared: 300, coinsurance: 60 }
}

test "one claim can cross the deductible and the ceiling" {
  expect covered(10_000, Remaining { deductible: 500, ceiling: 2000 }, 20) == Split {
    member_pays: 2000,
    insurer_pays: 8000,
    deductible: 500,
    shared: 7500,
    beyond_ceiling: 2000,
    coinsurance: 1500,
  }
}

test "a ceiling that's nearer than the deductible cuts it short" {
  expect covered(800, Remaining { deductible: 500, ceiling: 100 }, 20)
    == Split { member_pays: 100, insurer_pays: 700, deductible: 100, beyond_ceiling: 700 }
}

test "past the ceiling, nothing is shared" {
  expect covered(800, Remaining { deductible: 0, ceiling: 0 }, each(0, 20, 100))
    == Split { member_pays: 0, insurer_pays: 800, beyond_ceiling: 800 }
}

test "with no ceiling, sharing never stops" {
  expect covered(1_000_000, Remaining { deductible: 0, ceiling: none }, 40).member_pays == 400_000
}

test "coinsurance goes to the nearest cent, and half a cent goes up" {
  met = Remaining { deductible: 0, ceiling: none }
  expect covered(0.14, met, 10).member_pays == 0.01
  expect covered(0.15, met, 10).member_pays == 0.02
}

test "a ceiling is met to the cent when the percentage doesn't divide it" {
  split = covered(1000, Remaining { deductible: 0, ceiling: 100 }, 30)
  expect (split.shared, split.coinsurance, split.beyond_ceiling) == (333.33, 100, 666.67)
}

test "a cut at the ceiling that falls on half a cent goes up" {
  split = covered(10, Remaining { deductible: 0, ceiling: 1.01 }, 40)
  expect (split.shared, split.coinsurance, split.beyond_ceiling) == (2.53, 1.01, 7.47)
}

test "the largest amount is split without overflow" {
  largest = Money.units(Int.max_value())
  split = covered(largest, Remaining { deductible: 1, ceiling: largest }, each(0, 1, 99, 100))
  expect split.member_pays + split.insurer_pays == largest
}
