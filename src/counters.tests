import ./terms { Limit }

fn fresh() -> Counters {
  Counters.new(Terms {
    deductible: Limit { individual: 500, family: 1200 },
    coinsurance_percent: 20,
    ceiling: Limit { individual: 2000, family: 4000 },
  })
}

test "a member who has met their own deductible pays no more of it" {
  var counters = fresh()
  expect counters.add("ann", 500).deductible == 500
  expect counters.add("ann", 100).member_pays == 20
  expect counters.remaining_for("ann") == Remaining { deductible: 0, ceiling: 1480 }
  expect counters.remaining_for("bob") == Remaining { deductible: 500, ceiling: 2000 }
  expect counters.family_remaining() == Remaining { deductible: 700, ceiling: 3480 }
}

test "the family's deductible ends everyone's" {
  var counters = fresh()
  for member in ["ann", "bob"] { _ = counters.add(member, 450) }
  expect counters.add("cal", 450).deductible == 300
  expect counters.add(each("ann", "cal", "dee"), 100).deductible == 0
}

test "the family's ceiling can end a deductible that was never met" {
  var counters = fresh()
  for member in ["ann", "bob"] { expect counters.add(member, 50_000).member_pays == 2000 }
  expect counters.family == Paid { deductible: 1000, total: 4000 }
  expect counters.remaining_for("cal") == Remaining { deductible: 0, ceiling: 0 }
  expect counters.family_remaining() == Remaining { deductible: 0, ceiling: 0 }
  expect counters.add("cal", 300).insurer_pays == 300
}

test "a total that can't be held is refused" {
  var counters =
    Counters.new(Terms { deductible: Limit { individual: 0, family: 0 }, coinsurance_percent: 100 })

  _ = counters.add("ann", Money.units(Int.max_value()))
  expect counters.add("bob", 0.01) fails TotalTooLarge {}
  expect counters.paid_by("bob") == Paid {}
}

test "the family's remaining amounts don't depend on how many members it has" {
  var counters = fresh()
  _ = counters.add("ann", 50_000)
  expect counters.remaining_for("ann") == Remaining { deductible: 0, ceiling: 0 }
  expect counters.family_remaining() == Remaining { deductible: 700, ceiling: 2000 }
}

test "a claim whose total can't be held uses no visit" {
  office = Service { skips_deductible: true, copay: 30, coinsurance_percent: 0, visits: 1 }
  var counters = Counters.new(Terms {
    deductible: Limit { individual: 0, family: 0 },
    coinsurance_percent: 100,
    services: Map<Text, Service>.of_pairs([("office", office)]),
  })

  _ = counters.add("ann", Money.units(Int.max_value()))
  expect counters.add("bob", 150, "office") fails TotalTooLarge {}
  expect counters.visits_left("bob", "office") == 1
}
