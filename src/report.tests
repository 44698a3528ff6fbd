test money {
  0                            => "0.00"
  0.05                         => "0.05"
  999.99                       => "999.99"
  1000                         => "1,000.00"
  1_234_567.80                 => "1,234,567.80"
  Money.units(Int.max_value()) => "92,233,720,368,547,758.07"
}

test "an amount is written as a Decimal writes itself, with commas" (amount: Money) {
  expect money(amount) == amount.text().with_commas()
}
