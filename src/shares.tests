import time { Timestamp }

import ./money

fn amounts(value: Amount, count: Size) -> List<Money> {
  visit = Visit { time: Timestamp.from_nanos(0), campaign: "spring", channel: :email }
  split(value, List.filled(count, visit)).map(credit => credit.amount)
}

test "a sale with no visit is unattributed" {
  expect split(12.34, []) == [Credit { visit: none, amount: 12.34 }]
}

test "the first and last visits are favored, and two get half each" {
  expect amounts(100, 1) == [100]
  expect amounts(100, 2) == [50, 50]
  expect amounts(100, 3) == [40, 20, 40]
  expect amounts(100, 6) == [40, 5, 5, 5, 5, 40]
}

test "spare cents go to the shares that rounding cut most, and then to the earliest" {
  expect amounts(0.01, 2) == [0.01, 0]
  expect amounts(0.04, 3) == [0.02, 0.01, 0.01]
  expect amounts(1, 5) == [0.40, 0.07, 0.07, 0.06, 0.40]
  expect amounts(0, 3) == [0, 0, 0]
}

test "the largest sale is split among many visits" {
  shares = amounts(money.max_amount, 10_000)
  expect shares.sum() == money.max_amount and shares[0] == 400_000_000_000_000
}
