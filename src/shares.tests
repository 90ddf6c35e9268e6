import time { Timestamp }

import ./money
import ./policies { standard_shares }

fn amounts(value: Amount, count: Size, shares: Shares = standard_shares) -> List<Money> {
  visit = Visit { time: Timestamp.from_nanos(0), campaign: "spring", channel: :email }
  split(value, List.filled(count, visit), shares).map(credit => credit.amount)
}

test "a sale with no visit is unattributed" {
  expect split(12.34, [], standard_shares) == [Credit { visit: none, amount: 12.34 }]
}

test "the first and last visits are favored, and two get half each" {
  expect amounts(100, 1) == [100]
  expect amounts(100, 2) == [50, 50]
  expect amounts(100, 3) == [40, 20, 40]
  expect amounts(100, 6) == [40, 5, 5, 5, 5, 40]
}

test "spare cents go to the shares that rounding cut most, and then to the earliest" {
  expect amounts(0.01, 2) == [0.01, 0]
  expect amounts(0.04, 3) == [0.02, 0.01, 0.01]
  expect amounts(1, 5) == [0.40, 0.07, 0.07, 0.06, 0.40]
  expect amounts(0, 3) == [0, 0, 0]
}

test "the largest sale is split among many visits" {
  shares = amounts(money.max_amount, 10_000)
  expect shares.sum() == money.max_amount and shares[0] == 400_000_000_000_000

  uneven = amounts(money.max_amount, 100_000, Shares { first: 1, between: 2, last: 97 })
  expect uneven.sum() == money.max_amount and uneven.last() == 970_000_000_000_000
}

test "two visits divide a sale in the ratio of first to last, and a share of 0% gets no credit" {
  expect amounts(100, 2, Shares { first: 10, between: 60, last: 30 }) == [25, 75]
  expect amounts(100, 2, Shares { first: 0, between: 99, last: 1 }) == [100]
  expect amounts(100, 2, Shares { first: 0, between: 100, last: 0 }) == [50, 50]
  expect amounts(100, 1, Shares { first: 0, between: 100, last: 0 }) == [100]
  expect amounts(0.01, 5, Shares { first: 50, between: 0, last: 50 }) == [0.01, 0]
  expect amounts(0, 4, Shares { first: 0, between: 50, last: 50 }) == [0, 0, 0]
}
