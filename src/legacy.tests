// These tests call the real Python, and pin down what it does, faults included.

// Splits a sale that came after a visit from each of these campaigns.
fn split(campaigns: [Str], value: Money) -> List<(Text, Money)> {
  records = List.filled_by(campaigns.size, at => Record { time: (at, 0), campaign: campaigns[at] })
  Legacy.split_sale(records, (campaigns.size, 0), value)
    .map((name, amount) => (name, amount))
    .sorted()
}

test "the first and last visits are favored" {
  expect split(["a"], 100) == [("a", 100)]
  expect split(["a", "b", "c", "d"], 100) == [("a", 40), ("b", 10), ("c", 10), ("d", 40)]
}

test "a reload counts as a visit" { expect split(["a", "b", "b"], 100) == [("a", 40), ("b", 60)] }

test "a fifth of the sale is lost when there are two visits" {
  expect split(["a", "b"], 100) == [("a", 40), ("b", 40)]
}

test "rounding loses and invents cents" {
  expect split(["a", "b", "c"], 0.01) == [("a", 0), ("b", 0), ("c", 0)]
  expect split(["a", "b", "c"], 0.04) == [("a", 0.02), ("b", 0.01), ("c", 0.02)]
}

test "nobody is credited without a visit before the purchase" {
  expect Legacy.split_sale([Record { time: (1, 1), campaign: "late" }], (1, 0), 100).is_empty()
}
