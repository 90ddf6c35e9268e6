fn visit(after: Duration, campaign: Str = "spring", channel: Channel = :email) -> Visit {
  Visit { time: Timestamp.of(Moment.epoch() + after), campaign, channel }
}

test "only identical records are duplicates" {
  expect without_duplicates([visit(0s), visit(0s), visit(1us)]) == [visit(0s), visit(1us)]
  expect without_duplicates([visit(0s, "a"), visit(0s, "b")]).size == 2
}

test "a reload comes at most 30 minutes after the record before it" {
  expect without_reloads([visit(0s), visit(30m)], 30m) == [visit(0s)]
  expect without_reloads([visit(0s), visit(30m + 1us)], 30m).size == 2
}

test "a chain of reloads is one visit, however long it lasts" {
  expect without_reloads([visit(0s), visit(25m), visit(50m), visit(75m)], 30m) == [visit(0s)]
}

test "another campaign or channel is another visit, and doesn't interrupt the first" {
  others = [visit(1m, "summer"), visit(2m, "spring", :social)]
  expect without_reloads([visit(0s), others[0], others[1], visit(3m)], 30m)
    == [visit(0s), others[0], others[1]]
}
