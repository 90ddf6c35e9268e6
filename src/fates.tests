import ./corrections { example_order }
import ./policies { defaults }

fn example_fates(id: Str) -> List<Fate> {
  (journey, order) = example_order(id)
  of(journey, order, defaults)
}

test "each record's fate names the first correction that removed it" {
  expect example_fates("C1") == [:shares_sale, :removed_by(:duplicates), :shares_sale]
  expect example_fates("D1")[2] == :removed_by(:reloads)
  expect example_fates("E1") == [:removed_by(:windows), :shares_sale, :shares_sale]
  expect example_fates("F2") == [:removed_by(:repeats)]
  expect example_fates("G1") == [:shares_sale, :shares_sale, :removed_by(:direct)]
  expect example_fates("H1") == [:shares_sale, :after_purchase]
}
