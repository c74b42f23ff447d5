// `counts` has each gap and its count, narrowest first.
fn best(counts: [(Int, Int)], low: Int, high: Int, catalog: [Int], limit: Int) -> List<Int> {
  tallies = counts.map(((gap, count)) => Tally { gap, count: Nat.from_u64(u64(count)) })
  thickest_set(tallies, Allowed { low, high }, catalog, limit)
}

test "the best pair needn't include the best single shim" {
  counts = [(10, 2), (11, 3), (12, 3), (13, 2)]
  expect best(counts, 0, 1, [10, 11, 12], 1) == [11]
  expect best(counts, 0, 1, [10, 11, 12], 2) == [10, 12]
}

test "a shim earns nothing for assemblies that are already good" {
  expect best([(10, 100), (11, 1), (30, 2)], 0, 10, [5, 25], 1) == [25]
}

test "no shim is stocked that rescues nothing more" {
  expect best([(10, 1), (12, 1)], 0, 2, [12, 8, 10, 10, 99], Int.max_value()) == [10]
  expect best([(-5, 1), (1, 1), (50, 1)], 0, 2, [1, 10], 2) == []
}

test "a tie goes to the thicker shim" {
  expect best([(10, 1)], 0, 2, [8, 9, 10], 1) == [10]
  expect best([(10, 1), (20, 1)], 0, 0, [10, 20], 1) == [20]
}

test "nothing is chosen with no room, no catalog or no gaps" {
  expect best([(10, 1)], 0, 0, [10], 0) == []
  expect best([(10, 1)], 0, 0, [], 1) == []
  expect best([], 0, 0, [10], 1) == []
}

test "one assembly in 10^40 decides" {
  many = Nat.from_u64(10).pow(40)
  tallies = [Tally { gap: 10, count: many.add(Nat.from_u64(1)) }, Tally { gap: 20, count: many }]
  expect thickest_set(tallies, Allowed { low: 0, high: 0 }, [10, 20], 1) == [10]
}
