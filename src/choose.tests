import ./stack { tallies_of }

const only_zero = Allowed { low: 0, high: 0 }
const zero_to_two = Allowed { low: 0, high: 2 }

test "the best pair needn't include the best single shim" {
  tallies = tallies_of([(10, 2), (11, 3), (12, 3), (13, 2)])
  expect thickest_set(tallies, Allowed { low: 0, high: 1 }, [10, 11, 12], 1) == [11]
  expect thickest_set(tallies, Allowed { low: 0, high: 1 }, [10, 11, 12], 2) == [10, 12]
}

test "a shim earns nothing for assemblies that are already good" {
  tallies = tallies_of([(10, 100), (11, 1), (30, 2)])
  expect thickest_set(tallies, Allowed { low: 0, high: 10 }, [5, 25], 1) == [25]
}

test "no shim is stocked that rescues nothing more" {
  catalog = [12, 8, 10, 10, 99]
  expect thickest_set(tallies_of([(10, 1), (12, 1)]), zero_to_two, catalog, Int.max_value()) == [10]
  expect thickest_set(tallies_of([(-5, 1), (1, 1), (50, 1)]), zero_to_two, [1, 10], 2) == []
}

test "a tie goes to the thicker shim" {
  expect thickest_set(tallies_of([(10, 1)]), zero_to_two, [8, 9, 10], 1) == [10]
  expect thickest_set(tallies_of([(10, 1), (20, 1)]), only_zero, [10, 20], 1) == [20]
}

test "nothing is chosen with no room, no catalog or no gaps" {
  expect thickest_set(tallies_of([(10, 1)]), only_zero, [10], 0) == []
  expect thickest_set(tallies_of([(10, 1)]), only_zero, [], 1) == []
  expect thickest_set(tallies_of([]), only_zero, [10], 1) == []
}

test "one assembly in 10^40 decides" {
  many = Nat.from_u64(10).pow(40)
  tallies = [Tally { gap: 10, count: many.add(Nat.from_u64(1)) }, Tally { gap: 20, count: many }]
  expect thickest_set(tallies, only_zero, [10, 20], 1) == [10]
}
