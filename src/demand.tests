import ./stack { tallies_of }

// The counts are powers of ten, so a total shows which gaps went into it.
fn demand_with(preference: Preference) -> Demand {
  tallies = tallies_of([(5, 1), (15, 10), (45, 100), (50, 1000), (55, 10_000), (99, 100_000)])
  credit(tallies, Allowed { low: 10, high: 20 }, [30, 40, 70], preference)
}

test "a gap that two shims fix is credited to just one" {
  expect demand_with(:thinnest).count(:shim(30)).decimal() == "1100"
  expect demand_with(:thinnest).count(:shim(40)).decimal() == "10000"
  expect demand_with(:thickest).count(:shim(30)).decimal() == "100"
  expect demand_with(:thickest).count(:shim(40)).decimal() == "11000"
}

test "the preference doesn't change what's fixed" {
  demand = demand_with(each(Preference.all))
  expect demand.needs_no_shim.decimal() == "10"
  expect demand.fixed().decimal() == "11110"
  expect demand.unfixable.decimal() == "100001"
  expect demand.count(:shim(70)).is_zero()
}
