import big { Nat }
import ./model

// `counts` has each gap and its count, narrowest first.
fn best(
  counts: [(Int, Int)],
  low: Int,
  high: Int,
  catalog: [Thickness],
  limit: Int,
  preference: Preference,
) -> List<Int> {
  tallies = counts.map(((gap, count)) => Tally { gap, count: Nat.from_u64(u64(count)) })
  best_shims(tallies, Allowed { low, high }, catalog, limit, preference).map(shim => Int(shim))
}

test "thinnest and thickest take the two ends of a tie" {
  counts = [(245, 2), (250, 6), (280, 1), (285, 3)]
  catalog = List.filled_by(17, at => Thickness(180 + 5 * at))
  expect best(counts, 40, 60, catalog, 2, :thinnest) == [190, 225]
  expect best(counts, 40, 60, catalog, 2, :thickest) == [205, 240]
}

test "sets that rescue different assemblies are compared all the same" {
  counts = [(10, 1), (20, 1), (30, 1)]
  expect best(counts, 0, 0, [30, 10, 20], 2, :thinnest) == [10, 20]
  expect best(counts, 0, 0, [30, 10, 20], 2, :thickest) == [20, 30]
}

test "rescuing the most comes before the preference, and so do the fewest shims" {
  preference = each(Preference.all)
  expect best([(250, 999), (270, 1)], 40, 60, [190, 200, 210], 1, preference) == [210]
  expect best([(240, 1), (260, 1)], 40, 60, [190, 200, 210], 3, preference) == [200]
}

test "nothing is chosen with no room, no catalog or no gaps" {
  preference = each(Preference.all)
  expect best([(10, 1)], 0, 0, [10], 0, preference) == []
  expect best([(10, 1)], 0, 0, [], 1, preference) == []
  expect best([], 0, 0, [10], 1, preference) == []
}

test "the largest numbers don't overflow" {
  most = Int.max_value()
  least = Int.min_value()
  expect best([(most, most)], least, most - 1, [1, most], 1, :thinnest) == [1]
  expect best([(most, most)], least, most - 1, [1, most], 1, :thickest) == [most]
  expect best([(-1, most)], least, least, [1, most], 1, each(Preference.all)) == [most]
}

fn compare_with_model(gaps: [Int], shop: model.Shop, preference: Preference) {
  catalog = shop.catalog.map(shim => Thickness(shim))
  high = shop.low + shop.width
  expect best(model.histogram(gaps), shop.low, high, catalog, shop.stock, preference)
    == shop.best_set(gaps, preference.name)
}

type NearbyGap = Int where -10 <= it <= 30

test "matches trying every set" (nearby: List<NearbyGap>, shop: model.Shop) {
  for preference in Preference.all { compare_with_model(nearby, shop, preference) }
}

// Each gap has the same count, so that many sets tie.
test "ties are settled as by trying every set, for each choice among eight gaps" {
  shop = model.Shop { low: 0, width: each(0..=2), catalog: [3, 4, 5, 7, 8, 10], stock: each(1..=4) }
  preference = each(Preference.all)
  var choices: List<List<Int>> = [[]]
  for gap in 3..=10 { choices.append(choices.map(gaps => gaps + [gap])) }
  for gaps in choices { compare_with_model(gaps, shop, preference) }
}
