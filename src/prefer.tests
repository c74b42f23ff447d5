import big { Nat }
import random
import ./model
import ./stack { tallies_of }

// `counts` has each gap and its count, narrowest first.
fn best(
  counts: [(Int, Int)],
  low: Int,
  high: Int,
  catalog: [Thickness],
  limit: Int,
  preference: Preference,
  tolerance: fit.Tolerance = 0,
) -> List<Int> {
  allowed = Allowed { low, high, tolerance }
  best_shims(tallies_of(counts), allowed, catalog, limit, preference).map(shim => Int(shim))
}

test "thinnest and thickest take the two ends of a tie" {
  counts = [(245, 2), (250, 6), (280, 1), (285, 3)]
  catalog = List.filled_by(17, at => Thickness(180 + 5 * at))
  expect best(counts, 40, 60, catalog, 2, :thinnest) == [190, 225]
  expect best(counts, 40, 60, catalog, 2, :thickest) == [205, 240]
}

test "centered takes the set that ends nearest the middle" {
  expect best([(250, 1)], 40, 60, [190, 200, 210], 1, :centered) == [200]
  expect best([(245, 1), (250, 1), (255, 5)], 40, 60, [190, 195, 200, 205, 210, 215], 3, :centered)
    == [205]

  counts = [(240, 1), (245, 6), (250, 2), (255, 2), (260, 7), (265, 1)]
  catalog = List.filled_by(13, at => Thickness(180 + 5 * at))
  expect best(counts, 40, 60, catalog, 2, :centered) == [195, 210]
}

test "the middle may fall on a half micron, and a tie goes to the thinnest" {
  // Shims 3, 17 and 18 each end half a micron from the middle.
  expect best([(5, 50), (6, 4), (20, 4)], 0, 5, [2, 3, 6, 17, 18, 20], 1, :centered) == [3]
}

test "one assembly in 10^40 decides which set is more centered" {
  many = Nat.from_u64(10).pow(40)
  tallies = [Tally { gap: 20, count: many }, Tally { gap: 22, count: many.add(Nat.from_u64(1)) }]
  expect best_shims(tallies, Allowed { low: 0, high: 10 }, [15, 16, 17], 1, :centered) == [17]
}

test "sets that rescue different assemblies are compared all the same" {
  counts = [(10, 1), (20, 1), (30, 1)]
  expect best(counts, 0, 0, [30, 10, 20], 2, :thinnest) == [10, 20]
  expect best(counts, 0, 0, [30, 10, 20], 2, :thickest) == [20, 30]
  expect best(counts, 0, 2, [10, 19, 29], 2, :centered) == [19, 29]
}

test "rescuing the most comes before the preference, and so do the fewest shims" {
  preference = each(Preference.all)
  expect best([(250, 999), (270, 1)], 40, 60, [190, 200, 210], 1, preference) == [210]
  expect best([(240, 1), (260, 1)], 40, 60, [190, 200, 210], 3, preference) == [200]
}

test "the preference chooses among the shims that the tolerance leaves" {
  catalog = List.filled_by(21, at => Thickness(190 + at))
  expect best([(250, 1)], 40, 60, catalog, 1, :thinnest, tolerance: 3) == [193]
  expect best([(250, 1)], 40, 60, catalog, 1, :thickest, tolerance: 3) == [207]
  expect best([(250, 1)], 40, 60, catalog, 1, :centered, tolerance: 3) == [200]
}

test "no shim is stocked for assemblies that are good as they are, whatever the tolerance" {
  counts = [(41, 100), (59, 100), (150, 1)]
  expect best(counts, 40, 60, [10, 100], each(1, 2), each(Preference.all), tolerance: 3) == [100]
}

test "nothing is chosen with no room, no catalog or no gaps" {
  preference = each(Preference.all)
  expect best([(10, 1)], 0, 0, [10], 0, preference) == []
  expect best([(10, 1)], 0, 0, [], 1, preference) == []
  expect best([], 0, 0, [10], 1, preference) == []
}

test "the largest numbers don't overflow" {
  most = Int.max_value()
  least = Int.min_value()
  expect best([(most, most)], least, most - 1, [1, most], 1, :thinnest) == [1]
  expect best([(most, most)], least, most - 1, [1, most], 1, :thickest) == [most]
  expect best([(most, most)], least, most - 1, [1, most], 1, :centered) == [most]
  expect best([(-1, most)], least, least, [1, most], 1, each(Preference.all)) == [most]
}

test "the largest tolerance doesn't overflow" {
  most = Int.max_value()
  least = Int.min_value()
  preference = each(Preference.all)

  // The thicker shim leaves a gap of 0. These aim for -2 to 0, and for -1 alone.
  expect best([(most, most)], least, most - 1, [1, most], 1, preference, most - 1) == [most]
  expect best([(most, most)], least, most - 1, [1, most], 1, preference, most) == []
}

fn compare_with_model(gaps: [Int], shop: model.Shop, preference: Preference) {
  catalog = shop.catalog.map(shim => Thickness(shim))
  counts = model.gap_counts(gaps)
  expect best(counts, shop.low, shop.high(), catalog, shop.stock, preference, shop.tolerance)
    == shop.best_set(gaps, preference.name)
}

test "matches trying every set" (nearby: List<model.NearbyGap>, shop: model.Shop) {
  for preference in Preference.all { compare_with_model(nearby, shop, preference) }
}

// Each gap has the same count, so that many sets tie.
test "ties are settled as by trying every set, for each choice among eight gaps" {
  shop = model.Shop { low: 0, width: each(0..=2), catalog: [3, 4, 5, 7, 8, 10], stock: each(1..=4) }
  preference = each(Preference.all)
  var choices: List<List<Int>> = [[]]
  for gap in 3..=10 { choices.append(choices.map(gaps => gaps + [gap])) }
  for gaps in choices { compare_with_model(gaps, shop, preference) }
}

// A generated shop seldom stocks several shims that each have several options.
test "a full catalog is searched as by trying every set" (seed: u64) {
  var rng = random.new(seed)
  gaps = List.filled_by(4 + rng.below(12), _ => 8 + rng.below(18))
  catalog = List.filled_by(9, at => model.SmallShim(3 + 2 * at + rng.below(2)))
  shop = model.Shop { low: 0, width: 2 + rng.below(4), catalog, stock: 2 + rng.below(4) }
  for tolerance in 0..=2 {
    for preference in Preference.all {
      compare_with_model(gaps, model.Shop { ..shop, tolerance }, preference)
    }
  }
}
