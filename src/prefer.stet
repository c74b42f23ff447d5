// Lets the design's preference choose among the equally good sets of shims.
import ./center
import ./choose { is_best, is_from, is_no_thicker, ties_with }
import ./demand { lost }
import ./fit { Allowed, Preference, Thickness }
import ./score { Scores }
import ./stack { Tally }

part proofs/mirror

// Returns the set of at most `limit` shims that rescues the most, thinnest first. Of the sets that
// tie, it returns the smallest, and then the one that suits the preference.
pub fn best_shims(
  tallies: [Tally],
  allowed: Allowed,
  catalog: [Thickness],
  limit: Int,
  preference: Preference,
) -> List<Thickness> {
  require limit >= 0
  proved require stack.gaps_ascend(tallies)

  shims = match preference {
    :thinnest => thinnest_set(tallies, allowed, catalog, limit)
    :thickest => choose.thickest_set(tallies, allowed, catalog, limit)
    :centered => centered_set(tallies, allowed, catalog, limit)
  }

  shims.map(shim => Thickness(shim))
}

// In a mirror, every shim fits the same assemblies as before, but the thinnest looks thickest. A
// gap is reflected to `-1 - gap`, since negating the lowest limit would overflow.
fn thinnest_set(tallies: [Tally], allowed: Allowed, catalog: [Thickness], limit: Int) -> List<Int> {
  require limit >= 0
  proved require stack.gaps_ascend(tallies)
  claim is_best(tallies, allowed, catalog, limit, result)
  claim every other: List<Int> {
    if ties_with(tallies, allowed, catalog, result, other) { is_no_thicker(result, other) }
  }

  var mirrored = tallies.map(tally => Tally { gap: -1 - tally.gap, count: tally.count })
  mirrored.reverse()
  limits = Allowed { low: -1 - allowed.high, high: -1 - allowed.low }
  prove is_mirror(tallies, allowed, mirrored, limits)
  thickest = choose.thickest_set(mirrored, limits, negated(catalog), limit)
  shims = negated(thickest)
  proof mirror_image(tallies, allowed, catalog, mirrored, limits, shims)
  prove flipped(shims) == thickest
  prove every other: List<Int> {
    if is_from(catalog, other) {
      (if other.size <= limit {
        lost(tallies, allowed, shims) <= lost(tallies, allowed, other)
      })
        and (if other.size < shims.size {
          lost(tallies, allowed, shims) < lost(tallies, allowed, other)
        })
        and (if ties_with(tallies, allowed, catalog, shims, other) { is_no_thicker(shims, other) })
    }
  } by {
    mirror_image(tallies, allowed, catalog, mirrored, limits, other)
    prove every shim in flipped(other) { Int.min_value() <= shim <= Int.max_value() }
    prove if ties_with(tallies, allowed, catalog, shims, other) {
      is_no_thicker(flipped(other), thickest)
    }

    flipping_reverses_order(other, shims)
  }

  shims
}

// Negates each shim, and turns the list around so that an ascending one still ascends.
fn negated(shims: [Int]) -> List<Int> {
  claim result == flipped(shims)

  shims.map(shim => -shim).reversed()
}

// At each place, every equally good set has a shim between the thinnest set's and the thickest
// set's. That usually leaves few to try.
fn centered_set(tallies: [Tally], allowed: Allowed, catalog: [Thickness], limit: Int) -> List<Int> {
  require limit >= 0
  proved require stack.gaps_ascend(tallies)

  thickest = choose.thickest_set(tallies, allowed, catalog, limit)
  thinnest = thinnest_set(tallies, allowed, catalog, thickest.size)
  sorted = catalog.sorted()
  var options = List<[Int]>()
  for place in 0..thickest.size {
    options.push(between(sorted, thinnest[place], thickest[place]))
  }

  center.best_set(Scores.new(tallies, allowed), options)
}

fn between(sorted: [Int], thinnest: Int, thickest: Int) -> [Int] {
  sorted[
    sorted.partition_point(shim => shim < thinnest)..sorted.partition_point(
      shim => shim <= thickest
    )
  ]
}
