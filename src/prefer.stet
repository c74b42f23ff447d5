// Picks the shims to stock, and lets the design's preference choose among the equally good sets.
//
// Four modules share that job, and it starts here, at `best_shims`:
// - choose.stet finds the thickest of the best sets, which is the answer for `thickest`.
// - This module gets the answer for `thinnest` by running that search on a mirror image. For
//   `centered`, it runs both, and lists the shims that lie between the two sets at each place.
// - center.stet then picks one of those shims for each place, to make the highest score.
// - score.stet works out the scores, so that the highest rescues the most and then centers best.
import ./center
import ./choose { is_best, is_from, ties_with }
import ./fit { Allowed, Preference, Thickness }
import ./score { Scores }
import ./shim_sets { fits_in_a_list, is_no_thicker, lost, off_center, shims_ascend, sorts_first }
import ./stack { Tally }

part proofs/mirror, proofs/prefer

// The preference takes the chosen set over the other, or they're the same. For `thinnest` and
// `thickest`, that's so at every place, and not just at the first where they differ.
pub spec fn suits(
  preference: Preference,
  tallies: [Tally],
  allowed: Allowed,
  chosen: [Thickness],
  other: [Thickness],
) -> Bool {
  require fits_in_a_list(chosen.size), fits_in_a_list(other.size)

  match preference {
    :thinnest => is_no_thicker(chosen, other)
    :thickest => is_no_thicker(other, chosen)
    :centered => centers_better(tallies, allowed, chosen, other)
  }
}

// The chosen set leaves the gaps nearer the middle in all, or as near and is the thinner one.
pub spec fn centers_better(
  tallies: [Tally],
  allowed: Allowed,
  chosen: [Thickness],
  other: [Thickness],
) -> Bool {
  require fits_in_a_list(chosen.size), fits_in_a_list(other.size)

  lead = off_center(tallies, allowed, other) - off_center(tallies, allowed, chosen)
  lead > 0 or (lead == 0 and sorts_first(chosen, other))
}

// Returns the set of at most `limit` shims that rescues the most, thinnest first. Of the sets that
// tie, it returns the smallest, and then the one that suits the preference.
pub fn best_shims(
  tallies: [Tally],
  allowed: Allowed,
  catalog: [Thickness],
  limit: Int,
  preference: Preference,
) -> List<Thickness> {
  require limit >= 0
  proved require stack.gaps_ascend(tallies)
  claim is_best(tallies, allowed, catalog, limit, result)
  claim every other: List<Thickness> {
    if ties_with(tallies, allowed, catalog, result, other) {
      suits(preference, tallies, allowed, result, other)
    }
  }

  match preference {
    :thinnest => as_thicknesses(thinnest_set(tallies, allowed, catalog, limit))
    :thickest => as_thicknesses(choose.thickest_set(tallies, allowed, catalog, limit))
    :centered => centered_set(tallies, allowed, catalog, limit)
  }
}

fn as_thicknesses(shims: [Int]) -> List<Thickness> {
  proved require every shim in shims { shim >= 1 }
  claim result == shims

  shims.map(shim => Thickness(shim))
}

// In a mirror, every shim fits the same assemblies as before, but the thinnest looks thickest. A
// gap is reflected to `-1 - gap`, since negating the lowest limit would overflow.
fn thinnest_set(tallies: [Tally], allowed: Allowed, catalog: [Thickness], limit: Int) -> List<Int> {
  require limit >= 0
  proved require stack.gaps_ascend(tallies)
  claim is_best(tallies, allowed, catalog, limit, result)
  claim every other: List<Int> {
    if ties_with(tallies, allowed, catalog, result, other) { is_no_thicker(result, other) }
  }

  var mirrored = tallies.map(tally => Tally { gap: -1 - tally.gap, count: tally.count })
  mirrored.reverse()
  limits = Allowed { low: -1 - allowed.high, high: -1 - allowed.low, tolerance: allowed.tolerance }
  thickest = choose.thickest_set(mirrored, limits, negated(catalog), limit)
  shims = negated(thickest)
  proof mirror_image(tallies, allowed, catalog, mirrored, limits, shims)
  prove flipped(shims) == thickest
  prove every other: List<Int> {
    if is_from(catalog, other) {
      (if other.size <= limit {
        lost(tallies, allowed, shims) <= lost(tallies, allowed, other)
      })
        and (if other.size < shims.size {
          lost(tallies, allowed, shims) < lost(tallies, allowed, other)
        })
        and (if ties_with(tallies, allowed, catalog, shims, other) { is_no_thicker(shims, other) })
    }
  } by {
    mirror_image(tallies, allowed, catalog, mirrored, limits, other)
    prove every shim in flipped(other) { Int.min_value() <= shim <= Int.max_value() }
    prove if ties_with(tallies, allowed, catalog, shims, other) {
      is_no_thicker(flipped(other), thickest)
    }
  }

  shims
}

// Negates each shim, and turns the list around so that an ascending one still ascends.
fn negated(shims: [Int]) -> List<Int> {
  claim result == flipped(shims)

  shims.map(shim => -shim).reversed()
}

// At each place, every equally good set has a shim between the thinnest set's and the thickest
// set's. That usually leaves few to try.
fn centered_set(
  tallies: [Tally],
  allowed: Allowed,
  catalog: [Thickness],
  limit: Int,
) -> List<Thickness> {
  require limit >= 0
  proved require stack.gaps_ascend(tallies)
  claim is_best(tallies, allowed, catalog, limit, result)
  claim every other: List<Thickness> {
    if ties_with(tallies, allowed, catalog, result, other) {
      centers_better(tallies, allowed, result, other)
    }
  }

  thickest = choose.thickest_set(tallies, allowed, catalog, limit)
  thinnest = thinnest_set(tallies, allowed, catalog, thickest.size)

  // The thinnest set is one of those that tie, so it's no thicker at any place.
  prove ties_with(tallies, allowed, catalog, thickest, thinnest)
  sorted = catalog.sorted()
  var options = List<[Thickness]>()
  for place in 0..thickest.size {
    // Each place so far has just the catalog's shims between the two sets'.
    invariant options.size == place
    invariant every done in 0..place {
      is_between(catalog, thinnest[done], thickest[done], options[done])
    }

    shims = between(sorted, thinnest[place], thickest[place])
    options.push(shims)
  }

  scores = Scores.new(tallies, allowed)
  proof bounds_give_options(catalog, thinnest, thickest, options)
  shims = center.best_set(scores, options)
  proof best_pick_is_best(scores, catalog, limit, thinnest, thickest, options, shims)
  shims
}

fn between(sorted: [Thickness], thinnest: Int, thickest: Int) -> [Thickness] {
  proved require sorted.is_sorted() and thinnest <= thickest
  claim is_between(sorted, thinnest, thickest, result)

  start = sorted.partition_point(shim => shim < thinnest)
  end = sorted.partition_point(shim => shim <= thickest)
  sorted[start..end]
}
