// Why the best pick between the thinnest and the thickest set is the most centered of all that tie.
part of prefer

// `shims` has just the catalog's shims in this range, in order.
spec fn is_between(catalog: [Thickness], thinnest: Int, thickest: Int, shims: [Thickness]) -> Bool {
  shims.is_sorted()
    and (every shim in shims { catalog.has(shim) and thinnest <= shim <= thickest })
    and every shim in catalog {
      if thinnest <= shim <= thickest { shims.has(shim) }
    }
}

spec fn are_between(
  catalog: [Thickness],
  thinnest: [Int],
  thickest: [Int],
  options: [[Thickness]],
) -> Bool {
  is_no_thicker(thinnest, thickest)
    and options.size == thickest.size
    and every place in 0..options.size {
      is_between(catalog, thinnest[place], thickest[place], options[place])
    }
}

proof fn bounds_give_options(
  catalog: [Thickness],
  thinnest: [Int],
  thickest: [Int],
  options: [[Thickness]],
) {
  require are_between(catalog, thinnest, thickest, options)
  require is_from(catalog, thickest), shims_ascend(thickest)
  claim center.are_options(options)
}

proof fn best_pick_is_best(
  scores: Scores,
  catalog: [Thickness],
  limit: Int,
  thinnest: List<Int>,
  thickest: List<Int>,
  options: [[Thickness]],
  shims: List<Thickness>,
) {
  require are_between(catalog, thinnest, thickest, options)
  require is_best(scores.tallies, scores.allowed, catalog, limit, thickest)
  require every other: List<Int> {
    if ties_with(scores.tallies, scores.allowed, catalog, thickest, other) {
      is_no_thicker(thinnest, other) and is_no_thicker(other, thickest)
    }
  }

  require center.is_pick(options, shims), fits_in_a_list(shims.size)
  require every other: List<Thickness> {
    if center.is_pick(options, other) { center.beats(scores, shims, other) }
  }

  claim is_best(scores.tallies, scores.allowed, catalog, limit, shims)
  claim every other: List<Thickness> {
    if ties_with(scores.tallies, scores.allowed, catalog, shims, other) {
      centers_better(scores.tallies, scores.allowed, shims, other)
    }
  }

  tallies = scores.tallies
  allowed = scores.allowed
  known = thickest.map(shim => Thickness(shim))
  prove known == thickest
  prove center.is_pick(options, known)
  scores.rank_sets(shims, known)
  prove is_from(catalog, shims)
  prove lost(tallies, allowed, shims) == lost(tallies, allowed, thickest)
  prove every other: List<Thickness> {
    if ties_with(tallies, allowed, catalog, shims, other) {
      centers_better(tallies, allowed, shims, other)
    }
  } by {
    scores.rank_sets(shims, other)
  }
}
