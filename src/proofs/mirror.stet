// Why the thickest set for a design's mirror image is the thinnest for the design.
part of prefer

spec fn flipped(shims: [Int]) -> [Int] {
  claim result.size == shims.size
  claim every at in 0..shims.size { result[at] == -shims[shims.size - 1 - at] }
  claim every at in 0..shims.size { shims[at] == -result[shims.size - 1 - at] }

  shims.map(shim => -shim).reversed()
}

spec fn is_mirror(tallies: [Tally], allowed: Allowed, mirrored: [Tally], limits: Allowed) -> Bool {
  limits.low == -1 - allowed.high
    and limits.high == -1 - allowed.low
    and limits.tolerance == allowed.tolerance
    and mirrored.size == tallies.size
    and every at in 0..mirrored.size {
      mirrored[at].gap == -1 - tallies[tallies.size - 1 - at].gap
        and mirrored[at].count.value() == tallies[tallies.size - 1 - at].count.value()
    }
}

proof fn mirror_loses_the_same(
  tallies: [Tally],
  allowed: Allowed,
  mirrored: [Tally],
  limits: Allowed,
  shims: [Int],
) {
  require is_mirror(tallies, allowed, mirrored, limits)
  decreases tallies.size
  claim lost(mirrored, limits, flipped(shims)) == lost(tallies, allowed, shims)

  if tallies.size > 0 {
    last = tallies.size - 1
    mirror_loses_the_same(tallies[..last], allowed, mirrored[1..], limits, shims)
  }
}

proof fn mirror_image(
  tallies: [Tally],
  allowed: Allowed,
  catalog: [Int],
  mirrored: [Tally],
  limits: Allowed,
  shims: [Int],
) {
  require is_mirror(tallies, allowed, mirrored, limits)
  claim lost(mirrored, limits, flipped(shims)) == lost(tallies, allowed, shims)
  claim is_from(flipped(catalog), flipped(shims)) == is_from(catalog, shims)
  claim shims_ascend(flipped(shims)) == shims_ascend(shims)

  mirror_loses_the_same(tallies, allowed, mirrored, limits, shims)
}
