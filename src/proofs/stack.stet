// What the counts by gap mean while the stack is only partly added up.
part of stack

// A gap with no limit on its size.
spec data Exactly { microns: Int }

spec fn is_gap(microns: Int) -> Bool { i128.min_value() <= microns <= i128.max_value() }

spec fn count_at(counts: Map<Gap, Nat>, gap: Int) -> Int {
  if is_gap(gap) and counts.get(gap) is some(count) { count.value() } else { 0 }
}

spec fn sum_of(counts: Map<Gap, Nat>) -> Int { counts.values().sum(count => count.value()) }

spec fn has_no_zeros(counts: Map<Gap, Nat>) -> Bool {
  every _, count in counts { count.value() > 0 }
}

// The count for a gap once one more part is on the stack.
spec fn count_with(counts: Map<Gap, Nat>, part: Part, gap: Int) -> Int {
  part.measurements.sum(each => {
    each.pieces * count_at(counts, gap_without(gap, part.direction, each.size))
  })
}

proof fn ways_step(parts: [Part], part: Part, counts: Map<Gap, Nat>, gap: Int) {
  require every each: Exactly { count_at(counts, each.microns) == ways(parts, each.microns) }
  claim ways(parts + [part], gap) == count_with(counts, part, gap)
}
