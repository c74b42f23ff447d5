// The parts of a stack, and how many combinations of them give each gap.
import big { Integer, Nat }

part proofs/stack

// A gap in microns. It's wider than a size, so that adding up a stack's sizes can't overflow.
pub type Gap = i128

pub type Microns = Int where it >= 0

// It's wider than a count in the design, so that adding those up can't overflow.
pub type Pieces = i128 where it >= 1

// Whether a part's size widens the gap or narrows it.
pub type Direction = add | subtract

// How many pieces of a part were measured at one size.
pub data Measurement { size: Microns, pieces: Pieces }

fn Measurement.count(self) -> Nat { Integer.from_i128(@pieces).magnitude }

// Each size once, smallest first. Every size is multiplied into every gap, so a repeat would cost
// as much as a new size.
pub type Histogram = List<Measurement>
  where every at in 1..it.size { it[at - 1].size < it[at].size }

pub data Part { name: Text, direction: Direction, measurements: Histogram }

// How many combinations of pieces give one gap, before any shim goes in.
pub data Tally { gap: Gap, count: Nat }

// The number of ways to pick one piece of each part.
pub spec fn combinations(parts: [Part]) -> Int {
  last = parts.last() else return 1
  combinations(parts[..parts.size - 1]) * last.measurements.sum(each => each.pieces)
}

// The number of those combinations that give this gap.
pub spec fn ways(parts: [Part], gap: Int) -> Int {
  decreases parts.size

  last = parts.last() else return if gap == 0 { 1 } else { 0 }
  last.measurements.sum(each => {
    each.pieces * ways(parts[..parts.size - 1], gap_without(gap, last.direction, each.size))
  })
}

// What the gap was before a piece went in.
pub spec fn gap_without(gap: Int, direction: Direction, size: Int) -> Int {
  match direction {
    :add => gap - size
    :subtract => gap + size
  }
}

pub spec fn total(tallies: [Tally]) -> Int { tallies.sum(tally => tally.count.value()) }

pub spec fn gaps_ascend(tallies: [Tally]) -> Bool {
  every later in 0..tallies.size {
    every earlier in 0..later { tallies[earlier].gap < tallies[later].gap }
  }
}

// The product of these counts.
pub spec fn product(counts: [Nat]) -> Int {
  last = counts.last() else return 1
  product(counts[..counts.size - 1]) * last.value()
}

pub spec fn pieces_at(measurements: [Measurement], size: Int) -> Int {
  measurements.sum(each => if each.size == size { each.pieces } else { 0 })
}

// Adds up the pieces of each size, from lines that may repeat a size and come in any order.
pub fn histogram(lines: [Measurement]) -> Histogram {
  claim every each in result { each.pieces == pieces_at(lines, each.size) }
  claim every size: Microns {
    pieces_at(lines, size) == 0 or any each in result { each.size == size }
  }

  // No piece is lost or counted twice.
  claim result.sum(each => each.pieces) == lines.sum(each => each.pieces)

  var by_size = Map<Microns, Pieces>()
  for line in lines {
    by_size[line.size] = (by_size.get(line.size) else 0) + line.pieces
  }

  var merged =
    by_size.entry_list().map(entry => Measurement { size: entry.key, pieces: entry.value })
  merged.sort_by(each => each.size)
  merged
}

// A part is the same however its pieces are split among its lines, and in whatever order they come.
pub proof fn only_the_pieces_matter(one: [Measurement], other: [Measurement]) {
  require every size: Microns { pieces_at(one, size) == pieces_at(other, size) }
  claim histogram(one) == histogram(other)

  same_members_sorted(histogram(one), histogram(other), (a, b) => a.size < b.size)
}

// How many pieces of each part were measured.
pub fn count_pieces(parts: [Part]) -> List<Nat> {
  claim result.size == parts.size
  claim every at, part in parts {
    result[at].value() == part.measurements.sum(each => each.pieces)
  }

  claim product(result) == combinations(parts)

  var counts = List<Nat>()
  for part in parts {
    var count = Nat.zero()
    for each in part.measurements { count = count.add(each.count()) }
    counts.push(count)
  }

  counts
}

// Lists every gap that the parts can give, and no other, narrowest first.
pub fn count_gaps(parts: [Part]) -> List<Tally> {
  claim every tally in result { tally.count.value() == ways(parts, tally.gap) }
  claim every tally in result { tally.count.value() > 0 }
  claim every gap: Gap {
    ways(parts, gap) == 0 or any tally in result { tally.gap == gap }
  }

  claim total(result) == combinations(parts)
  claim gaps_ascend(result)

  var counts = Map<Gap, Nat>()
  counts[0] = Nat.from_u64(1)
  for at, part in parts {
    invariant every gap: Exactly {
      count_at(counts, gap.microns) == ways(parts[..at], gap.microns)
    }

    invariant sum_of(counts) == combinations(parts[..at])

    prove every gap: Exactly {
      ways(parts[..at + 1], gap.microns) == count_with(counts, part, gap.microns)
    } by {
      ways_step(parts[..at], part, counts, gap.microns)
    }

    counts = with_part(counts, part)
  }

  sorted_tallies(counts)
}

fn sorted_tallies(counts: Map<Gap, Nat>) -> List<Tally> {
  claim every tally in result { counts.get(tally.gap) == tally.count }
  claim every gap, _ in counts {
    any tally in result { tally.gap == gap }
  }

  claim total(result) == sum_of(counts)
  claim gaps_ascend(result)

  var tallies = counts.entry_list().map(entry => Tally { gap: entry.key, count: entry.value })
  tallies.sort_by(tally => tally.gap)
  tallies
}

// Returns the count for each gap once one more part is on the stack.
fn with_part(counts: Map<Gap, Nat>, part: Part) -> Map<Gap, Nat> {
  proved require has_no_zeros(counts)
  claim every gap: Exactly {
    count_at(result, gap.microns) == count_with(counts, part, gap.microns)
  }

  claim sum_of(result) == sum_of(counts) * part.measurements.sum(each => each.pieces)
  claim has_no_zeros(result)

  var next = Map<Gap, Nat>()
  for at, measurement in part.measurements {
    invariant every gap: Exactly {
      count_at(next, gap.microns) == part.measurements[..at].sum(each => {
        each.pieces * count_at(counts, gap_without(gap.microns, part.direction, each.size))
      })
    }

    invariant sum_of(next) == sum_of(counts) * part.measurements[..at].sum(each => each.pieces)

    shift = match part.direction {
      :add => measurement.size
      :subtract => -measurement.size
    }

    add_shifted(edit next, counts, shift, measurement.count())
  }

  next
}

// Multiplies each of `counts` by `factor`, and adds it to `sums` at a gap that's `shift` wider.
fn add_shifted(edit sums: Map<Gap, Nat>, counts: Map<Gap, Nat>, shift: Int, factor: Nat) {
  proved require has_no_zeros(sums) and has_no_zeros(counts) and factor.value() > 0
  claim every gap: Exactly {
    count_at(sums, gap.microns)
      == count_at(old sums, gap.microns) + factor.value() * count_at(counts, gap.microns - shift)
  }

  claim sum_of(sums) == sum_of(old sums) + factor.value() * sum_of(counts)
  claim has_no_zeros(sums)

  for gap, count in counts {
    invariant every each: Exactly {
      source = each.microns - shift
      is_done = is_gap(source) and not _rest.has(source)
      count_at(sums, each.microns)
        == count_at(old sums, each.microns)
          + if is_done { factor.value() * count_at(counts, source) } else { 0 }
    }

    add_at(edit sums, gap + shift, count.mul(factor))
  }
}

fn add_at(edit sums: Map<Gap, Nat>, gap: Gap, amount: Nat) {
  proved require has_no_zeros(sums) and amount.value() > 0
  claim every each: Exactly {
    count_at(sums, each.microns)
      == count_at(old sums, each.microns) + if each.microns == gap { amount.value() } else { 0 }
  }

  claim sum_of(sums) == sum_of(old sums) + amount.value()
  claim has_no_zeros(sums)

  edit sum = sums.get_or_insert(gap, Nat.zero())
  sum = sum.add(amount)
}
