// Scores shims for the `centered` preference. prefer.stet says where this fits in.
//
// A shim scores for each assembly that it rescues: a bonus, plus the margin that it leaves to the
// nearer end of the range to aim for. A set scores what its best shim does at each gap. The bonus
// is more than all the margins together, so the set with the highest score rescues the most, and
// then centers them best.
import big { Integer }
import ./fit { Allowed, Thickness, is_within, is_within_aim, margin }
import ./shim_sets { fits_in_a_list, lost, off_center, off_center_at, shims_ascend }
import ./stack { Tally }

part proofs/score

// Running totals over the combinations that need a shim: how many there are, and their gaps.
data Totals { count: Integer, gaps: Integer }

// `totals[n]` covers the first n tallies.
pub type Scores {
  pub readonly tallies: [Tally],
  pub readonly allowed: Allowed,
  bonus: Integer,
  totals: List<Totals>,
}
  claim stack.gaps_ascend(@tallies) and @totals.size == @tallies.size + 1
  claim every at, sums in @totals { are_totals(@tallies[..at], @allowed, sums) }
  claim @bonus.value()
    == count_of(@tallies, @allowed) * (@allowed.aim_high() - @allowed.aim_low()) + 1

// The score of a set of shims.
pub spec fn Scores.of_set(self, shims: [Thickness]) -> Int {
  @tallies.sum(tally => best_at(tally, @allowed, @bonus.value(), shims))
}

// The lower of two shims' scores at each gap, added up.
pub spec fn Scores.shared(self, thin: Int, thick: Int) -> Int {
  @tallies.sum(tally => lower_at(tally, @allowed, @bonus.value(), thin, thick))
}

pub fn Scores.new(tallies: [Tally], allowed: Allowed) -> Scores {
  proved require stack.gaps_ascend(tallies)
  claim result.tallies == tallies and result.allowed == allowed

  var sums = Totals { count: Integer.from_int(0), gaps: Integer.from_int(0) }
  var totals: List<Totals> = [sums]
  for at, tally in tallies {
    invariant totals.size == at + 1 and are_totals(tallies[..at], allowed, sums)

    if not allowed.has(tally.gap) {
      count = tally.count.to_integer()
      sums = Totals { count: sums.count.add(count), gaps: sums.gaps.add(times(count, tally.gap)) }
    }

    totals.push(sums)
  }

  bonus = times(sums.count, i128(allowed.aim_high()) - allowed.aim_low()).add_int(1)
  Scores { tallies, allowed, bonus, totals }
}

fn times(number: Integer, factor: i128) -> Integer {
  claim result.value() == number.value() * factor

  number.mul(Integer.from_i128(factor))
}

fn Scores.up_to(self, widest: i128) -> read Totals {
  claim result.count.value() == count_up_to(@tallies, @allowed, widest)
  claim result.gaps.value() == gaps_up_to(@tallies, @allowed, widest)

  end = @tallies.partition_point(tally => tally.gap <= widest)
  proof totals_of_prefix(@tallies, @allowed, widest, end)
  @totals[end]
}

// This looks needless, but the prover has stopped with an overflow when it was inline in `overlap`.
// As a function, it gives that proof the one fact that it needs, in place of a division.
fn halfway_between(first: i128, last: i128) -> i128 {
  claim 0 <= first + last - 2 * result <= 1

  (first + last).floor_div(2)
}

// What's counted twice if two shims' scores are added, which is the lower of the two at each gap.
pub fn Scores.overlap(self, thin: Int, thick: Int) -> Integer {
  proved require thin <= thick
  claim result.value() == @shared(thin, thick)

  // Both shims fit the gaps from `first` to `last`.
  first = i128(@allowed.aim_low()) + thick
  last = i128(@allowed.aim_high()) + thin
  if first > last { return Integer.from_int(0) }

  // The smaller margin is `gap - first` up to halfway, and then `last - gap`.
  halfway = halfway_between(first, last)
  start = @up_to(first - 1)
  middle = @up_to(halfway)
  end = @up_to(last)
  rising = middle.gaps.sub(start.gaps).sub(times(middle.count.sub(start.count), first))
  falling = times(end.count.sub(middle.count), last).sub(end.gaps.sub(middle.gaps))
  proof overlap_from_totals(@tallies, @allowed, @bonus.value(), thin, thick, first, halfway, last)
  @bonus.mul(end.count.sub(start.count)).add(rising).add(falling)
}

// A shim's overlap with itself is its whole score.
pub fn Scores.of_shim(self, shim: Int) -> Integer {
  claim result.value() == @shared(shim, shim)

  @overlap(shim, shim)
}
