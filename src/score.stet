// Scores shims for the `centered` preference.
//
// A shim scores for each assembly that it rescues: a bonus, plus the margin that it leaves to the
// nearer limit. A set scores what its best shim does at each gap. The bonus is more than all the
// margins together, so the set with the highest score rescues the most, and then centers them best.
import big { Integer }
import ./fit { Allowed, Thickness }
import ./stack { Tally }

// Running totals over the combinations that need a shim: how many there are, and their gaps.
data Totals { count: Integer, gaps: Integer }

// `totals[n]` covers the first n tallies.
pub type Scores { tallies: [Tally], allowed: Allowed, bonus: Integer, totals: List<Totals> }

pub fn Scores.new(tallies: [Tally], allowed: Allowed) -> Scores {
  var sums = Totals { count: Integer.from_int(0), gaps: Integer.from_int(0) }
  var totals: List<Totals> = [sums]
  for tally in tallies {
    if not allowed.has(tally.gap) {
      count = tally.count.to_integer()
      sums = Totals { count: sums.count.add(count), gaps: sums.gaps.add(times(count, tally.gap)) }
    }

    totals.push(sums)
  }

  bonus = times(sums.count, i128(allowed.high) - allowed.low).add_int(1)
  Scores { tallies, allowed, bonus, totals }
}

fn times(number: Integer, factor: i128) -> Integer { number.mul(Integer.from_i128(factor)) }

fn Scores.up_to(self, widest: i128) -> read Totals {
  @totals[@tallies.partition_point(tally => tally.gap <= widest)]
}

// What's counted twice if two shims' scores are added, which is the lower of the two at each gap.
// A shim's overlap with itself is its whole score.
pub fn Scores.overlap(self, thin: Int, thick: Int) -> Integer {
  // Both shims fit the gaps from `first` to `last`.
  first = i128(@allowed.low) + thick
  last = i128(@allowed.high) + thin
  if first > last { return Integer.from_int(0) }

  // The smaller margin is `gap - first` up to halfway, and then `last - gap`.
  start = @up_to(first - 1)
  middle = @up_to((first + last).floor_div(2))
  end = @up_to(last)
  rising = middle.gaps.sub(start.gaps).sub(times(middle.count.sub(start.count), first))
  falling = times(end.count.sub(middle.count), last).sub(end.gaps.sub(middle.gaps))
  @bonus.mul(end.count.sub(start.count)).add(rising).add(falling)
}
