// Counts exactly how many of the batches that could be built would run out of one shim.
import big { Nat }
import ./rounding { Figure }

pub const max_batch = 10_000

pub type Batch = Int where 1 <= it <= max_batch

// Each assembly is drawn independently, so there are `count` equally likely ways to build a batch.
pub type Batches {
  pub readonly size: Batch,
  pub readonly combinations: Nat,
  pub readonly count: Nat,
}

pub fn Batches.new(size: Batch, combinations: Nat) -> Batches {
  Batches { size, combinations, count: combinations.pow(size) }
}

// How many batches run out with `pieces` in hand. It's worked out one piece at a time, from the
// fewest up, since most shims go into only a small part of a batch.
pub type Shortage {
  batches: Batches,
  credited: Nat,  // the combinations that call for the shim
  others: Nat,    // those that don't
  pub readonly pieces: Int,
  using_all: Nat,  // the batches that call for just `pieces`, unless that's the whole batch
  running_out: Nat,
}

// Starts with the fewest pieces that any batch calls for.
pub fn Shortage.new(batches: Batches, credited: Nat) -> Shortage {
  require not credited.is_zero()

  others = batches.combinations.checked_sub(credited)
    else panic("a shim is credited with some of the combinations")
  using_all = others.pow(batches.size)
  running_out = batches.count.checked_sub(using_all) else panic("those are some of the batches")
  var shortage = Shortage { batches, credited, others, pieces: 0, using_all, running_out }
  if others.is_zero() { shortage.cover_whole_batch() }
  shortage
}

fn Shortage.cover_whole_batch(edit self) {
  @pieces = @batches.size
  @running_out = Nat.zero()
}

fn Shortage.add_piece(edit self) {
  // This is the ratio between neighboring terms of the binomial distribution.
  numerator = @credited.mul(Nat.from_u64(u64(@batches.size - @pieces)))
  denominator = @others.mul(Nat.from_u64(u64(@pieces + 1)))
  division = @using_all.mul(numerator).div_rem(denominator)
    else panic("a shim that every assembly gets starts with the whole batch")
  @running_out = @running_out.checked_sub(division.quotient)
    else panic("those batches ran out with one piece fewer")
  @using_all = division.quotient
  @pieces += 1
}

// Adds pieces until no more than `limit` batches run out.
pub fn Shortage.lower_to(edit self, limit: Nat) {
  // Any fewer could run out, so there's no need to try each number.
  if limit.is_zero() { return @cover_whole_batch() }
  while @running_out.compare(limit) > 0 { @add_piece() }
}

// The chance of running out with `in_hand` pieces, as a rounded share of `whole` units.
pub fn Shortage.risk_with(take self, in_hand: i128, whole: Nat) -> Figure {
  require in_hand >= @pieces, not whole.is_zero()

  if in_hand >= @batches.size { return :nearest(Nat.zero()) }

  // Once the chance is under half a unit, further pieces can't change the figure.
  half_unit = @batches.count.div_rem(whole.add(whole)) else panic("the whole isn't zero")
  while @pieces < in_hand and @running_out.compare(half_unit.quotient) >= 0 { @add_piece() }
  rounding.share(@running_out, @batches.count, whole)
}
