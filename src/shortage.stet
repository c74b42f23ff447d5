// Counts exactly how many of the batches that could be built would run out of one shim.
import big { Nat, power }
import ./rounding { Figure }

part proofs/shortage

pub const max_batch = 10_000

pub type Batch = Int where 1 <= it <= max_batch

// How many ways there are to build a batch that calls for more than `pieces` of a shim, if
// `credited` combinations call for it and `others` don't. The first assembly either takes a piece
// or doesn't, and the rest of the batch has what's left.
pub spec fn ways_to_run_out(credited: Int, others: Int, batch: Int, pieces: Int) -> Int {
  decreases batch

  if batch <= 0 {
    return if pieces < 0 { 1 } else { 0 }
  }

  credited * ways_to_run_out(credited, others, batch - 1, pieces - 1)
    + others * ways_to_run_out(credited, others, batch - 1, pieces)
}

// Each assembly is drawn independently, so there are `count` equally likely ways to build a batch.
pub type Batches {
  pub readonly size: Batch,
  pub readonly combinations: Nat,
  pub readonly count: Nat,
}
  claim @count.value() == power(@combinations.value(), @size)

pub fn Batches.new(size: Batch, combinations: Nat) -> Batches {
  claim result.size == size and result.combinations == combinations

  Batches { size, combinations, count: combinations.pow(size) }
}

// How many batches run out with `pieces` in hand. It's worked out one piece at a time, from the
// fewest up, since most shims go into only a small part of a batch.
pub type Shortage {
  pub readonly batches: Batches,
  pub readonly credited: Nat,  // the combinations that call for the shim
  others: Nat,                 // those that don't
  pub readonly pieces: Int,
  using_all: Nat,  // the batches that call for just `pieces`, unless that's the whole batch
  running_out: Nat,
}
  claim @credited.value() > 0
    and @credited.value() + @others.value() == @batches.combinations.value()
  claim 0 <= @pieces <= @batches.size
  claim @running_out.value()
    == ways_to_run_out(@credited.value(), @others.value(), @batches.size, @pieces)
  claim if @pieces < @batches.size {
    @using_all.value() == ways_to_use(@credited.value(), @others.value(), @batches.size, @pieces)
  }

// How many of the batches call for more than `pieces` of a shim that `credited` combinations get.
pub spec fn Batches.running_out(self, credited: Nat, pieces: Int) -> Int {
  ways_to_run_out(credited.value(), @combinations.value() - credited.value(), @size, pieces)
}

// Starts with the fewest pieces that any batch calls for.
pub fn Shortage.new(batches: Batches, credited: Nat) -> Shortage {
  require not credited.is_zero()
  claim result.batches == batches and result.credited == credited
  claim batches.running_out(credited, result.pieces - 1) == batches.count.value()

  others = batches.combinations.checked_sub(credited)
    else panic("a shim is credited with some of the combinations")
  using_all = others.pow(batches.size)
  running_out = batches.count.checked_sub(using_all) else panic("those are some of the batches")
  proof every_batch_uses_some(credited.value(), others.value(), batches.size, -1)
  proof one_more_piece(credited.value(), others.value(), batches.size, 0)
  proof using_none(credited.value(), others.value(), batches.size)
  proof only_one_outcome(credited.value(), batches.size, batches.size - 1)
  var shortage = Shortage { batches, credited, others, pieces: 0, using_all, running_out }
  if others.is_zero() { shortage.cover_whole_batch() }
  shortage
}

fn Shortage.cover_whole_batch(edit self) {
  proof whole_batch_is_enough(@credited.value(), @others.value(), @batches.size, @batches.size)
  @pieces = @batches.size
  @running_out = Nat.zero()
}

fn Shortage.add_piece(edit self) {
  proved require @pieces < @batches.size
  claim @batches == old @batches and @credited == old @credited and @pieces == old @pieces + 1

  proof one_more_piece(@credited.value(), @others.value(), @batches.size, @pieces + 1)

  // This is the ratio between neighboring terms of the binomial distribution.
  numerator = @credited.mul(Nat.from_u64(u64(@batches.size - @pieces)))
  denominator = @others.mul(Nat.from_u64(u64(@pieces + 1)))
  division = @using_all.mul(numerator).div_rem(denominator)
    else panic("a shim that every assembly gets starts with the whole batch")
  proof divides_evenly(@credited.value(), @others.value(), @batches.size, @pieces)
  prove division.quotient.value()
    == ways_to_use(@credited.value(), @others.value(), @batches.size, @pieces + 1)
  @running_out = @running_out.checked_sub(division.quotient)
    else panic("those batches ran out with one piece fewer")
  @using_all = division.quotient
  @pieces += 1
}

// Adds pieces until no more than `limit` batches run out.
pub fn Shortage.lower_to(edit self, limit: Nat) {
  proved require @batches.running_out(@credited, @pieces - 1) > limit.value()
  claim @batches == old @batches and @credited == old @credited
  claim @batches.running_out(@credited, @pieces) <= limit.value()
  claim @batches.running_out(@credited, @pieces - 1) > limit.value()

  proof whole_batch_is_enough(@credited.value(), @others.value(), @batches.size, @batches.size)
  proof could_run_out(@credited.value(), @others.value(), @batches.size, @batches.size - 1)

  // Any fewer could run out, so there's no need to try each number.
  if limit.is_zero() { return @cover_whole_batch() }
  while @running_out.compare(limit) > 0 { @add_piece() }
}

// The chance of running out with `in_hand` pieces, as a rounded share of `whole` units.
pub fn Shortage.risk_with(self, in_hand: i128, whole: Nat) -> Figure {
  require in_hand >= @pieces, not whole.is_zero()
  spec exact = @batches.running_out(@credited, in_hand)
  spec all = @batches.count.value()
  claim rounding.is_rounded(result, exact, all, whole.value())
  claim (result is :nearest(units) and units.value() == 0) == (exact == 0)

  if in_hand >= @batches.size {
    proof whole_batch_is_enough(@credited.value(), @others.value(), @batches.size, in_hand)
    return :nearest(Nat.zero())
  }

  // Once the chance is under half a unit, further pieces can't change the figure.
  half_unit = @batches.count.div_rem(whole.add(whole)) else panic("the whole isn't zero")
  var more = copy self
  while more.pieces < in_hand and more.running_out.compare(half_unit.quotient) >= 0 {
    more.add_piece()
  }

  proof more_never_hurts(@credited.value(), @others.value(), @batches.size, more.pieces, in_hand)
  proof could_run_out(@credited.value(), @others.value(), @batches.size, in_hand)

  // If the loop stopped early, both of these are under half a unit, and neither is none.
  prove 0 < exact <= more.running_out.value()
  rounding.share(more.running_out, @batches.count, whole)
}
