// Counts exactly how many of the batches that could be built would run out of one shim.
import big { Nat, power }
import ./batches { OrderBatch }
import ./rounding { Figure }

part proofs/shortage

// How many ways there are to build a batch that calls for more than `pieces` of a shim, if
// `credited` combinations call for it and `others` don't. The first assembly either takes a piece
// or doesn't, and the rest of the batch has what's left.
pub spec fn ways_to_run_out(credited: Int, others: Int, batch: Int, pieces: Int) -> Int {
  decreases batch

  if batch <= 0 {
    return if pieces < 0 { 1 } else { 0 }
  }

  credited * ways_to_run_out(credited, others, batch - 1, pieces - 1)
    + others * ways_to_run_out(credited, others, batch - 1, pieces)
}

// Each assembly is drawn independently, so there are `count` equally likely ways to build a batch.
pub type WaysToBuild {
  pub readonly batch: OrderBatch,
  pub readonly combinations: Nat,
  pub readonly count: Nat,
}
  claim @count.value() == power(@combinations.value(), @batch)

pub fn WaysToBuild.new(batch: OrderBatch, combinations: Nat) -> WaysToBuild {
  claim result.batch == batch and result.combinations == combinations

  WaysToBuild { batch, combinations, count: combinations.pow(batch) }
}

// How many batches run out with `pieces` in hand. It's worked out one piece at a time, from the
// fewest up, since most shims go into only a small part of a batch.
pub type Shortage {
  pub readonly ways: WaysToBuild,
  pub readonly credited: Nat,  // the combinations that call for the shim
  others: Nat,                 // those that don't
  pub readonly pieces: Int,
  ways_using_exactly: Nat,  // the ways that call for just `pieces`, unless that's the whole batch
  ways_running_out: Nat,    // those that call for more
}
  claim @credited.value() > 0 and @credited.value() + @others.value() == @ways.combinations.value()
  claim 0 <= @pieces <= @ways.batch
  claim @ways_running_out.value()
    == ways_to_run_out(@credited.value(), @others.value(), @ways.batch, @pieces)
  claim if @pieces < @ways.batch {
    @ways_using_exactly.value()
      == ways_to_use(@credited.value(), @others.value(), @ways.batch, @pieces)
  }

// How many of the batches call for more than `pieces` of a shim that `credited` combinations get.
pub spec fn WaysToBuild.running_out(self, credited: Nat, pieces: Int) -> Int {
  ways_to_run_out(credited.value(), @combinations.value() - credited.value(), @batch, pieces)
}

// Starts with the fewest pieces that any batch calls for.
pub fn Shortage.new(ways: WaysToBuild, credited: Nat) -> Shortage {
  require not credited.is_zero()
  claim result.ways == ways and result.credited == credited
  claim ways.running_out(credited, result.pieces - 1) == ways.count.value()

  others = ways.combinations.checked_sub(credited)
    else panic("a shim is credited with some of the combinations")
  ways_using_exactly = others.pow(ways.batch)
  ways_running_out =
    ways.count.checked_sub(ways_using_exactly) else panic("those are some of the batches")
  proof every_batch_uses_some(credited.value(), others.value(), ways.batch, -1)
  proof one_more_piece(credited.value(), others.value(), ways.batch, 0)
  proof using_none(credited.value(), others.value(), ways.batch)
  proof only_one_outcome(credited.value(), ways.batch, ways.batch - 1)
  var shortage = Shortage {
    ways,
    credited,
    others,
    pieces: 0,
    ways_using_exactly,
    ways_running_out,
  }

  if others.is_zero() { shortage.cover_whole_batch() }
  shortage
}

fn Shortage.cover_whole_batch(edit self) {
  proof whole_batch_is_enough(@credited.value(), @others.value(), @ways.batch, @ways.batch)
  @pieces = @ways.batch
  @ways_running_out = Nat.zero()
}

fn Shortage.add_piece(edit self) {
  proved require @pieces < @ways.batch
  claim @ways == old @ways and @credited == old @credited and @pieces == old @pieces + 1

  proof one_more_piece(@credited.value(), @others.value(), @ways.batch, @pieces + 1)

  // This is the ratio between neighboring terms of the binomial distribution.
  numerator = @credited.mul(Nat.from_u64(u64(@ways.batch - @pieces)))
  denominator = @others.mul(Nat.from_u64(u64(@pieces + 1)))
  division = @ways_using_exactly.mul(numerator).div_rem(denominator)
    else panic("a shim that every assembly gets starts with the whole batch")
  proof divides_evenly(@credited.value(), @others.value(), @ways.batch, @pieces)
  prove division.quotient.value()
    == ways_to_use(@credited.value(), @others.value(), @ways.batch, @pieces + 1)
  @ways_running_out = @ways_running_out.checked_sub(division.quotient)
    else panic("those batches ran out with one piece fewer")
  @ways_using_exactly = division.quotient
  @pieces += 1
}

// Adds pieces until no more than `limit` batches run out.
pub fn Shortage.add_pieces_until_within(edit self, limit: Nat) {
  proved require @ways.running_out(@credited, @pieces - 1) > limit.value()
  claim @ways == old @ways and @credited == old @credited
  claim @ways.running_out(@credited, @pieces) <= limit.value()
  claim @ways.running_out(@credited, @pieces - 1) > limit.value()

  proof whole_batch_is_enough(@credited.value(), @others.value(), @ways.batch, @ways.batch)
  proof could_run_out(@credited.value(), @others.value(), @ways.batch, @ways.batch - 1)

  // Any fewer could run out, so there's no need to try each number.
  if limit.is_zero() { return @cover_whole_batch() }
  while @ways_running_out.compare(limit) > 0 { @add_piece() }
}

// The chance of running out with `in_hand` pieces, as a rounded share of `whole` units.
pub fn Shortage.risk_with(self, in_hand: i128, whole: Nat) -> Figure {
  require in_hand >= @pieces, not whole.is_zero()
  spec exact = @ways.running_out(@credited, in_hand)
  spec all = @ways.count.value()
  claim rounding.is_rounded(result, exact, all, whole.value())
  claim (result is :nearest(units) and units.value() == 0) == (exact == 0)

  if in_hand >= @ways.batch {
    proof whole_batch_is_enough(@credited.value(), @others.value(), @ways.batch, in_hand)
    return :nearest(Nat.zero())
  }

  // Once the chance is under half a unit, further pieces can't change the figure.
  half_unit = @ways.count.div_rem(whole.add(whole)) else panic("the whole isn't zero")
  var more = copy self
  while more.pieces < in_hand and more.ways_running_out.compare(half_unit.quotient) >= 0 {
    more.add_piece()
  }

  proof more_never_hurts(@credited.value(), @others.value(), @ways.batch, more.pieces, in_hand)
  proof could_run_out(@credited.value(), @others.value(), @ways.batch, in_hand)

  // If the loop stopped early, both of these are under half a unit, and neither is none.
  prove 0 < exact <= more.ways_running_out.value()
  rounding.share(more.ways_running_out, @ways.count, whole)
}
