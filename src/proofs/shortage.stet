// Why each term of the binomial distribution follows from the one before it, and how the terms add
// up to the batches that run out.
part of shortage

// How many ways there are to build a batch that calls for just `pieces` of the shim.
spec fn ways_to_use(credited: Int, others: Int, batch: Int, pieces: Int) -> Int {
  decreases batch

  if batch <= 0 {
    return if pieces == 0 { 1 } else { 0 }
  }

  credited * ways_to_use(credited, others, batch - 1, pieces - 1)
    + others * ways_to_use(credited, others, batch - 1, pieces)
}

proof fn next_term(credited: Int, others: Int, batch: Int, pieces: Int) {
  require batch >= 0
  decreases batch
  claim ways_to_use(credited, others, batch, pieces + 1) * (others * (pieces + 1))
    == ways_to_use(credited, others, batch, pieces) * (credited * (batch - pieces))

  if batch > 0 {
    next_term(credited, others, batch - 1, pieces)
    next_term(credited, others, batch - 1, pieces - 1)
  }
}

proof fn divides_evenly(credited: Int, others: Int, batch: Int, pieces: Int) {
  require batch >= 0, others * (pieces + 1) > 0
  claim ways_to_use(credited, others, batch, pieces) * (credited * (batch - pieces))
      / (others * (pieces + 1))
    == ways_to_use(credited, others, batch, pieces + 1)

  next_term(credited, others, batch, pieces)
}

proof fn one_more_piece(credited: Int, others: Int, batch: Int, pieces: Int) {
  decreases batch
  claim ways_to_run_out(credited, others, batch, pieces)
    == ways_to_run_out(credited, others, batch, pieces - 1)
      - ways_to_use(credited, others, batch, pieces)

  if batch > 0 {
    one_more_piece(credited, others, batch - 1, pieces)
    one_more_piece(credited, others, batch - 1, pieces - 1)
  }
}

proof fn every_batch_uses_some(credited: Int, others: Int, batch: Int, pieces: Int) {
  require pieces < 0
  decreases batch
  claim ways_to_run_out(credited, others, batch, pieces) == power(credited + others, batch)
  claim ways_to_use(credited, others, batch, pieces) == 0

  if batch > 0 {
    every_batch_uses_some(credited, others, batch - 1, pieces)
    every_batch_uses_some(credited, others, batch - 1, pieces - 1)
  }
}

proof fn using_none(credited: Int, others: Int, batch: Int) {
  decreases batch
  claim ways_to_use(credited, others, batch, 0) == power(others, batch)

  if batch > 0 {
    using_none(credited, others, batch - 1)
    every_batch_uses_some(credited, others, batch - 1, -1)
  }
}

// If every assembly gets the shim, every batch runs out with fewer than a whole batch of it.
proof fn only_one_outcome(credited: Int, batch: Int, pieces: Int) {
  require pieces < batch
  decreases batch
  claim ways_to_run_out(credited, 0, batch, pieces) == power(credited, batch)

  if batch > 0 { only_one_outcome(credited, batch - 1, pieces - 1) }
}

proof fn whole_batch_is_enough(credited: Int, others: Int, batch: Int, pieces: Int) {
  require 0 <= batch <= pieces
  decreases batch
  claim ways_to_run_out(credited, others, batch, pieces) == 0

  if batch > 0 {
    whole_batch_is_enough(credited, others, batch - 1, pieces)
    whole_batch_is_enough(credited, others, batch - 1, pieces - 1)
  }
}

proof fn could_run_out(credited: Int, others: Int, batch: Int, pieces: Int) {
  require credited > 0, others >= 0
  decreases batch
  claim ways_to_run_out(credited, others, batch, pieces) >= 0
  claim if pieces < batch { ways_to_run_out(credited, others, batch, pieces) > 0 }

  if batch > 0 {
    could_run_out(credited, others, batch - 1, pieces)
    could_run_out(credited, others, batch - 1, pieces - 1)
  }
}

pub proof fn more_never_hurts(credited: Int, others: Int, batch: Int, fewer: Int, more: Int) {
  require credited >= 0, others >= 0, fewer <= more
  decreases batch
  claim ways_to_run_out(credited, others, batch, more)
    <= ways_to_run_out(credited, others, batch, fewer)

  if batch > 0 {
    more_never_hurts(credited, others, batch - 1, fewer, more)
    more_never_hurts(credited, others, batch - 1, fewer - 1, more - 1)
  }
}
