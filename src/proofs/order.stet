// Why the need divides the acceptable numbers of pieces from the rest, and why the shares add up.
part of order

proof fn need_is_the_boundary(
  planned: Plan,
  batch: Int,
  confidence: Confidence,
  shim: Thickness,
  limit: Int,
  need: Int,
  pieces: Int,
) {
  require 0 < planned.credited.count(:shim(shim)).value() <= combinations(planned)
  require planned.shims.size > 0
  require limit
    == all_batches(planned, batch) * (certain - confidence.hundredths)
      / (certain * planned.shims.size)
  require running_out(planned, batch, shim, need)
    <= limit
    < running_out(planned, batch, shim, need - 1)
  claim is_enough(planned, batch, confidence, shim, pieces) == (pieces >= need)

  credited = planned.credited.count(:shim(shim)).value()
  others = combinations(planned) - credited
  if pieces >= need {
    shortage.more_never_hurts(credited, others, batch, need, pieces)
  } else {
    shortage.more_never_hurts(credited, others, batch, pieces, need - 1)
  }
}

proof fn shares_add_up(rows: [Row], planned: Plan, batch: Int, confidence: Confidence) {
  require every row in rows {
    is_enough(planned, batch, confidence, row.shim, row.shelf + row.buy)
  }

  decreases rows.size
  claim rows.sum(row => running_out(planned, batch, row.shim, row.shelf + row.buy))
      * (certain * planned.shims.size)
    <= rows.size * (all_batches(planned, batch) * (certain - confidence.hundredths))

  if rows.size > 0 {
    shares_add_up(rows[..rows.size - 1], planned, batch, confidence)
  }
}
