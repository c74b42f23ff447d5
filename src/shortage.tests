import ./model

fn nat(number: Int) -> Nat { Nat.from_u64(u64(number)) }

fn shortage_of(count: Int, total: Int, batch: OrderBatch) -> Shortage {
  Shortage(WaysToBuild(batch, nat(total)), nat(count))
}

fn need(take shortage: Shortage, limit: Nat) -> Int {
  shortage.add_pieces_until_within(limit)
  shortage.pieces
}

test "a shortage that's small enough to work by hand" {
  // Of 27 batches, 19 call for more than none, 7 for more than one, and 1 for more than two.
  for (limit, pieces) in [(26, 0), (19, 0), (18, 1), (7, 1), (6, 2), (1, 2), (0, 3)] {
    expect need(shortage_of(1, 3, 3), nat(limit)) == pieces
  }
}

test "a shim that every assembly gets is needed for the whole batch" {
  expect need(shortage_of(2, 2, 5), nat(each(0, 1, 31))) == 5
}

test "one batch decides the need, however many there are" {
  // By symmetry, just half of the batches call for more than 500.
  ways = WaysToBuild(1001, nat(2_000_000_014))
  half = ways.count.shr(1)
  shortage = Shortage(ways, nat(1_000_000_007))
  expect need(shortage, half) == 500
  expect need(shortage, half.checked_sub(nat(1)) else panic("there are batches")) == 501
}

test "each need and risk matches the model" {
  count = each(1, 2, 7)
  total = count + each(0, 1, 5, 25)
  batch = each(1, 2, 5, 12)
  shortage = shortage_of(count, total, batch)
  all = total.pow(batch)
  for pieces in 0..=batch + 1 {
    running_out = model.batches_running_out(count, total, batch, pieces)
    if running_out < all {
      expect need(shortage, nat(running_out)) == min(pieces, batch)
    }

    if running_out > 0 and count < total {
      expect need(shortage, nat(running_out - 1)) == pieces + 1
    }

    if pieces < shortage.pieces { continue }
    for whole in [nat(8), nat(1_000_000)] {
      expect shortage.risk_with(pieces, whole) == rounding.share(nat(running_out), nat(all), whole)
    }
  }
}
