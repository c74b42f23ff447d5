// Half of the assemblies call for shim 10, a quarter for shim 20, and a quarter for none.
const ring = "gap 0 0\ncatalog 10 20 30\nstock 3\nprefer thinnest\nadd Ring\n10 2\n20 1\n99 1\n"

fn ordered(settings: Str, batch: OrderBatch, hundredths: Int) -> Order {
  given = design.parse(ring + settings)
  order_for(given, plan.plan_for(given), batch, Confidence { hundredths })
}

fn needs(batch: OrderBatch, hundredths: Int) -> List<Int> {
  ordered("", batch, hundredths).rows.map(row => row.need)
}

test "the stocked thicknesses share the risk, and a chance equal to the share is acceptable" {
  // In a batch of 2, shim 10 runs out in 12 of 16 with none, and 4 with one. Shim 20 does in 7 and
  // in 1.
  expect needs(2, 1) == [1, 0]
  expect needs(2, 1250) == [1, 0]
  expect needs(2, 1251) == [1, 1]
  expect needs(2, 5000) == [1, 1]
  expect needs(2, 5001) == [2, 1]
  expect needs(2, 8750) == [2, 1]
  expect needs(2, 8751) == [2, 2]
}

test "being certain takes a whole batch of each" {
  expect needs(batches.max_order_batch, certain) == [10_000, 10_000]
}

test "whole packs bring the shelf up to the need" {
  most = Int.max_value()
  for (shelf, pack, buy) in [
    (0, 1, 20),
    (0, 10, 20),
    (9, 10, 20),
    (10, 10, 10),
    (19, 10, 10),
    (20, 10, 0),
    (most, most, 0),
    (19, most, most),
  ] {
    row = ordered("shelf 10 {shelf}\npack {pack}", 20, certain).rows[0]
    expect row == Row { shim: 10, need: 20, shelf, buy, risk: :nearest(Nat.zero()) }
  }
}

test "the risk counts all the pieces in hand, and is none only with a whole batch" {
  expect ordered("shelf 10 2", 3, 1).rows[0].risk == :nearest(Nat.from_u64(125_000))
  expect ordered("pack 2", 3, 1).rows[0].risk == :nearest(Nat.from_u64(125_000))
  expect ordered("shelf 10 999", 1000, 1).rows[0].risk == :less_than(Nat.from_u64(1))
  expect ordered("shelf 10 1000", 1000, 1).rows[0].risk == :nearest(Nat.zero())
}

test "unstocked thicknesses are listed thinnest first, if there are any pieces" {
  expect ordered("shelf 30 1\nshelf 20 1\nshelf 7 0\nshelf 5 2", 1, 1).unstocked == [5, 30]
}

test "a percent is digits, optionally with a point and one or two more" {
  for (text, shown) in [
    ("95", "95.00"),
    ("99.5", "99.50"),
    ("99.05", "99.05"),
    ("0.01", "0.01"),
    ("100.00", "100.00"),
    ("0000000000000000000000007", "7.00"),
  ] {
    expect Confidence.read(text)?.text() == shown
  }
}

test "any other percent is refused" {
  out_of_range = ["0", "0.00", "100.01", "101", "18446744073709551711"]
  malformed = [
    "", ".", ".5", "95.", "95.000", "9.5.", "+95", "-5", "9.-5", " 95", "95%", "1e1", "9.é",
  ]
  for text in out_of_range { expect Confidence.read(text) is none }
  for text in malformed { expect Confidence.read(text) is none }
}

test "a percent reads back as it's shown" (confidence: Confidence) {
  expect Confidence.read(confidence.text()) == confidence
}
