// How many of each stocked shim to buy for a batch.
import big { Nat, power }
import ./batches { OrderBatch }
import ./design { Design, Pack, Shelved }
import ./fit { Thickness }
import ./plan { Plan }
import ./rounding { Figure, percent_units }
import ./shortage { Shortage, WaysToBuild }

part proofs/order

// 100%, in hundredths of a percent.
const certain = 10_000

// How sure the buyer wants to be of running out of nothing, in hundredths of a percent.
pub data Confidence { hundredths: Int } where 1 <= hundredths <= certain

pub Confidence is Shown {
  fn text(self) -> Text { "{@hundredths / 100}.{(@hundredths % 100).zero_pad(2)}" }
}

pub Confidence is FromText {
  misfit = "must be above 0 and at most 100, with up to two decimals, as in 95 or 99.5"

  fn read(text: Str) -> Confidence? {
    (whole, after_point) = text.cut('.')
    decimals = after_point else "0"
    if whole.is_empty() or not 1 <= decimals.size <= 2 { return none }
    hundredths = try "{whole}{decimals.pad_end(2, '0')}".parse_digits(10)
    if 1 <= hundredths <= certain { Confidence { hundredths } } else { none }
  }
}

pub data Row { shim: Thickness, need: Int, shelf: Shelved, buy: Int, risk: Figure }

// `unstocked` lists the thicknesses that are on the shelf and not in the plan.
pub data Order {
  batch: OrderBatch,
  confidence: Confidence,
  pack: Pack,
  rows: List<Row>,
  unstocked: List<Thickness>,
}

pub spec fn combinations(planned: Plan) -> Int {
  credited = planned.credited
  credited.needs_no_shim.value() + credited.shimmed() + credited.unfixable.value()
}

// How many equally likely ways there are to build the batch.
pub spec fn all_batches(planned: Plan, batch: Int) -> Int { power(combinations(planned), batch) }

// How many of those call for more than `pieces` of this shim.
pub spec fn running_out(planned: Plan, batch: Int, shim: Thickness, pieces: Int) -> Int {
  credited = planned.credited.count(:shim(shim)).value()
  shortage.ways_to_run_out(credited, combinations(planned) - credited, batch, pieces)
}

// With this many pieces, the chance of running out of the shim is at most its share of the risk.
pub spec fn is_enough(
  planned: Plan,
  batch: Int,
  confidence: Confidence,
  shim: Thickness,
  pieces: Int,
) -> Bool {
  running_out(planned, batch, shim, pieces) * (certain * planned.shims.size)
    <= all_batches(planned, batch) * (certain - confidence.hundredths)
}

// `need` pieces are enough, and so are any more, but no fewer are.
pub spec fn is_need(
  planned: Plan,
  batch: Int,
  confidence: Confidence,
  shim: Thickness,
  need: Int,
) -> Bool {
  every pieces: i128 {
    is_enough(planned, batch, confidence, shim, pieces) == (pieces >= need)
  }
}

// The row follows README.md's rules for Need, Shelf, Buy and Risk, under "Ordering for a batch".
pub spec fn is_right(
  row: Row,
  given: Design,
  planned: Plan,
  batch: Int,
  confidence: Confidence,
) -> Bool {
  risk = running_out(planned, batch, row.shim, row.shelf + row.buy)
  is_need(planned, batch, confidence, row.shim, row.need)
    and row.shelf == (given.shelf.get(row.shim) else 0)
    and is_fewest_packs(row.buy, row.need - row.shelf, given.pack)
    and rounding.is_rounded(row.risk, risk, all_batches(planned, batch), percent_units)
    and (row.risk is :nearest(units) and units.value() == 0) == (risk == 0)
}

// `buy` is the fewest pieces, in whole packs, that make up for those lacking.
pub spec fn is_fewest_packs(buy: Int, lacking: Int, pack: Pack) -> Bool {
  buy % pack == 0 and max(lacking, 0) <= buy < max(lacking, 0) + pack
}

pub fn order_for(given: Design, planned: Plan, batch: OrderBatch, confidence: Confidence) -> Order {
  claim result.batch == batch and result.confidence == confidence and result.pack == given.pack

  // Each stocked thickness has a row, in the plan's order.
  claim result.rows.size == planned.shims.size
  claim every at, row in result.rows { row.shim == planned.shims[at] }
  claim every row in result.rows { is_right(row, given, planned, batch, confidence) }

  // The chances of running out add up to no more than the accepted risk.
  claim result.rows.sum(row => running_out(planned, batch, row.shim, row.shelf + row.buy)) * certain
    <= all_batches(planned, batch) * (certain - confidence.hundredths)

  // With one pack fewer, the chance of running out would be above its share.
  claim every row in result.rows {
    row.buy == 0
      or not is_enough(planned, batch, confidence, row.shim, row.shelf + row.buy - given.pack)
  }

  ways = WaysToBuild(batch, planned.all_combinations())
  var rows = List<Row>()
  for shim in planned.shims { rows.push(row_for(given, planned, ways, confidence, shim)) }

  proof shares_add_up(rows, planned, batch, confidence)
  Order { batch, confidence, pack: given.pack, rows, unstocked: unstocked(given, planned) }
}

fn row_for(
  given: Design,
  planned: Plan,
  ways: WaysToBuild,
  confidence: Confidence,
  shim: Thickness,
) -> Row {
  proved require ways.combinations.value() == combinations(planned)
  claim result.shim == shim and is_right(result, given, planned, ways.batch, confidence)

  var short = Shortage(ways, planned.credited.count(:shim(shim)))
  limit = share_of_risk(ways, confidence, planned.shims.size)
  short.add_pieces_until_within(limit)
  need = short.pieces
  shelf = given.shelf.get(shim) else 0
  buy = to_buy(need, shelf, given.pack)
  prove every pieces: i128 {
    is_enough(planned, ways.batch, confidence, shim, pieces) == (pieces >= need)
  } by {
    need_is_the_boundary(planned, ways.batch, confidence, shim, limit.value(), need, pieces)
  }

  Row { shim, need, shelf, buy, risk: short.risk_with(shelf + buy, Nat.from_u64(percent_units)) }
}

// The most batches that may run out of one thickness, if `stocked` of them share the risk.
fn share_of_risk(ways: WaysToBuild, confidence: Confidence, stocked: Size) -> Nat {
  claim stocked > 0
    and result.value()
      == ways.count.value() * (certain - confidence.hundredths) / (certain * stocked)
  claim if ways.count.value() > 0 { result.value() < ways.count.value() }

  accepted = ways.count.mul(Nat.from_u64(u64(certain - confidence.hundredths)))
  division = accepted.div_rem(Nat.from_u64(certain).mul(Nat.from_u64(u64(stocked))))
    else panic("something is stocked")
  division.quotient
}

fn to_buy(need: Int, shelf: Shelved, pack: Pack) -> Int {
  claim is_fewest_packs(result, need - shelf, pack)

  if shelf >= need { 0 } else { Int(need - shelf).round_up(pack) }
}

fn unstocked(given: Design, planned: Plan) -> List<Thickness> {
  stocked = Set.of(planned.shims)
  shelved = given.shelf.filter_map((shim, count) => if count > 0 { shim } else { none })
  shelved.filter(shim => not stocked.has(shim)).sorted()
}
