// How many of each stocked shim to buy for a batch.
import big { Nat }
import ./design { Design, Pack, Shelved }
import ./fit { Thickness }
import ./plan { Plan }
import ./rounding { Figure }
import ./shortage { Batch, Batches, Shortage }

// 100%, in hundredths of a percent.
const certain = 10_000

// How sure the buyer wants to be of running out of nothing, in hundredths of a percent.
pub data Confidence { hundredths: Int } where 1 <= hundredths <= certain

pub Confidence is Shown {
  fn text(self) -> Text { "{@hundredths / 100}.{(@hundredths % 100).zero_pad(2)}" }
}

pub Confidence is FromText {
  misfit = "must be above 0 and at most 100, with up to two decimals, as in 95 or 99.5"

  fn read(text: Str) -> Confidence? {
    (whole, after_point) = text.cut('.')
    decimals = after_point else "0"
    if whole.is_empty() or not 1 <= decimals.size <= 2 { return none }
    hundredths = try "{whole}{decimals.pad_end(2, '0')}".parse_digits(10)
    if 1 <= hundredths <= certain { Confidence { hundredths } } else { none }
  }
}

// A risk is rounded to millionths, which is four places of a percent.
pub const risk_units = 1_000_000

pub data Row { shim: Thickness, need: Int, shelf: Shelved, buy: Int, risk: Figure }

// `unstocked` lists the thicknesses that are on the shelf and not in the plan.
pub data Order {
  batch: Batch,
  confidence: Confidence,
  pack: Pack,
  rows: List<Row>,
  unstocked: List<Thickness>,
}

pub fn order_for(given: Design, planned: Plan, batch: Batch, confidence: Confidence) -> Order {
  batches = Batches(batch, planned.all_combinations())
  var rows = List<Row>()
  for shim in planned.shims {
    var short = Shortage(batches, planned.credited.count(:shim(shim)))
    short.lower_to(share_of_risk(batches, confidence, planned.shims.size))
    need = short.pieces
    shelf = given.shelf.get(shim) else 0
    buy = to_buy(need, shelf, given.pack)
    risk = short.risk_with(shelf + buy, Nat.from_u64(risk_units))
    rows.push(Row { shim, need, shelf, buy, risk })
  }

  Order { batch, confidence, pack: given.pack, rows, unstocked: unstocked(given, planned) }
}

// The most batches that may run out of one thickness, if `stocked` of them share the risk.
fn share_of_risk(batches: Batches, confidence: Confidence, stocked: Size) -> Nat {
  accepted = batches.count.mul(Nat.from_u64(u64(certain - confidence.hundredths)))
  division = accepted.div_rem(Nat.from_u64(certain).mul(Nat.from_u64(u64(stocked))))
    else panic("something is stocked")
  division.quotient
}

fn to_buy(need: Int, shelf: Shelved, pack: Pack) -> Int {
  if shelf >= need { 0 } else { Int(need - shelf).round_up(pack) }
}

fn unstocked(given: Design, planned: Plan) -> List<Thickness> {
  stocked = Set.of(planned.shims)
  shelved = given.shelf.filter_map((shim, count) => if count > 0 { shim } else { none })
  shelved.filter(shim => not stocked.has(shim)).sorted()
}
