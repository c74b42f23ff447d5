// A slow and obvious reading of the spec, which tries every combination. It calls none of the
// program's code, and has to stay that way, or one slip would change both. Its numbers are small,
// so that gaps coincide and shims overlap.

pub type SmallSize = Int where 0 <= it <= 15
pub type FewPieces = Int where 1 <= it <= 3
pub type Sizes = List<(SmallSize, FewPieces)> where 1 <= it.size <= 4
pub data SmallPart { adds: Bool, sizes: Sizes }
pub type SmallStack = List<SmallPart> where 1 <= it.size <= 3

// The gap of every assembly that can be built from one piece of each part.
pub fn assemblies(parts: [SmallPart]) -> List<Int> {
  var gaps: List<Int> = [0]
  for part in parts {
    var next = List<Int>()
    for gap in gaps {
      for (size, pieces) in part.sizes {
        for _ in 0..pieces {
          next.push(if part.adds { gap + size } else { gap - size })
        }
      }
    }

    gaps = next
  }

  gaps
}

// Each gap, narrowest first, with the number of assemblies that have it.
pub fn gap_counts(gaps: [Int]) -> List<(Int, Int)> {
  Set.of(gaps).keys().sorted().map(gap => (gap, gaps.count(other => other == gap)))
}

// A gap before any shim goes in, within reach of the shims below.
pub type NearbyGap = Int where -10 <= it <= 30

pub type SmallGap = Int where -8 <= it <= 8
pub type SmallShim = Int where 1 <= it <= 20
pub type SmallCatalog = List<SmallShim> where 1 <= it.size <= 9
pub type UpToFive = Int where 0 <= it <= 5
pub type SmallTolerance = Int where 0 <= it <= 2

// The allowed gap runs from `low` to `high()`. It's `width` wide, plus the tolerance at each end.
pub data Shop {
  low: SmallGap,
  width: UpToFive,
  tolerance: SmallTolerance = 0,
  catalog: SmallCatalog,
  stock: UpToFive,
}

pub fn Shop.high(self) -> Int { @low + @width + 2 * @tolerance }

pub fn Shop.accepts(self, gap: Int) -> Bool { @low <= gap <= @high() }

// Tries each real thickness that a shim with this mark may have.
pub fn Shop.fixes(self, gap: Int, shim: Int) -> Bool {
  for real in shim - @tolerance..=shim + @tolerance {
    if not @accepts(gap - real) { return false }
  }

  true
}

fn Shop.middle(self) -> F64 { F64(@low + @high()) / 2.0 }

fn Shop.rescues(self, gaps: [Int], shims: [Int]) -> Int {
  gaps.count(gap => not @accepts(gap) and shims.any(shim => @fixes(gap, shim)))
}

// How far the assemblies that get a shim end up from the middle, in all. Halves are exact in a
// float.
fn Shop.total_distance(self, gaps: [Int], shims: [Int]) -> F64 {
  middle = @middle()
  var total = 0.0
  for gap in gaps {
    if @shim_for(gap, shims, "centered") is some(shim) { total += (F64(gap - shim) - middle).abs() }
  }

  total
}

// Tries every set of shims. A tie goes to the smaller set, and then to the preference.
pub fn Shop.best_set(self, gaps: [Int], preference: Str) -> List<Int> {
  var sets: List<List<Int>> = [[]]
  for shim in Set.of(@catalog).keys().sorted() { sets.append(sets.map(set => set + [Int(shim)])) }
  sets.retain(set => set.size <= @stock)
  best = sets.map(set => (@rescues(gaps, set), -set.size)).max()
  tied = sets.filter(set => (@rescues(gaps, set), -set.size) == best)
  chosen = match preference {
    "thinnest" => tied.min()
    "thickest" => tied.max()
    else => tied.min_by(set => (@total_distance(gaps, set), copy set))
  }

  chosen else panic("the empty set is there")
}

// The shim that an assembly gets, of those in `stocked`, which has the thinnest first.
fn Shop.shim_for(self, gap: Int, stocked: [Int], preference: Str) -> Int? {
  if @accepts(gap) { return none }
  fitting = stocked.filter(shim => @fixes(gap, shim))
  middle = @middle()
  match preference {
    "thinnest" => fitting.first()
    "thickest" => fitting.last()
    else => fitting.sorted_by(shim => (F64(gap - shim) - middle).abs()).first()
  }
}

// Writes a number with commas between its thousands.
fn grouped(number: i128) -> Text {
  if number < 1000 { return "{number}" }
  "{grouped(number / 1000)},{Int(number % 1000).zero_pad(3)}"
}

// Writes `count / total` of `whole` to this many places, by the rule under "Reading the report" in
// README.md.
pub fn figure(count: Int, total: Int, whole: Int, places: Size) -> Text {
  scale = 10.pow(places)
  scaled = i128(count) * whole * scale
  var units = scaled / total, sign = ""
  if 2 * (scaled % total) >= total { units += 1 }
  if units == 0 and count > 0 {
    sign = "<"
    units += 1
  } else if units == i128(whole) * scale and count < total {
    sign = ">"
    units -= 1
  }

  "{sign}{grouped(units / scale)}.{Int(units % scale).zero_pad(places)}"
}

// The design file for these parts and this shop.
pub fn design_text(parts: [SmallPart], shop: Shop, preference: Str) -> Text {
  var text = "gap {shop.low} {shop.high()}\nstock {shop.stock}\nprefer {preference}\n"
  if shop.tolerance > 0 { text += "tolerance {shop.tolerance}\n" }
  for shim in shop.catalog { text += "catalog {shim}\n" }
  for part in parts {
    text += if part.adds { "add part\n" } else { "subtract part\n" }
    for (size, pieces) in part.sizes { text += "{size} {pieces}\n" }
  }

  text
}

// The whole report, with one space between its columns.
pub fn report_lines(parts: [SmallPart], shop: Shop, preference: Str, batch: Int) -> List<Text> {
  gaps = assemblies(parts)
  stocked = shop.best_set(gaps, preference)
  var lines: List<Text> = ["Gap Combinations Odds Outcome"], counts = Map<Text, Int>()
  for (gap, count) in gap_counts(gaps) {
    outcome = match shop.shim_for(gap, stocked, preference) {
      some(shim) => "shim {shim}"
      none => if shop.accepts(gap) { "no shim needed" } else { "unfixable" }
    }

    lines.push("{gap} {count_and_odds(count, gaps.size)} {outcome}")
    counts.get_or_insert(outcome, 0) += count
    if outcome != "unfixable" { counts.get_or_insert("all fixed", 0) += count }
  }

  counts["total"] = gaps.size
  listed = if stocked.is_empty() { "none" } else { stocked.map(shim => "{shim}").join(" ") }
  lines += ["", "Pieces Smallest Largest Part"]
  for part in parts {
    sizes = part.sizes.flat_map(((size, pieces)) => List.filled(pieces, size)).sorted()
    direction = if part.adds { "add" } else { "subtract" }
    lines.push("{sizes.size} {sizes[0]} {sizes[sizes.size - 1]} {direction} part")
  }

  lines += ["", "Allowed gap: {shop.low} to {shop.high()} microns"]
  if shop.tolerance > 0 {
    aim = "{shop.low + shop.tolerance} to {shop.high() - shop.tolerance}"
    lines.push("Aim for: {aim} microns (shim tolerance {shop.tolerance})")
  }

  offered = List.filled_by(20, at => at + 1).filter(shim => shop.catalog.any(each => each == shim))
  lines += [
    "Catalog: {offered[0]} to {offered[offered.size - 1]} microns ({offered.size} in all)",
    "Shims to stock (at most {shop.stock}): {listed}",
    instruction(preference),
    "",
    "Outcome Combinations Odds Expected per {grouped(batch)}",
  ]
  other_rows: List<Text> = ["no shim needed", "all fixed", "unfixable", "total"]
  for row in stocked.map(shim => "shim {shim}") + other_rows {
    count = counts.get(row) else 0
    expected = figure(count, gaps.size, batch, 2)
    lines.push("{row} {count_and_odds(count, gaps.size)} {expected}")
  }

  lines
}

fn count_and_odds(count: Int, total: Int) -> Text {
  "{grouped(count)} {figure(count, total, 100, 4)}%"
}

table instruction(preference: Str) -> Text {
  "thinnest" => "If several shims fit, use the thinnest."
  "thickest" => "If several shims fit, use the thickest."
  else       => "If several shims fit, use the one that best centers the gap."
}

// Of the `total` to the power `batch` equally likely batches, how many call for a shim more than
// `pieces` times, if `count` of the combinations call for it. It builds the batch an assembly at a
// time.
pub fn batches_running_out(count: Int, total: Int, batch: Int, pieces: Int) -> Int {
  var by_calls: List<Int> = [1]
  for _ in 0..batch {
    var next = List.filled(by_calls.size + 1, 0)
    for calls, ways in by_calls {
      next[calls] += ways * (total - count)
      next[calls + 1] += ways * count
    }

    by_calls = next
  }

  by_calls.last_items(max(batch - pieces, 0)).sum()
}

// The largest stack has 12^3 combinations, and its batches have to be counted in an Int.
pub type SmallBatch = Int where 1 <= it <= 5
pub type SmallPack = Int where 1 <= it <= 3
pub type Hundredths = Int where 1 <= it <= 10_000

// `sure` is in hundredths of a percent, and `shelf` has a thickness and a count for each line.
pub data Buyer {
  batch: SmallBatch,
  sure: Hundredths,
  shelf: List<(SmallShim, UpToFive)>,
  pack: SmallPack,
}

// What the buyer gives to `--order`.
pub fn Buyer.percent(self) -> Text { figure(@sure, 10_000, 100, 2) }

// The lines that the buyer adds to the design file.
pub fn Buyer.supplies(self) -> Text {
  var text = "pack {@pack}\n"
  for (shim, count) in @shelf { text += "shelf {shim} {count}\n" }
  text
}

fn Buyer.has(self, shim: Int) -> Int {
  @shelf.sum(((thickness, count)) => if thickness == shim { count } else { 0 })
}

// The row for one of `stocked` shims, which `count` of the `total` combinations are credited to.
fn Buyer.row(self, shim: Int, count: Int, total: Int, stocked: Int) -> Text {
  batches = total.pow(@batch)
  var need = 0, buy = 0
  while i128(batches_running_out(count, total, @batch, need)) * stocked * 10_000
      > i128(batches) * (10_000 - @sure) {
    need += 1
  }

  while @has(shim) + buy < need { buy += @pack }
  risk = figure(batches_running_out(count, total, @batch, @has(shim) + buy), batches, 100, 4)
  "{shim} {need} {grouped(@has(shim))} {buy} {risk}%"
}

// What `--order` adds to the report, with one space between its columns.
pub fn order_lines(parts: [SmallPart], shop: Shop, preference: Str, buyer: Buyer) -> List<Text> {
  gaps = assemblies(parts)
  stocked = shop.best_set(gaps, preference)
  var lines: List<Text> = [
    "Order for a batch of {buyer.batch}, {buyer.percent()}% sure, in packs of {buyer.pack}:",
    if stocked.is_empty() { "Nothing to order." } else { "Shim Need Shelf Buy Risk" },
  ]
  for shim in stocked {
    count = gaps.count(gap => shop.shim_for(gap, stocked, preference) == shim)
    lines.push(buyer.row(shim, count, gaps.size, stocked.size))
  }

  unfixable =
    gaps.count(gap => not shop.accepts(gap) and not stocked.any(shim => shop.fixes(gap, shim)))
  if unfixable > 0 {
    expected = figure(unfixable, gaps.size, buyer.batch, 2)
    lines.push("Not covered: {expected} expected to be unfixable")
  }

  var unstocked = ""
  for shim in 1..=20 {
    if buyer.has(shim) > 0 and not stocked.has(shim) { unstocked += " {shim}" }
  }

  if unstocked != "" { lines.push("On the shelf but not stocked:{unstocked}") }
  lines
}
