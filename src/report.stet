// Writes a plan out for people to read.
import big { Nat }
import system
import unicode
import ./batches { Batch }
import ./design { Design }
import ./fit { Allowed, Outcome, Preference, Thickness }
import ./order { Order }
import ./plan { Plan }
import ./rounding { Figure, percent_places, percent_units }

// Writes `count / total` of `whole`, rounded half up. Only an exact result is shown as 0 or as the
// whole, so that a rare assembly never looks impossible.
fn share_text(count: Nat, total: Nat, whole: Int, places: Size) -> Text {
  all_units = Nat.from_u64(u64(whole)).mul(Nat.from_u64(10).pow(places))
  figure_text(rounding.share(count, total, all_units), places)
}

// Writes a figure whose units are the last of these decimal places.
fn figure_text(figure: Figure, places: Size) -> Text {
  match figure {
    :nearest(units) => decimal(units, places)
    :less_than(units) => "<{decimal(units, places)}"
    :more_than(units) => ">{decimal(units, places)}"
  }
}

fn decimal(units: Nat, places: Size) -> Text {
  var digits = units.decimal().pad_start(places + 1, '0')
  digits.insert(digits.size - places, ".")
  digits.with_commas()
}

// The figure counts in `percent_units`.
fn percent_text(figure: Figure) -> Text { figure_text(figure, percent_places) + "%" }

fn percent(count: Nat, total: Nat) -> Text {
  percent_text(rounding.share(count, total, Nat.from_u64(percent_units)))
}

fn expected_in(batch: Batch, count: Nat, total: Nat) -> Text { share_text(count, total, batch, 2) }

fn thickness_list(shims: [Thickness]) -> Text { shims.map(shim => "{shim}").join(" ") }

fn label(outcome: Outcome) -> Text {
  match outcome {
    :needs_no_shim => "no shim needed"
    :shim(thickness) => "shim {thickness}"
    :unfixable => "unfixable"
  }
}

table describe(preference: Preference) -> Str {
  :thinnest => "the thinnest"
  :thickest => "the thickest"
  :centered => "the one that best centers the gap"
}

// Each gap that the parts can give, with its odds and what becomes of it.
pub fn gap_table(given: Design, planned: Plan) -> Text {
  total = planned.all_combinations()
  var rows: List<List<Text>> = [["Gap", "Combinations", "Odds", "Outcome"]]
  for tally in planned.tallies {
    outcome = fit.outcome(tally.gap, given.allowed, planned.shims, given.preference)
    count = tally.count.decimal().with_commas()
    rows.push(["{tally.gap}", count, percent(tally.count, total), label(outcome)])
  }

  unicode.format_table(rows, [:right, :right, :right, :left])
}

// What was counted for each part, so that a slip in the design shows.
pub fn part_table(given: Design, planned: Plan) -> Text {
  var rows: List<List<Text>> = [["Pieces", "Smallest", "Largest", "Part"]]
  for at, part in given.parts {
    (some(smallest), some(largest)) = (part.measurements.first(), part.measurements.last())
      else panic("a part with no pieces is refused when the design is read")
    name = system.unquoted_line("{part.direction.name} {part.name}")
    pieces = planned.pieces[at].decimal().with_commas()
    rows.push([pieces, "{smallest.size}", "{largest.size}", "{name}"])
  }

  unicode.format_table(rows, [:right, :right, :right, :left])
}

// The settings that were read, the shims to stock, and how many of each a batch is expected to use.
pub fn stock_section(given: Design, planned: Plan, batch: Batch) -> Text {
  shims = if planned.shims.is_empty() { "none" } else { thickness_list(planned.shims) }
  """
    {allowed_gap_lines(given.allowed)}
    {catalog_line(given.catalog)}
    Shims to stock (at most {given.stock}): {shims}
    If several shims fit, use {describe(given.preference)}.

    {demand_table(planned, batch)}
    """
}

// The allowed gap, and the range to aim for if there's a tolerance.
fn allowed_gap_lines(allowed: Allowed) -> Text {
  var text = "Allowed gap: {allowed.low} to {allowed.high} microns"
  if allowed.tolerance > 0 {
    text += "\nAim for: {allowed.aim_low()} to {allowed.aim_high()} microns "
    text += "(shim tolerance {allowed.tolerance})"
  }

  text
}

// What was read as the catalog, so that a slip in it shows.
fn catalog_line(catalog: [Thickness]) -> Text {
  (some(thinnest), some(thickest)) =
    (catalog.min(), catalog.max()) else panic("a design with no catalog is refused when it's read")
  "Catalog: {thinnest} to {thickest} microns ({Set.of(catalog).size.with_commas()} in all)"
}

fn demand_table(planned: Plan, batch: Batch) -> Text {
  credited = planned.credited
  total = planned.all_combinations()
  var counts = planned.shims.map(shim => (label(:shim(shim)), credited.count(:shim(shim))))
  counts.push((label(:needs_no_shim), credited.needs_no_shim))
  counts.push(("all fixed", credited.fixed()))
  counts.push((label(:unfixable), credited.unfixable))
  counts.push(("total", total))

  var rows: List<List<Text>> = [
    ["Outcome", "Combinations", "Odds", "Expected per {batch.with_commas()}"],
  ]
  for (name, count) in counts {
    expected = expected_in(batch, count, total)
    rows.push([name, count.decimal().with_commas(), percent(count, total), expected])
  }

  unicode.format_table(rows, [:left, :right, :right, :right])
}

// What to buy for a batch, what that won't fix, and what's on the shelf that the plan won't use.
pub fn order_section(planned: Plan, ordered: Order) -> Text {
  var text = "Order for a batch of {ordered.batch.with_commas()}, {ordered.confidence}% sure, "
  text += "in packs of {ordered.pack.with_commas()}:\n"
  text += if ordered.rows.is_empty() { "Nothing to order.\n" } else { order_table(ordered) }
  text += not_covered(planned, ordered.batch)
  if not ordered.unstocked.is_empty() {
    text += "On the shelf but not stocked: {thickness_list(ordered.unstocked)}\n"
  }

  text
}

fn order_table(ordered: Order) -> Text {
  var rows: List<List<Text>> = [["Shim", "Need", "Shelf", "Buy", "Risk"]]
  for row in ordered.rows {
    rows.push([
      "{row.shim}",
      row.need.with_commas(),
      row.shelf.text().with_commas(),
      row.buy.with_commas(),
      percent_text(row.risk),
    ])
  }

  unicode.format_table(rows, [:right, :right, :right, :right, :right])
}

// An unfixable assembly calls for no shim, so an order's Risk says nothing of it. This line does.
fn not_covered(planned: Plan, batch: Batch) -> Text {
  claim result.is_empty() == (planned.credited.unfixable.value() == 0)

  if planned.credited.unfixable.is_zero() { return "" }
  expected = expected_in(batch, planned.credited.unfixable, planned.all_combinations())
  "Not covered: {expected} expected to be unfixable\n"
}

// The shelf and the pack size never change the plan, or any of the report but the order.
pub proof fn supplies_only_change_the_order(one: Design, other: Design, batch: Batch) {
  require identical(other, Design { ..one, shelf: other.shelf, pack: other.pack })
  claim if plan.plan_for(one) returns first and plan.plan_for(other) returns second {
    identical(first, second)
      and gap_table(one, first) == gap_table(other, second)
      and part_table(one, first) == part_table(other, second)
      and stock_section(one, first, batch) == stock_section(other, second, batch)
  }
}
