// Compares all that's printed for small designs with the slow model in src/model.tests.
import server/scenarios { run_command }
import /src/batches
import /src/fit
import /src/main { order_text, unpadded_lines, with_tool }
import /src/model

with scenarios

fn every_gap_to_15() -> List<model.SmallPart> {
  [
    model.SmallPart { adds: true, sizes: [(0, 1), (4, 2), (8, 3), (12, 1)] },
    model.SmallPart { adds: true, sizes: [(0, 2), (1, 1), (2, 3), (3, 1)] },
  ]
}

fn compare_report_with_model(
  parts: [model.SmallPart],
  shop: model.Shop,
  preference: fit.Preference,
  batch: Int,
) {
  with_tool(() => {
    printed =
      run_command("- --batch {batch}", input: model.design_text(parts, shop, preference.name))
    expect printed.exit_code == 0
    expect unpadded_lines(printed.stdout) == model.report_lines(parts, shop, preference.name, batch)
  })
}

test "every printed word and figure matches the model" (
  parts: model.SmallStack,
  shop: model.Shop,
  preference: fit.Preference,
  batch: batches.Batch,
) {
  compare_report_with_model(parts, shop, preference, batch)
}

// A generated design seldom has a gap that two stocked shims fit, so the preference seldom shows.
test "both tables match the model where shims overlap" {
  shop = model.Shop {
    low: -1,
    width: each(3..=5),
    tolerance: each(0, 1),
    catalog: [4, 7, 10, 13],
    stock: each(3, 4),
  }

  compare_report_with_model(every_gap_to_15(), shop, each(fit.Preference.all), 1000)
}

fn compare_order_with_model(
  parts: [model.SmallPart],
  shop: model.Shop,
  preference: fit.Preference,
  buyer: model.Buyer,
) {
  given = model.design_text(parts, shop, preference.name)
  with_tool(() => {
    printed = order_text(given, buyer.supplies(), "--batch {buyer.batch}", buyer.percent())
    expect unpadded_lines(printed) == model.order_lines(parts, shop, preference.name, buyer)
  })
}

test "every word and figure of an order matches the model" (
  parts: model.SmallStack,
  shop: model.Shop,
  preference: fit.Preference,
  buyer: model.Buyer,
) {
  compare_order_with_model(parts, shop, preference, buyer)
}

// A generated design seldom stocks several shims, or has the same ones on its shelf.
test "an order matches the model where shims overlap" (
  preference: fit.Preference,
  buyer: model.Buyer,
  tolerance: model.SmallTolerance,
) {
  shop = model.Shop { low: -1, width: 4, tolerance, catalog: [4, 7, 10, 13], stock: 3 }
  compare_order_with_model(every_gap_to_15(), shop, preference, buyer)
}
