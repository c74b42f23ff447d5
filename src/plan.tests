test "a design that's small enough to work by hand" {
  // The gaps are 10, 20, 30 and 40, with 2, 6, 1 and 3 combinations.
  plan = plan_for(design.parse("""
    gap 8 12
    catalog 10 20 30
    stock 2
    prefer thinnest
    add Housing
    120 2
    140 1
    subtract Shaft
    100 3
    110 1
    """))
  expect plan.shims == [10, 30]
  expect plan.credited.needs_no_shim.decimal() == "2"
  expect plan.credited.count(:shim(10)).decimal() == "6"
  expect plan.credited.count(:shim(30)).decimal() == "3"
  expect plan.credited.unfixable.decimal() == "1"
}
