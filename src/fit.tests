const allowed = Allowed { low: 10, high: 20 }

test "both limits are allowed, with a shim or without" {
  preference = each(Preference.all)
  expect outcome(each(10, 20), allowed, [5], preference) == :needs_no_shim
  expect outcome(each(110, 120), allowed, [100], preference) == :shim(100)
  expect outcome(each(109, 121), allowed, [100], preference) == :unfixable
}

const with_tolerance = Allowed { low: 10, high: 20, tolerance: 3 }

test "a shim has to leave room for its tolerance at both limits" {
  preference = each(Preference.all)
  expect outcome(each(113, 117), with_tolerance, [100], preference) == :shim(100)
  expect outcome(each(112, 118), with_tolerance, [100], preference) == :unfixable
}

test "an assembly that's good as it is needs no shim, however near a limit" {
  expect outcome(each(10..=20), with_tolerance, [5], each(Preference.all)) == :needs_no_shim
  expect outcome(9, with_tolerance, [5], :thinnest) == :unfixable
  expect outcome(21, with_tolerance, [5], :thinnest) == :shim(5)
}

test "no shim fixes a gap that's too narrow" {
  expect outcome(each(9, -5), allowed, [1, 5, 20], :thinnest) == :unfixable
}

test "with no shims, a wide gap is unfixable" {
  expect outcome(21, allowed, [], :centered) == :unfixable
}

test "the preference picks among the shims that fit, in whatever order they come" {
  shims: List<Thickness> = [36, 45, 40, 25, 30]
  expect outcome(50, allowed, shims, :thinnest) == :shim(30)
  expect outcome(50, allowed, shims, :thickest) == :shim(40)
  expect outcome(50, allowed, shims, :centered) == :shim(36)
}

test "of two shims that are equally centered, the thinner is used" {
  expect outcome(50, allowed, [37, 33], :centered) == :shim(33)
  expect outcome(50, Allowed { low: -3, high: 0 }, [53, 52, 51, 50], :centered) == :shim(51)
}

test "the narrowest and widest gaps are unfixable, and don't overflow" {
  gap = each(i128.min_value(), i128.max_value())
  expect outcome(gap, allowed, [1, Int.max_value()], each(Preference.all)) == :unfixable
}
