// Rounds a share of the combinations to a whole number of units, such as hundredths of a shim.
import big { Nat }

// Odds and risks are given to this many places of a percent, so 100% is `percent_units` units.
pub const percent_places = 4
pub const percent_units = u64(100 * 10.pow(percent_places))

// A share that would be rounded to nothing or to the whole, and isn't exactly that, is given as a
// bound instead.
pub type Figure = nearest(Nat) | less_than(Nat) | more_than(Nat)

// `units` is the whole number that's nearest to `amount / total`, and the larger one in a tie.
pub spec fn is_nearest(units: Int, amount: Int, total: Int) -> Bool {
  (2 * units - 1) * total <= 2 * amount < (2 * units + 1) * total
}

// The figure is `count / total` of `whole`, by the rule under "Reading the report" in README.md.
pub spec fn is_rounded(figure: Figure, count: Int, total: Int, whole: Int) -> Bool {
  match figure {
    :nearest(units) => is_nearest(units.value(), count * whole, total)
    :less_than(units) => units.value() == 1 and is_nearest(0, count * whole, total)
    :more_than(units) => units.value() == whole - 1 and is_nearest(whole, count * whole, total)
  }
}

// Returns `count / total` of `whole` units, rounded half up.
pub fn share(count: Nat, total: Nat, whole: Nat) -> Figure {
  require not total.is_zero(), not whole.is_zero()
  claim is_rounded(result, count.value(), total.value(), whole.value())

  // A rare assembly never looks impossible, and a common one never looks certain.
  claim (result is :nearest(units) and units.value() == 0) == (count.value() == 0)
  claim (result is :nearest(units) and units.value() == whole.value())
    == (count.value() == total.value())

  rounded = count.mul(whole).to_integer().div_rounded(total.to_integer(), :half_up)
    else panic("the total isn't zero")
  units = rounded.magnitude
  if units.is_zero() and not count.is_zero() { return :less_than(Nat.from_u64(1)) }
  if units.compare(whole) == 0 and count.compare(total) != 0 {
    return :more_than(rounded.sub_int(1).magnitude)
  }

  :nearest(units)
}
