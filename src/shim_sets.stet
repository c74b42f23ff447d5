// How the claims measure a set of shims, and put sets in order. None of this runs. Keep it apart
// from the code that picks a set, however alike they look, or one slip would change both.
import ./fit { Allowed, Thickness, outcome }
import ./stack { Tally }

// A list in a proof can be of any length, but one in the program can't. So a proof has to require
// this before it passes a list to real code, such as `outcome`, or applies a claim about
// `every other: List<Thickness>` to it. Each list that the program can hold meets it, so it puts no
// limit on a design.
pub spec fn fits_in_a_list(items: Int) -> Bool { items <= Size.max_items() }

// How many combinations these shims leave unfixable.
pub spec fn lost(tallies: [Tally], allowed: Allowed, shims: [Int]) -> Int {
  tallies.sum(tally => if fit.is_unfixable(allowed, tally.gap, shims) {
    tally.count.value()
  } else {
    0
  })
}

// How far the combinations end from the middle of the allowed gap in all, in half microns.
pub spec fn off_center(tallies: [Tally], allowed: Allowed, shims: [Thickness]) -> Int {
  require fits_in_a_list(shims.size)

  tallies.sum(tally => off_center_at(tally, allowed, shims))
}

// Only those that get a shim count, each with the one that `centered` credits it to.
pub spec fn off_center_at(tally: Tally, allowed: Allowed, shims: [Thickness]) -> Int {
  require fits_in_a_list(shims.size)

  :shim(shim) = outcome(tally.gap, allowed, shims, :centered) else return 0
  tally.count.value() * (2 * (tally.gap - shim) - (allowed.low + allowed.high)).abs()
}

// Each shim is thicker than all those before it.
pub spec fn shims_ascend(shims: [Int]) -> Bool {
  every later in 0..shims.size {
    every earlier in 0..later { shims[earlier] < shims[later] }
  }
}

// At the first place where the sets differ, if there is one, `thin` has the thinner shim.
pub spec fn sorts_first(thin: [Int], thick: [Int]) -> Bool {
  decreases thin.size

  if thin.size == 0 or thick.size == 0 { return true }
  thin[0] < thick[0] or (thin[0] == thick[0] and sorts_first(thin[1..], thick[1..]))
}

// At each place, the first set's shim is no thicker than the second's.
pub spec fn is_no_thicker(thin: [Int], thick: [Int]) -> Bool {
  thin.size == thick.size and every place in 0..thin.size { thin[place] <= thick[place] }
}
