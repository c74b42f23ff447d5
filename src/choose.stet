// Finds the thickest of the best sets of shims to stock. prefer.stet says where this fits in.
//
// Going up from the narrowest gap, each gap is either left alone or given a shim. That shim may as
// well be the thickest one that fits, since it reaches furthest into the wider gaps still to come.
// So each gap has just two options, and dynamic programming compares them, in one pass over the
// gaps for each shim that's stocked.
//
// A shim may be negative here, because prefer.stet also runs this on a design's mirror image.
import big { Nat }
import ./fit { Allowed, is_within, is_within_aim }
import ./shim_sets { is_no_thicker, lost, shims_ascend }
import ./stack { Tally }

part proofs/choose, proofs/thickest

// The thickest shim that fits a gap, and the index of the first gap that's too wide for it.
data Cover { shim: Int, next: Size }

// The two options at one gap. `at_stake` is how many combinations are lost if it's left alone.
data Step { at_stake: Nat, cover: Cover? }

// The best that can be done with some number of shims, starting from each gap: how many
// combinations are lost, and whether that gap gets its cover. `losses` ends with a zero, for no
// gaps at all.
data Pass { losses: List<Nat>, covers: List<Bool> }

pub spec fn is_from(catalog: [Int], shims: [Int]) -> Bool {
  every shim in shims { catalog.has(shim) }
}

// The shop could stock these shims. No such set rescues more, and no smaller one rescues as many.
pub spec fn is_best(
  tallies: [Tally],
  allowed: Allowed,
  catalog: [Int],
  limit: Int,
  shims: [Int],
) -> Bool {
  shims.size <= limit
    and is_from(catalog, shims)
    and shims_ascend(shims)
    and (every other: List<Int> {
      if is_from(catalog, other) and other.size <= limit {
        lost(tallies, allowed, shims) <= lost(tallies, allowed, other)
      }
    })
    and (every other: List<Int> {
      if is_from(catalog, other) and other.size < shims.size {
        lost(tallies, allowed, shims) < lost(tallies, allowed, other)
      }
    })
}

// `other` is a set of as many catalog shims, thinnest first, that rescues as many assemblies.
pub spec fn ties_with(
  tallies: [Tally],
  allowed: Allowed,
  catalog: [Int],
  shims: [Int],
  other: [Int],
) -> Bool {
  is_from(catalog, other)
    and shims_ascend(other)
    and other.size == shims.size
    and lost(tallies, allowed, other) == lost(tallies, allowed, shims)
}

// Returns the set of at most `limit` shims that rescues the most, thinnest first. Of the sets that
// tie, it returns the smallest, and then the one with the thickest shims.
pub fn thickest_set(tallies: [Tally], allowed: Allowed, catalog: [Int], limit: Int) -> List<Int> {
  require limit >= 0
  proved require stack.gaps_ascend(tallies)
  claim is_best(tallies, allowed, catalog, limit, result)
  claim every other: List<Int> {
    if ties_with(tallies, allowed, catalog, result, other) { is_no_thicker(other, result) }
  }

  steps = steps_for(tallies, allowed, catalog)
  var losses = run_pass(steps, none, proof_only(0)).losses
  var decisions = List<List<Bool>>()
  while decisions.size < limit {
    // `losses` is the best that this many shims can do, and the last of them was worth stocking.
    invariant are_losses(steps, decisions.size, losses)
    invariant decisions.size == 0 or helps(steps, decisions.size)

    pass = run_pass(steps, losses, proof_only(decisions.size + 1))
    if pass.losses[0].compare(losses[0]) >= 0 { break }  // Nothing that's left can be rescued.
    losses = pass.losses
    decisions.push(pass.covers)
  }

  shims = follow(steps, decisions)
  proof picks_ascend(tallies, allowed, catalog, steps, decisions.size, 0)
  proof picks_are_sound(tallies, allowed, catalog, steps, decisions.size, 0)
  prove every other: List<Int> {
    if is_from(catalog, other) {
      (if other.size <= limit {
        lost(tallies, allowed, shims) <= lost(tallies, allowed, other)
      })
        and (if other.size < shims.size {
          lost(tallies, allowed, shims) < lost(tallies, allowed, other)
        })
    }
  } by {
    picks_are_best(tallies, allowed, catalog, steps, decisions.size, other)
  }

  prove every other: List<Int> {
    if ties_with(tallies, allowed, catalog, shims, other) { is_no_thicker(other, shims) }
  } by {
    picks_are_thickest(tallies, allowed, catalog, steps, decisions.size, other, other.size)
  }

  shims
}

fn steps_for(tallies: [Tally], allowed: Allowed, catalog: [Int]) -> List<Step> {
  proved require stack.gaps_ascend(tallies)
  claim are_steps(tallies, allowed, catalog, result)

  sorted = catalog.sorted()
  var steps = List<Step>()
  for at, tally in tallies {
    at_stake = if allowed.has(tally.gap) { Nat.zero() } else { tally.count }
    cover = cover_for(tallies, allowed, sorted, at)
    prove is_cover(tallies, allowed, catalog, at, cover)
    steps.push(Step { at_stake, cover })
  }

  steps
}

fn cover_for(tallies: [Tally], allowed: Allowed, catalog: [Int], at: Size) -> Cover? {
  proved require at < tallies.size and stack.gaps_ascend(tallies) and catalog.is_sorted()
  claim is_cover(tallies, allowed, catalog, at, result)

  gap = tallies[at].gap
  thin_enough = catalog.partition_point(shim => gap - shim >= allowed.aim_low())
  shim = try catalog[..thin_enough].last()
  if gap - shim > allowed.aim_high() { return none }
  Cover { shim, next: tallies.partition_point(tally => tally.gap - shim <= allowed.aim_high()) }
}

// Works out the pass for `slots` shims, from the losses with one shim fewer, if there's such a
// pass.
fn run_pass(steps: [Step], with_one_fewer: [Nat]?, slots: ProofOnly<Int>) -> Pass {
  proved require slots >= 0
  proved require if with_one_fewer is some(fewer) {
    slots > 0 and are_losses(steps, slots - 1, fewer)
  } else {
    slots == 0
  }

  claim are_losses(steps, slots, result.losses) and are_covers(steps, slots, result.covers)

  var losses = List.filled(steps.size + 1, Nat.zero()), covers = List.filled(steps.size, false)
  for at, step in reverse steps {
    invariant every done in at..losses.size {
      losses[done].value() == least_loss(steps, slots, done)
    }

    losses[at] = step.at_stake.add(losses[at + 1])
    if with_one_fewer is some(fewer)
        and step.cover is some(cover)
        and fewer[cover.next].compare(losses[at]) < 0 {
      losses[at] = fewer[cover.next]
      covers[at] = true
    }
  }

  Pass { losses, covers }
}

// Collects the shims that the passes decided on. `decisions[n]` is for when n + 1 shims are left.
fn follow(steps: [Step], decisions: [List<Bool>]) -> List<Int> {
  proved require every at, covers in decisions { are_covers(steps, at + 1, covers) }
  claim result == picks(steps, decisions.size, 0)

  var shims = List<Int>(), slots = decisions.size, at = 0
  while slots > 0 and at < steps.size {
    invariant shims + picks(steps, slots, at) == picks(steps, decisions.size, 0)

    if decisions[slots - 1][at] and steps[at].cover is some(cover) {
      shims.push(cover.shim)
      slots -= 1
      at = cover.next
    } else {
      at += 1
    }
  }

  shims
}
