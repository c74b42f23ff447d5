// Why the chosen shims are the best. No set of shims loses less than `least_loss`, and `picks`
// loses no more than that. The code works out just those two.
part of choose

spec fn is_cover(
  tallies: [Tally],
  allowed: Allowed,
  catalog: [Int],
  at: Int,
  found: Cover?,
) -> Bool {
  require 0 <= at < tallies.size

  gap = tallies[at].gap
  cover = found else return every shim in catalog { not is_within_aim(allowed, gap - shim) }
  catalog.has(cover.shim)
    and at < cover.next <= tallies.size
    and (every shim in catalog {
      if is_within_aim(allowed, gap - shim) { shim <= cover.shim }
    })
    and (every near in at..cover.next { is_within_aim(allowed, tallies[near].gap - cover.shim) })
    and (every far in cover.next..tallies.size {
      tallies[far].gap - cover.shim > allowed.aim_high()
    })
}

spec fn is_step(tallies: [Tally], allowed: Allowed, catalog: [Int], at: Int, step: Step) -> Bool {
  require 0 <= at < tallies.size

  at_stake = if is_within(allowed, tallies[at].gap) { 0 } else { tallies[at].count.value() }
  step.at_stake.value() == at_stake and is_cover(tallies, allowed, catalog, at, step.cover)
}

spec fn are_steps(tallies: [Tally], allowed: Allowed, catalog: [Int], steps: [Step]) -> Bool {
  steps.size == tallies.size
    and every at, step in steps { is_step(tallies, allowed, catalog, at, step) }
}

// The fewest combinations that `slots` shims can lose, among the gaps from `at` on.
spec fn least_loss(steps: [Step], slots: Int, at: Int) -> Int {
  decreases (slots, steps.size - at)

  if not (0 <= at < steps.size) { return 0 }
  left_alone = steps[at].at_stake.value() + least_loss(steps, slots, at + 1)
  if slots > 0 and steps[at].cover is some(cover) {
    min(left_alone, least_loss(steps, slots - 1, cover.next))
  } else {
    left_alone
  }
}

spec fn should_cover(steps: [Step], slots: Int, at: Int) -> Bool {
  require 0 <= at < steps.size

  least_loss(steps, slots, at) < steps[at].at_stake.value() + least_loss(steps, slots, at + 1)
}

// The last of `slots` shims rescues something that one fewer couldn't.
spec fn helps(steps: [Step], slots: Int) -> Bool {
  least_loss(steps, slots, 0) < least_loss(steps, slots - 1, 0)
}

spec fn picks(steps: [Step], slots: Int, at: Int) -> [Int] {
  decreases (slots, steps.size - at)

  if slots <= 0 or not (0 <= at < steps.size) { return [] }
  if should_cover(steps, slots, at) and steps[at].cover is some(cover) {
    [cover.shim] + picks(steps, slots - 1, cover.next)
  } else {
    picks(steps, slots, at + 1)
  }
}

spec fn are_losses(steps: [Step], slots: Int, losses: [Nat]) -> Bool {
  losses.size == steps.size + 1
    and every at, loss in losses { loss.value() == least_loss(steps, slots, at) }
}

spec fn are_covers(steps: [Step], slots: Int, covers: [Bool]) -> Bool {
  covers.size == steps.size
    and every at in 0..covers.size { covers[at] == should_cover(steps, slots, at) }
}

spec fn loss_at(tally: Tally, allowed: Allowed, shims: [Int]) -> Int {
  if fit.is_unfixable(allowed, tally.gap, shims) { tally.count.value() } else { 0 }
}

// What these shims lose among the gaps from `at` on.
spec fn loss_from(tallies: [Tally], allowed: Allowed, shims: [Int], at: Int) -> Int {
  decreases tallies.size - at

  if not (0 <= at < tallies.size) { return 0 }
  loss_at(tallies[at], allowed, shims) + loss_from(tallies, allowed, shims, at + 1)
}

proof fn loss_is_lost(tallies: [Tally], allowed: Allowed, shims: [Int], at: Int) {
  require 0 <= at <= tallies.size
  decreases tallies.size - at
  claim loss_from(tallies, allowed, shims, at) == lost(tallies[at..], allowed, shims)

  if at < tallies.size { loss_is_lost(tallies, allowed, shims, at + 1) }
}

// A set that does as well at each gap does as well in all, and only ties if it ties at each gap.
proof fn compare_losses(
  tallies: [Tally],
  allowed: Allowed,
  better: [Int],
  worse: [Int],
  from: Int,
) {
  require 0 <= from <= tallies.size
  require every at in from..tallies.size {
    loss_at(tallies[at], allowed, better) <= loss_at(tallies[at], allowed, worse)
  }

  decreases tallies.size - from
  claim loss_from(tallies, allowed, better, from) <= loss_from(tallies, allowed, worse, from)
  claim if loss_from(tallies, allowed, better, from) == loss_from(tallies, allowed, worse, from) {
    every at in from..tallies.size {
      loss_at(tallies[at], allowed, better) == loss_at(tallies[at], allowed, worse)
    }
  }

  if from < tallies.size { compare_losses(tallies, allowed, better, worse, from + 1) }
}

// If a set has a shim that fits this gap, that shim is no use past the gap's cover. So the set
// loses at least what its other shims lose from there on.
proof fn no_set_loses_less(
  tallies: [Tally],
  allowed: Allowed,
  catalog: [Int],
  steps: [Step],
  slots: Int,
  at: Int,
  shims: [Int],
) {
  require are_steps(tallies, allowed, catalog, steps), 0 <= at <= steps.size
  require is_from(catalog, shims), shims.size <= slots
  decreases steps.size - at
  claim least_loss(steps, slots, at) <= loss_from(tallies, allowed, shims, at)

  if at < steps.size {
    if shims.find_where(shim => is_within_aim(allowed, tallies[at].gap - shim)) is some(used) {
      if steps[at].cover is some(cover) {
        others = shims.without(used)

        // The cover is the thickest shim that fits, so it reaches at least as far.
        prove shims[used] <= cover.shim
        no_set_loses_less(tallies, allowed, catalog, steps, slots - 1, cover.next, others)

        // Past the cover, the set does just as well without the shim that was used.
        compare_losses(tallies, allowed, others, shims, cover.next)
      }
    } else {
      no_set_loses_less(tallies, allowed, catalog, steps, slots, at + 1, shims)
    }
  }
}

proof fn picks_are_sound(
  tallies: [Tally],
  allowed: Allowed,
  catalog: [Int],
  steps: [Step],
  slots: Int,
  at: Int,
) {
  require are_steps(tallies, allowed, catalog, steps), 0 <= at <= steps.size, slots >= 0
  decreases steps.size - at
  claim picks(steps, slots, at).size <= slots and is_from(catalog, picks(steps, slots, at))
  claim loss_from(tallies, allowed, picks(steps, slots, at), at) <= least_loss(steps, slots, at)

  if at < steps.size {
    if slots > 0 and should_cover(steps, slots, at) and steps[at].cover is some(cover) {
      picks_are_sound(tallies, allowed, catalog, steps, slots - 1, cover.next)
    } else {
      picks_are_sound(tallies, allowed, catalog, steps, slots, at + 1)
    }
  }
}

// A shim that's too thin for every gap from `at` on is thinner than all that are picked there.
proof fn picks_are_thicker(
  tallies: [Tally],
  allowed: Allowed,
  catalog: [Int],
  steps: [Step],
  slots: Int,
  at: Int,
  thin: Int,
) {
  require are_steps(tallies, allowed, catalog, steps), 0 <= at <= steps.size, slots >= 0
  require every far in at..tallies.size { tallies[far].gap - thin > allowed.aim_high() }
  decreases steps.size - at
  claim every shim in picks(steps, slots, at) { thin < shim }

  if at < steps.size {
    if slots > 0 and should_cover(steps, slots, at) and steps[at].cover is some(cover) {
      picks_are_thicker(tallies, allowed, catalog, steps, slots - 1, cover.next, thin)
    } else {
      picks_are_thicker(tallies, allowed, catalog, steps, slots, at + 1, thin)
    }
  }
}

// Each pick is too thin for the gaps past its cover, which are the ones that later picks fit.
proof fn picks_ascend(
  tallies: [Tally],
  allowed: Allowed,
  catalog: [Int],
  steps: [Step],
  slots: Int,
  at: Int,
) {
  require are_steps(tallies, allowed, catalog, steps), 0 <= at <= steps.size, slots >= 0
  decreases steps.size - at
  claim shims_ascend(picks(steps, slots, at))

  if at < steps.size {
    if slots > 0 and should_cover(steps, slots, at) and steps[at].cover is some(cover) {
      picks_ascend(tallies, allowed, catalog, steps, slots - 1, cover.next)
      picks_are_thicker(tallies, allowed, catalog, steps, slots - 1, cover.next, cover.shim)
    } else {
      picks_ascend(tallies, allowed, catalog, steps, slots, at + 1)
    }
  }
}

// If one more shim doesn't help, no set of any size fixes a gap that the picks lose. Otherwise, its
// shim for that gap would help.
proof fn nothing_left_to_rescue(
  tallies: [Tally],
  allowed: Allowed,
  catalog: [Int],
  steps: [Step],
  slots: Int,
  at: Int,
  other: [Int],
) {
  require are_steps(tallies, allowed, catalog, steps), 0 <= at < steps.size, slots >= 0
  require not helps(steps, slots + 1), is_from(catalog, other)
  claim loss_at(tallies[at], allowed, picks(steps, slots, 0))
    <= loss_at(tallies[at], allowed, other)

  if other.first_where(shim => is_within_aim(allowed, tallies[at].gap - shim)) is some(extra) {
    shims = picks(steps, slots, 0)
    more = shims + [extra]
    picks_are_sound(tallies, allowed, catalog, steps, slots, 0)
    no_set_loses_less(tallies, allowed, catalog, steps, slots + 1, 0, more)
    compare_losses(tallies, allowed, more, shims, 0)
  }
}

proof fn picks_are_best(
  tallies: [Tally],
  allowed: Allowed,
  catalog: [Int],
  steps: [Step],
  slots: Int,
  other: [Int],
) {
  require are_steps(tallies, allowed, catalog, steps), slots >= 0, is_from(catalog, other)
  claim if other.size <= slots or not helps(steps, slots + 1) {
    lost(tallies, allowed, picks(steps, slots, 0)) <= lost(tallies, allowed, other)
  }

  claim if other.size < slots and helps(steps, slots) {
    lost(tallies, allowed, picks(steps, slots, 0)) < lost(tallies, allowed, other)
  }

  shims = picks(steps, slots, 0)
  picks_are_sound(tallies, allowed, catalog, steps, slots, 0)
  loss_is_lost(tallies, allowed, other, 0)
  if other.size < slots {
    no_set_loses_less(tallies, allowed, catalog, steps, slots - 1, 0, other)
  }

  if other.size <= slots {
    no_set_loses_less(tallies, allowed, catalog, steps, slots, 0, other)
  } else if not helps(steps, slots + 1) {
    prove every at in 0..tallies.size {
      loss_at(tallies[at], allowed, shims) <= loss_at(tallies[at], allowed, other)
    } by {
      nothing_left_to_rescue(tallies, allowed, catalog, steps, slots, at, other)
    }

    // The picks do as well at each gap, and so they do in all.
    compare_losses(tallies, allowed, shims, other, 0)
  }
}
