// Why no equally good set has a thicker shim than `picks` at any place.
part of choose

// If a set that's as good agrees with the picks up to some place, it's no thicker there.
proof fn first_difference_is_thinner(
  tallies: [Tally],
  allowed: Allowed,
  catalog: [Int],
  steps: [Step],
  slots: Int,
  at: Int,
  other: [Int],
  place: Int,
) {
  require stack.gaps_ascend(tallies)
  require are_steps(tallies, allowed, catalog, steps), 0 <= at <= steps.size
  require is_from(catalog, other), fit.shims_ascend(other), 0 <= place < other.size <= slots
  require loss_from(tallies, allowed, other, at) <= least_loss(steps, slots, at)
  require place < picks(steps, slots, at).size
  require every same in 0..place { other[same] == picks(steps, slots, at)[same] }
  decreases steps.size - at
  claim other[place] <= picks(steps, slots, at)[place]

  shims = picks(steps, slots, at)
  no_set_loses_less(tallies, allowed, catalog, steps, slots, at + 1, other)
  if should_cover(steps, slots, at) and steps[at].cover is some(cover) {
    // The other set has to fit this gap too, and the cover is the thickest shim that does.
    prove not fit.is_unfixable(allowed, tallies[at].gap, other)
    prove other[0] <= cover.shim
    if place > 0 {
      prove other[0] == cover.shim
      compare_losses(tallies, allowed, other[1..], other, cover.next)
      losses_shrink(tallies, allowed, other, at, cover.next)
      prove every same in 0..place - 1 {
        other[1..][same] == picks(steps, slots - 1, cover.next)[same]
      } by {
        prove other[same + 1] == shims[same + 1]
      }

      first_difference_is_thinner(
        tallies,
        allowed,
        catalog,
        steps,
        slots - 1,
        cover.next,
        other[1..],
        place - 1,
      )
    }
  } else if loss_at(tallies[at], allowed, other) == steps[at].at_stake.value() {
    first_difference_is_thinner(tallies, allowed, catalog, steps, slots, at + 1, other, place)
  } else {
    // The other set fits this gap, and all the picks are too thick for it.
    picks_are_sound(tallies, allowed, catalog, steps, slots, at + 1)
    no_set_loses_less(tallies, allowed, catalog, steps, slots, at, shims)
    prove fit.is_unfixable(allowed, tallies[at].gap, shims)
    picks_are_thicker(
      tallies,
      allowed,
      catalog,
      steps,
      slots,
      at,
      tallies[at].gap - allowed.high - 1,
    )
    prove other[0] < shims[0]
  }
}

proof fn losses_shrink(tallies: [Tally], allowed: Allowed, shims: [Int], from: Int, to: Int) {
  require 0 <= from <= to <= tallies.size
  decreases to - from
  claim loss_from(tallies, allowed, shims, to) <= loss_from(tallies, allowed, shims, from)

  if from < to { losses_shrink(tallies, allowed, shims, from + 1, to) }
}

// Two sets lose no more in all if they swap their shims from a place where they cross.
proof fn swap_where_they_cross(
  tallies: [Tally],
  allowed: Allowed,
  inner: [Int],
  outer: [Int],
  place: Int,
) {
  require fit.shims_ascend(inner),
    fit.shims_ascend(outer),
    0 <= place < inner.size,
    inner.size == outer.size
  require inner[place] <= outer[place], place == 0 or outer[place - 1] <= inner[place - 1]
  claim lost(tallies, allowed, inner[..place] + outer[place..])
      + lost(tallies, allowed, outer[..place] + inner[place..])
    <= lost(tallies, allowed, inner) + lost(tallies, allowed, outer)

  thick = inner[..place] + outer[place..]
  thin = outer[..place] + inner[place..]
  prove every tally in tallies {
    loss_at(tally, allowed, thick) + loss_at(tally, allowed, thin)
      <= loss_at(tally, allowed, inner) + loss_at(tally, allowed, outer)
  } by {
    swap_at_one_gap(tally, allowed, inner, outer, place)
  }
}

proof fn swap_at_one_gap(tally: Tally, allowed: Allowed, inner: [Int], outer: [Int], place: Int) {
  require fit.shims_ascend(inner),
    fit.shims_ascend(outer),
    0 <= place < inner.size,
    inner.size == outer.size
  require inner[place] <= outer[place], place == 0 or outer[place - 1] <= inner[place - 1]
  claim loss_at(tally, allowed, inner[..place] + outer[place..])
      + loss_at(tally, allowed, outer[..place] + inner[place..])
    <= loss_at(tally, allowed, inner) + loss_at(tally, allowed, outer)

  thick = inner[..place] + outer[place..]
  thin = outer[..place] + inner[place..]
  if inner.find_where(shim => is_within(allowed, tally.gap - shim)) is some(at) {
    prove inner[at] == if at < place { thick[at] } else { thin[at] }
  }

  if outer.find_where(shim => is_within(allowed, tally.gap - shim)) is some(at) {
    prove outer[at] == if at < place { thin[at] } else { thick[at] }
  }

  prove thin[place] == inner[place]
  prove place == 0 or thick[place - 1] == inner[place - 1]
}

// If a set that's as good were thicker somewhere, the picks could go on with its shims from there.
proof fn picks_are_thickest(
  tallies: [Tally],
  allowed: Allowed,
  catalog: [Int],
  steps: [Step],
  slots: Int,
  other: [Int],
  places: Int,
) {
  require stack.gaps_ascend(tallies)
  require are_steps(tallies, allowed, catalog, steps), slots >= 0, 0 <= places <= other.size
  require ties_with(tallies, allowed, catalog, picks(steps, slots, 0), other)
  decreases places
  claim every place in 0..places { other[place] <= picks(steps, slots, 0)[place] }

  if places > 0 {
    place = places - 1
    shims = picks(steps, slots, 0)
    picks_are_thickest(tallies, allowed, catalog, steps, slots, other, place)
    if other[place] > shims[place] {
      picks_ascend(tallies, allowed, catalog, steps, slots, 0)
      picks_are_sound(tallies, allowed, catalog, steps, slots, 0)
      loss_is_lost(tallies, allowed, shims, 0)
      swap_where_they_cross(tallies, allowed, shims, other, place)
      thick = shims[..place] + other[place..]
      thin = other[..place] + shims[place..]
      prove is_from(catalog, thick) and is_from(catalog, thin)
      prove fit.shims_ascend(thick)
      no_set_loses_less(tallies, allowed, catalog, steps, slots, 0, thin)
      loss_is_lost(tallies, allowed, thin, 0)
      loss_is_lost(tallies, allowed, thick, 0)
      first_difference_is_thinner(tallies, allowed, catalog, steps, slots, 0, thick, place)
    }
  }
}
