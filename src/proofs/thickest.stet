// Why no equally good set has a thicker shim than `picks` at any place.
part of choose

// If a set that's as good agrees with the picks up to some place, it's no thicker there.
proof fn first_difference_is_thinner(
  tallies: [Tally],
  allowed: Allowed,
  catalog: [Int],
  steps: [Step],
  slots: Int,
  at: Int,
  other: [Int],
  place: Int,
) {
  require stack.gaps_ascend(tallies)
  require are_steps(tallies, allowed, catalog, steps), 0 <= at <= steps.size
  require is_from(catalog, other), shims_ascend(other), 0 <= place < other.size <= slots
  require loss_from(tallies, allowed, other, at) <= least_loss(steps, slots, at)
  require place < picks(steps, slots, at).size
  require every same in 0..place { other[same] == picks(steps, slots, at)[same] }
  decreases steps.size - at
  claim other[place] <= picks(steps, slots, at)[place]

  shims = picks(steps, slots, at)
  no_set_loses_less(tallies, allowed, catalog, steps, slots, at + 1, other)
  if should_cover(steps, slots, at) and steps[at].cover is some(cover) {
    // The other set has to fit this gap too, and the cover is the thickest shim that does.
    prove not fit.is_unfixable(allowed, tallies[at].gap, other)
    if place > 0 {
      first_difference_is_thinner(
        tallies,
        allowed,
        catalog,
        steps,
        slots - 1,
        cover.next,
        other[1..],
        place - 1,
      )
    }
  } else if loss_at(tallies[at], allowed, other) == steps[at].at_stake.value() {
    first_difference_is_thinner(tallies, allowed, catalog, steps, slots, at + 1, other, place)
  } else {
    // The other set fits this gap, and all the picks are too thick for it.
    picks_are_sound(tallies, allowed, catalog, steps, slots, at + 1)
    no_set_loses_less(tallies, allowed, catalog, steps, slots, at, shims)
    picks_are_thicker(
      tallies,
      allowed,
      catalog,
      steps,
      slots,
      at,
      tallies[at].gap - allowed.aim_high() - 1,
    )
  }
}

// Two sets lose no more in all if they swap their shims from a place where they cross.
proof fn swap_where_they_cross(
  tallies: [Tally],
  allowed: Allowed,
  inner: [Int],
  outer: [Int],
  place: Int,
) {
  require shims_ascend(inner),
    shims_ascend(outer),
    0 <= place < inner.size,
    inner.size == outer.size
  require inner[place] <= outer[place], place == 0 or outer[place - 1] <= inner[place - 1]
  claim lost(tallies, allowed, inner[..place] + outer[place..])
      + lost(tallies, allowed, outer[..place] + inner[place..])
    <= lost(tallies, allowed, inner) + lost(tallies, allowed, outer)
}

// If a set that's as good were thicker somewhere, the picks could go on with its shims from there.
proof fn picks_are_thickest(
  tallies: [Tally],
  allowed: Allowed,
  catalog: [Int],
  steps: [Step],
  slots: Int,
  other: [Int],
  places: Int,
) {
  require stack.gaps_ascend(tallies)
  require are_steps(tallies, allowed, catalog, steps), slots >= 0, 0 <= places <= other.size
  require ties_with(tallies, allowed, catalog, picks(steps, slots, 0), other)
  decreases places
  claim every place in 0..places { other[place] <= picks(steps, slots, 0)[place] }

  if places > 0 {
    place = places - 1
    shims = picks(steps, slots, 0)
    picks_are_thickest(tallies, allowed, catalog, steps, slots, other, place)
    if other[place] > shims[place] {
      picks_ascend(tallies, allowed, catalog, steps, slots, 0)
      picks_are_sound(tallies, allowed, catalog, steps, slots, 0)
      loss_is_lost(tallies, allowed, shims, 0)
      swap_where_they_cross(tallies, allowed, shims, other, place)
      thick = shims[..place] + other[place..]
      thin = other[..place] + shims[place..]
      no_set_loses_less(tallies, allowed, catalog, steps, slots, 0, thin)
      first_difference_is_thinner(tallies, allowed, catalog, steps, slots, 0, thick, place)
    }
  }
}
