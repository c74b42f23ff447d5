// What the running totals hold, and why they give an overlap.
part of score

// How many of these combinations need a shim.
spec fn needy(tally: Tally, allowed: Allowed) -> Int {
  claim result >= 0

  if is_within(allowed, tally.gap) { 0 } else { tally.count.value() }
}

spec fn count_of(tallies: [Tally], allowed: Allowed) -> Int {
  tallies.sum(tally => needy(tally, allowed))
}

spec fn gaps_of(tallies: [Tally], allowed: Allowed) -> Int {
  tallies.sum(tally => needy(tally, allowed) * tally.gap)
}

spec fn are_totals(tallies: [Tally], allowed: Allowed, sums: Totals) -> Bool {
  sums.count.value() == count_of(tallies, allowed)
    and sums.gaps.value() == gaps_of(tallies, allowed)
}

spec fn count_up_to(tallies: [Tally], allowed: Allowed, widest: Int) -> Int {
  tallies.sum(tally => if tally.gap <= widest { needy(tally, allowed) } else { 0 })
}

spec fn gaps_up_to(tallies: [Tally], allowed: Allowed, widest: Int) -> Int {
  tallies.sum(tally => if tally.gap <= widest { needy(tally, allowed) * tally.gap } else { 0 })
}

proof fn totals_of_prefix(tallies: [Tally], allowed: Allowed, widest: Int, end: Int) {
  require 0 <= end <= tallies.size
  require every at, tally in tallies { (tally.gap <= widest) == (at < end) }
  decreases tallies.size
  claim count_up_to(tallies, allowed, widest) == count_of(tallies[..end], allowed)
  claim gaps_up_to(tallies, allowed, widest) == gaps_of(tallies[..end], allowed)

  if end < tallies.size {
    totals_of_prefix(tallies[..tallies.size - 1], allowed, widest, end)
  }
}

spec fn score_at(tally: Tally, allowed: Allowed, bonus: Int, shim: Int) -> Int {
  if is_within_aim(allowed, tally.gap - shim) {
    needy(tally, allowed) * (bonus + margin(allowed, tally.gap - shim))
  } else {
    0
  }
}

spec fn lower_at(tally: Tally, allowed: Allowed, bonus: Int, thin: Int, thick: Int) -> Int {
  min(score_at(tally, allowed, bonus, thin), score_at(tally, allowed, bonus, thick))
}

spec fn best_at(tally: Tally, allowed: Allowed, bonus: Int, shims: [Thickness]) -> Int {
  decreases shims.size
  claim result >= 0
  claim every shim in shims { score_at(tally, allowed, bonus, shim) <= result }
  claim result == 0 or any shim in shims { score_at(tally, allowed, bonus, shim) == result }

  first = shims.first() else return 0
  max(score_at(tally, allowed, bonus, first), best_at(tally, allowed, bonus, shims[1..]))
}

proof fn lower_has_less_margin(tally: Tally, allowed: Allowed, bonus: Int, thin: Int, thick: Int) {
  require bonus >= 0, thin <= thick
  claim lower_at(tally, allowed, bonus, thin, thick)
    == if allowed.aim_low() + thick <= tally.gap <= allowed.aim_high() + thin {
      if 2 * tally.gap <= allowed.aim_low() + thick + allowed.aim_high() + thin {
        needy(tally, allowed) * (bonus + tally.gap - (allowed.aim_low() + thick))
      } else {
        needy(tally, allowed) * (bonus + allowed.aim_high() + thin - tally.gap)
      }
    } else {
      0
    }
}

proof fn totals_scale(tallies: [Tally], allowed: Allowed, widest: Int, factor: Int) {
  claim count_up_to(tallies, allowed, widest) * factor
    == tallies.sum(tally => if tally.gap <= widest { needy(tally, allowed) * factor } else { 0 })
}

proof fn overlap_from_totals(
  tallies: [Tally],
  allowed: Allowed,
  bonus: Int,
  thin: Int,
  thick: Int,
  first: Int,
  middle: Int,
  last: Int,
) {
  require bonus >= 0,
    thin <= thick,
    first == allowed.aim_low() + thick,
    last == allowed.aim_high() + thin
  require first <= last, 0 <= first + last - 2 * middle <= 1
  claim tallies.sum(tally => lower_at(tally, allowed, bonus, thin, thick))
    == count_up_to(tallies, allowed, last) * (bonus + last)
      - gaps_up_to(tallies, allowed, last)
      + 2 * gaps_up_to(tallies, allowed, middle)
      - count_up_to(tallies, allowed, middle) * (first + last)
      - count_up_to(tallies, allowed, first - 1) * (bonus - first)
      - gaps_up_to(tallies, allowed, first - 1)

  totals_scale(tallies, allowed, last, bonus + last)
  totals_scale(tallies, allowed, middle, first + last)
  totals_scale(tallies, allowed, first - 1, bonus - first)
  prove every tally in tallies {
    count = needy(tally, allowed)
    lower_at(tally, allowed, bonus, thin, thick)
      == if first <= tally.gap <= middle {
        count * (bonus - first) + count * tally.gap
      } else if middle < tally.gap <= last {
        count * (bonus + last) - count * tally.gap
      } else {
        0
      }
  } by {
    lower_has_less_margin(tally, allowed, bonus, thin, thick)
  }
}

// A gap's score rises and then falls as the shim gets thicker.
proof fn score_has_one_peak(
  tally: Tally,
  allowed: Allowed,
  bonus: Int,
  thin: Int,
  between: Int,
  thick: Int,
) {
  require bonus >= 0, thin <= between <= thick
  claim 0
    <= lower_at(tally, allowed, bonus, thin, thick)
    <= score_at(tally, allowed, bonus, between)
}

// Pairing four shims in order overlaps no more than pairing the outer two and the inner two.
pub proof fn Scores.nesting_overlaps_more(self, first: Int, second: Int, third: Int, fourth: Int) {
  require first <= second <= third <= fourth
  claim @shared(first, third) + @shared(second, fourth)
    <= @shared(first, fourth) + @shared(second, third)

  bonus = @bonus.value()
  prove every tally in @tallies {
    lower_at(tally, @allowed, bonus, first, third)
        + lower_at(tally, @allowed, bonus, second, fourth)
      <= lower_at(tally, @allowed, bonus, first, fourth)
        + lower_at(tally, @allowed, bonus, second, third)
  } by {
    score_has_one_peak(tally, @allowed, bonus, first, second, third)
  }
}

pub proof fn Scores.zero_overlaps_nothing(self, shim: Int) { claim @shared(0, shim) == 0 }

// A set scores what its thinnest shim and the rest do, less that shim's overlap with the next.
pub proof fn Scores.split_off_thinnest(self, shims: [Thickness]) {
  require shims.size > 0, shims_ascend(shims)
  claim @of_set(shims)
    == @shared(shims[0], shims[0])
      + if shims.size > 1 { @of_set(shims[1..]) - @shared(shims[0], shims[1]) } else { 0 }

  bonus = @bonus.value()
  prove bonus >= 0
  if shims.size > 1 {
    prove every tally in @tallies {
      best_at(tally, @allowed, bonus, shims) + lower_at(tally, @allowed, bonus, shims[0], shims[1])
        == lower_at(tally, @allowed, bonus, shims[0], shims[0])
          + best_at(tally, @allowed, bonus, shims[1..])
    }
  }
}

// Twice the margin and the distance from the middle, in half microns, add up to the aim's width.
proof fn score_and_distance_at(tally: Tally, allowed: Allowed, bonus: Int, shims: [Thickness]) {
  require bonus >= 0, fits_in_a_list(shims.size)
  claim 2 * best_at(tally, allowed, bonus, shims) + off_center_at(tally, allowed, shims)
    == if fit.is_unfixable(allowed, tally.gap, shims) {
      0
    } else {
      needy(tally, allowed) * (2 * bonus + allowed.aim_high() - allowed.aim_low())
    }

  claim 0
    <= off_center_at(tally, allowed, shims)
    <= needy(tally, allowed) * (allowed.aim_high() - allowed.aim_low())

  if fit.outcome(tally.gap, allowed, shims, :centered) is :shim(chosen) {
    prove every shim in shims {
      0 <= score_at(tally, allowed, bonus, shim) <= score_at(tally, allowed, bonus, chosen)
    }
  }
}

proof fn score_and_distance(tallies: [Tally], allowed: Allowed, bonus: Int, shims: [Thickness]) {
  require bonus >= 0, fits_in_a_list(shims.size)
  claim 2 * tallies.sum(tally => best_at(tally, allowed, bonus, shims))
      + off_center(tallies, allowed, shims)
    == (count_of(tallies, allowed) - lost(tallies, allowed, shims))
      * (2 * bonus + allowed.aim_high() - allowed.aim_low())
  claim 0
    <= off_center(tallies, allowed, shims)
    <= count_of(tallies, allowed) * (allowed.aim_high() - allowed.aim_low())

  width = allowed.aim_high() - allowed.aim_low()
  prove every tally in tallies {
    2 * best_at(tally, allowed, bonus, shims) + off_center_at(tally, allowed, shims)
        == (if fit.is_unfixable(allowed, tally.gap, shims) {
          0
        } else {
          needy(tally, allowed) * (2 * bonus + width)
        })
      and 0 <= off_center_at(tally, allowed, shims) <= needy(tally, allowed) * width
  } by {
    score_and_distance_at(tally, allowed, bonus, shims)
  }

  rescued_scales(tallies, allowed, shims, 2 * bonus + width)
  prove count_of(tallies, allowed) * width == tallies.sum(tally => needy(tally, allowed) * width)
}

proof fn rescued_scales(tallies: [Tally], allowed: Allowed, shims: [Thickness], factor: Int) {
  claim (count_of(tallies, allowed) - lost(tallies, allowed, shims)) * factor
    == tallies.sum(tally => if fit.is_unfixable(allowed, tally.gap, shims) {
      0
    } else {
      needy(tally, allowed) * factor
    })
}

// A set that rescues fewer scores less. Of two that rescue as many, the more centered scores more.
pub proof fn Scores.rank_sets(self, one: [Thickness], other: [Thickness]) {
  require fits_in_a_list(one.size), fits_in_a_list(other.size)
  claim if lost(@tallies, @allowed, one) > lost(@tallies, @allowed, other) {
    @of_set(one) < @of_set(other)
  }

  claim if lost(@tallies, @allowed, one) == lost(@tallies, @allowed, other) {
    2 * @of_set(one) + off_center(@tallies, @allowed, one)
      == 2 * @of_set(other) + off_center(@tallies, @allowed, other)
  }

  score_and_distance(@tallies, @allowed, @bonus.value(), one)
  score_and_distance(@tallies, @allowed, @bonus.value(), other)
}
