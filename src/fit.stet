// Which shim an assembly gets.
import ./stack { Gap }

// A shim's thickness in microns. The shim narrows the gap by that much.
pub type Thickness = Int where it >= 1

// How many microns thicker or thinner than it's marked any shim may be.
pub type Tolerance = Int where it >= 0

// The final gaps that the designer accepts, in microns. Both ends are included, and there's room
// between them for a shim that's off by the tolerance either way.
pub data Allowed { low: Int, high: Int, tolerance: Tolerance = 0 }
  where has_room(low, high, tolerance)

pub fn has_room(low: Int, high: Int, tolerance: Tolerance) -> Bool {
  i128(low) + tolerance <= i128(high) - tolerance
}

// The range to aim for with a shim's marked thickness. Both ends are included.
pub fn Allowed.aim_low(self) -> Int { @low + @tolerance }
pub fn Allowed.aim_high(self) -> Int { @high - @tolerance }

// Which shim an assembly gets when several would fix it.
pub type Preference = thinnest | thickest | centered

pub type Outcome = needs_no_shim | shim(Thickness) | unfixable

pub spec fn is_within(allowed: Allowed, gap: Int) -> Bool { allowed.low <= gap <= allowed.high }

// Only the gap that a shim leaves is held to this. An assembly with no shim has none to be off.
pub spec fn is_within_aim(allowed: Allowed, gap: Int) -> Bool {
  allowed.low + allowed.tolerance <= gap <= allowed.high - allowed.tolerance
}

// The assembly isn't good as it is, and none of these shims is sure to make it so.
pub spec fn is_unfixable(allowed: Allowed, gap: Int, shims: [Int]) -> Bool {
  not is_within(allowed, gap) and every shim in shims { not is_within_aim(allowed, gap - shim) }
}

// The preference takes `chosen` over `other`, or they're the same.
pub spec fn prefers(
  preference: Preference,
  allowed: Allowed,
  gap: Int,
  chosen: Int,
  other: Int,
) -> Bool {
  match preference {
    :thinnest => chosen <= other
    :thickest => chosen >= other
    :centered => {
      lead = margin(allowed, gap - chosen) - margin(allowed, gap - other)
      lead > 0 or (lead == 0 and chosen <= other)
    }
  }
}

// How far a final gap is from the nearer end of the range to aim for. That's largest in the middle.
pub spec fn margin(allowed: Allowed, gap: Int) -> Int {
  min(gap - allowed.low, allowed.high - gap) - allowed.tolerance
}

pub fn Allowed.has(self, gap: Gap) -> Bool { @low <= gap <= @high }

// Whether this shim brings the gap into the range to aim for. It moves the range and not the gap,
// since that can't overflow.
fn Allowed.fits(self, gap: Gap, shim: Thickness) -> Bool {
  i128(@aim_low()) + shim <= gap <= i128(@aim_high()) + shim
}

// Of the shims that fit, the one with the lowest rank is preferred.
fn rank(preference: Preference, allowed: Allowed, gap: Gap, shim: Thickness) -> i128 {
  match preference {
    :thinnest => shim
    :thickest => -shim
    // This is twice the distance from the middle, which keeps it a whole number.
    :centered => (2 * (gap - shim) - allowed.low - allowed.high).abs()
  }
}

pub fn outcome(gap: Gap, allowed: Allowed, shims: [Thickness], preference: Preference) -> Outcome {
  claim never panics
  claim terminates
  claim (result is :needs_no_shim) == is_within(allowed, gap)
  claim (result is :unfixable) == is_unfixable(allowed, gap, shims)
  claim if result is :shim(chosen) { shims.has(chosen) and is_within_aim(allowed, gap - chosen) }
  claim if result is :shim(chosen) {
    every other in shims {
      if is_within_aim(allowed, gap - other) { prefers(preference, allowed, gap, chosen, other) }
    }
  }

  // The assembly passes inspection, wherever in its tolerance the shim's real thickness lies.
  claim if result is :shim(marked) {
    every real in marked - allowed.tolerance..=marked + allowed.tolerance {
      allowed.low <= gap - real <= allowed.high
    }
  }

  if allowed.has(gap) { return :needs_no_shim }
  fitting = shims.filter(shim => allowed.fits(gap, shim))
  chosen =
    fitting.min_by(shim => (rank(preference, allowed, gap, shim), shim)) else return :unfixable
  :shim(chosen)
}
