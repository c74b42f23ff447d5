// Credits every assembly to exactly one outcome.
import big { Nat }
import ./fit { Allowed, Outcome, Preference, Thickness, outcome }
import ./shim_sets { lost, shims_ascend }
import ./stack { Tally }

part proofs/demand

// How many combinations have each outcome.
pub data Demand { needs_no_shim: Nat, by_shim: Map<Thickness, Nat>, unfixable: Nat }

// How many combinations are within the allowed gap as they are.
pub spec fn good_as_is(tallies: [Tally], allowed: Allowed) -> Int {
  tallies.sum(tally => if fit.is_within(allowed, tally.gap) { tally.count.value() } else { 0 })
}

pub spec fn Demand.shimmed(self) -> Int { @by_shim.values().sum(count => count.value()) }

// How many combinations get one of these shims. A shim that's listed twice counts twice.
pub spec fn Demand.served_by(self, shims: [Thickness]) -> Int {
  shims.sum(shim => @count(:shim(shim)).value())
}

pub fn Demand.count(self, wanted: Outcome) -> Nat {
  match wanted {
    :needs_no_shim => @needs_no_shim
    :shim(thickness) => @by_shim.get(thickness) else Nat.zero()
    :unfixable => @unfixable
  }
}

// The combinations that end up within the allowed gap, with a shim or without.
pub fn Demand.fixed(self) -> Nat {
  claim result.value() == @needs_no_shim.value() + @shimmed()

  counts = @by_shim.values()
  var sum = @needs_no_shim
  for count in counts { sum = sum.add(count) }

  sum
}

fn Demand.add(edit self, credited: Outcome, amount: Nat) {
  claim every each: Outcome {
    @count(each).value()
      == (old self).count(each).value() + if each == credited { amount.value() } else { 0 }
  }

  claim @needs_no_shim.value() + @shimmed() + @unfixable.value()
    == (old self).needs_no_shim.value()
      + (old self).shimmed()
      + (old self).unfixable.value()
      + amount.value()

  match credited {
    :needs_no_shim => @needs_no_shim = @needs_no_shim.add(amount)
    :shim(thickness) => @by_shim[thickness] = @count(credited).add(amount)
    :unfixable => @unfixable = @unfixable.add(amount)
  }
}

pub fn credit(
  tallies: [Tally],
  allowed: Allowed,
  shims: [Thickness],
  preference: Preference,
) -> Demand {
  proved require shims_ascend(shims)
  claim result.needs_no_shim.value() + result.shimmed() + result.unfixable.value()
    == stack.total(tallies)
  claim result.served_by(shims) == result.shimmed()
  claim result.unfixable.value() == lost(tallies, allowed, shims)
  claim result.needs_no_shim.value() == good_as_is(tallies, allowed)
  claim every each: Outcome {
    result.count(each).value() == tallies.sum(tally => {
      if outcome(tally.gap, allowed, shims, preference) == each { tally.count.value() } else { 0 }
    })
  }

  var demand = Demand { needs_no_shim: Nat.zero(), by_shim: Map(), unfixable: Nat.zero() }
  for at, tally in tallies {
    invariant demand.needs_no_shim.value() + demand.shimmed() + demand.unfixable.value()
      == stack.total(tallies[..at])
    invariant demand.count(:unfixable).value() == lost(tallies[..at], allowed, shims)
    invariant demand.count(:needs_no_shim).value() == good_as_is(tallies[..at], allowed)
    invariant demand.served_by(shims) == demand.shimmed()

    credited = outcome(tally.gap, allowed, shims, preference)
    spec before = demand
    demand.add(credited, tally.count)
    proof one_row_grows(before, demand, shims, credited, tally.count.value())
  }

  demand
}
