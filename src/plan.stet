// The whole answer for a design. Its claims tie the rules in NOTES.md to the design itself.
import big { Nat }
import ./choose
import ./demand { Demand }
import ./design { Design }
import ./fit { Thickness }
import ./prefer
import ./shim_sets { fits_in_a_list, lost, shims_ascend }
import ./stack { Tally }

part proofs/plan

// `pieces` has a count for each of the design's parts.
pub data Plan { pieces: List<Nat>, tallies: List<Tally>, shims: List<Thickness>, credited: Demand }

pub fn Plan.all_combinations(self) -> Nat { @credited.fixed().add(@credited.unfixable) }

pub fn plan_for(given: Design) -> Plan {
  // Each gap has its exact count, and none is left out or listed twice.
  claim every tally in result.tallies { tally.count.value() == stack.ways(given.parts, tally.gap) }
  claim every gap: stack.Gap {
    stack.ways(given.parts, gap) == 0 or any tally in result.tallies { tally.gap == gap }
  }

  claim stack.gaps_ascend(result.tallies)

  // No gap is listed that the parts can't give.
  claim every tally in result.tallies { stack.ways(given.parts, tally.gap) > 0 }

  // Fixed and unfixable assemblies add up to all combinations.
  claim result.credited.fixed().value() + result.credited.unfixable.value()
    == stack.combinations(given.parts)

  // Each part has the sum of its counts, and those multiply to the same total.
  claim result.pieces.size == given.parts.size
  claim every at, part in given.parts {
    result.pieces[at].value() == part.measurements.sum(each => each.pieces)
  }

  claim stack.product(result.pieces)
    == result.credited.fixed().value() + result.credited.unfixable.value()

  // The shims are a set that the shop could stock, and no other such set leaves fewer unfixable.
  claim result.shims.size <= given.stock and choose.is_from(given.catalog, result.shims)
  claim result.credited.unfixable.value() == lost(result.tallies, given.allowed, result.shims)
  claim every other: List<Thickness> {
    if choose.is_from(given.catalog, other) and other.size <= given.stock {
      result.credited.unfixable.value() <= lost(result.tallies, given.allowed, other)
    }
  }

  // Every smaller set leaves more unfixable.
  claim every other: List<Thickness> {
    if choose.is_from(given.catalog, other) and other.size < result.shims.size {
      result.credited.unfixable.value() < lost(result.tallies, given.allowed, other)
    }
  }

  // No equally good set of that size suits the design's preference better.
  claim every other: List<Thickness> {
    if choose.ties_with(result.tallies, given.allowed, given.catalog, result.shims, other) {
      prefer.suits(given.preference, result.tallies, given.allowed, result.shims, other)
    }
  }

  // The shims are listed thinnest first, and none of them twice.
  claim shims_ascend(result.shims)

  // Each outcome is credited with just the assemblies that the design's preference gives it.
  claim every each: fit.Outcome {
    result.credited.count(each).value() == result.tallies.sum(tally => {
      if fit.outcome(tally.gap, given.allowed, result.shims, given.preference) == each {
        tally.count.value()
      } else {
        0
      }
    })
  }

  // Whatever the tolerance, just the assemblies that are within the allowed gap need no shim.
  claim result.credited.needs_no_shim.value() == demand.good_as_is(result.tallies, given.allowed)

  // A shop that orders just the listed shims has one for every assembly that's counted on to get
  // one, and orders no thickness that it will never use.
  claim result.credited.needs_no_shim.value() + result.credited.served_by(result.shims)
    == result.credited.fixed().value()
  claim every shim in result.shims { result.credited.count(:shim(shim)).value() > 0 }

  tallies = stack.count_gaps(given.parts)
  shims = prefer.best_shims(tallies, given.allowed, given.catalog, given.stock, given.preference)
  credited = demand.credit(tallies, given.allowed, shims, given.preference)
  prove every at in 0..shims.size { credited.count(:shim(shims[at])).value() > 0 } by {
    // The set does worse without this shim, and only the assemblies credited to it can be why.
    prove lost(tallies, given.allowed, shims) < lost(tallies, given.allowed, shims.without(at))
    dropping_a_shim(tallies, given.allowed, shims, given.preference, at)
  }

  Plan { pieces: stack.count_pieces(given.parts), tallies, shims, credited }
}

// The preference never changes how many assemblies are fixed, or how many thicknesses are stocked.
pub proof fn preference_only_breaks_ties(one: Design, other: Design) {
  require one.parts == other.parts, one.allowed == other.allowed
  require one.catalog == other.catalog, one.stock == other.stock
  claim if plan_for(one) returns first and plan_for(other) returns second {
    first.shims.size == second.shims.size
      and first.credited.needs_no_shim.value() + first.credited.shimmed()
        == second.credited.needs_no_shim.value() + second.credited.shimmed()
  }
}
