// Why every stocked shim is in demand. If one weren't, a smaller set would do as well.
part of plan

// Leaving a shim out loses no more than the assemblies that were credited to it.
proof fn dropping_a_shim(
  tallies: [Tally],
  allowed: fit.Allowed,
  shims: [Thickness],
  preference: fit.Preference,
  dropped: Int,
) {
  require 0 <= dropped < shims.size, fits_in_a_list(shims.size)
  claim lost(tallies, allowed, shims.without(dropped))
    <= lost(tallies, allowed, shims) + tallies.sum(tally => {
      if fit.outcome(tally.gap, allowed, shims, preference) == :shim(shims[dropped]) {
        tally.count.value()
      } else {
        0
      }
    })
}
