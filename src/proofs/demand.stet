// Why the demands for the listed shims add up to all the assemblies that get one.
part of demand

// No shim is listed twice, so what's credited to one is counted just once.
proof fn one_row_grows(
  before: Demand,
  after: Demand,
  shims: [Thickness],
  credited: Outcome,
  amount: Int,
) {
  require shims_ascend(shims)
  require if credited is :shim(chosen) { shims.has(chosen) }
  require every shim in shims {
    after.count(:shim(shim)).value()
      == before.count(:shim(shim)).value() + if credited == :shim(shim) { amount } else { 0 }
  }

  claim after.served_by(shims)
    == before.served_by(shims) + if credited is :shim(_) { amount } else { 0 }
}
