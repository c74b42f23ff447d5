# Notes

## Open questions about the spec
- **Does an assembly that's already within the allowed gap get a shim?** We assume not. It counts as fixed, on a line of its own, and no shim gets credit for it. A shop that always fits a shim would need another rule.
- **Whose is "the stated preference"?** We assume the designer's, so each design has to state one: thinnest, thickest or centered.
- **Can shims be stacked, or widen a gap?** We assume neither. An assembly takes at most one shim, which narrows its gap by the shim's thickness.

## Rules that must always hold
1. Each gap's count is exactly the number of ways to pick one measured piece of each part and get that gap, however large that number is.
2. Fixed and unfixable assemblies add up exactly to all combinations.
3. The shims to stock come from the catalog, and there are no more of them than I allowed.
4. No other set of that many catalog shims rescues more assemblies.
5. An assembly that several stocked shims could fix is credited to just one, by my preference.
6. No assembly is given a shim that leaves it outside the allowed gap, and none is called unfixable if it's good as it is or a stocked shim would fix it.

## Other rules
- Both ends of the allowed gap are allowed.
