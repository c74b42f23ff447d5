# Notes

## Open questions about the spec
- **Does an assembly that's already within the allowed gap get a shim?** We assume not. It counts as fixed, on a line of its own, and no shim gets credit for it. A shop that always fits a shim would need another rule.
- **Whose is "the stated preference"?** We assume the designer's, so each design has to state one: thinnest, thickest or centered.
- **Can shims be stacked, or widen a gap?** We assume neither. An assembly takes at most one shim, which narrows its gap by the shim's thickness.
- **Should the preference also choose among equally good sets to stock?** We assume not, and take the thickest shims, which can leave gaps right on the low limit. With `gap 40 60`, `catalog 190 200 210`, `prefer centered` and every gap at 250, the shop stocks 210 and ends at 40, though 200 would end at 50 and rescue as many.
- **Should the report list the parts that it read, with their numbers of pieces?** We assume not. But then some slips give a believable wrong answer: `add Ring 12 9` is a part named "Ring 12 9", so those 9 pieces aren't counted, and a file that's cut short may still be a valid design. Refusing names that end in two numbers would catch the first, but also refuse `add Bearing 6205 2`.

## Rules that must always hold
1. Each gap's count is exactly the number of ways to pick one measured piece of each part and get that gap, however large that number is.
2. Fixed and unfixable assemblies add up exactly to all combinations.
3. The shims to stock come from the catalog, and there are no more of them than I allowed.
4. No other set of that many catalog shims rescues more assemblies.
5. An assembly that several stocked shims could fix is credited to just one, by my preference.
6. No assembly is given a shim that leaves it outside the allowed gap, and none is called unfixable if it's good as it is or a stocked shim would fix it.

## Other rules
- Both ends of the allowed gap are allowed.
- The stock count is a limit. A shim that would rescue nothing more isn't stocked.
- Of equally good sets, the smallest is chosen. If several remain, it's the one whose thinnest shim is thickest, and so on. The preference plays no part in this, and nor does how near a limit the final gaps fall.
- Odds and demand are rounded half up, each by itself, so a column may not add up in its last digit. A figure is never rounded to 0 or to the whole: it gets a sign, as in `<0.0001%` or `>99.9999%`.
- A design needs at least one part and a catalog, and exactly one each of `gap`, `stock` and `prefer`, in any order. A part's sizes have to follow it with no setting in between.
- A line ends at LF, CR LF or CR, or at any other of Unicode's line endings (VT, FF, NEL, LS and PS), and a file may mix them. Each counts toward the line number in a message. A comment needn't be UTF-8.
- A size may be listed twice, and its counts add up. A count may be 0, but each part needs at least one piece. A repeated catalog thickness counts once.
- Parts may share a name. To use a part twice in the stack, list it twice, and each is picked independently.
- Sizes can't be negative, and a shim is at least 1 micron thick. Each number in a design has to fit in a signed 64-bit integer, and may have a plus sign or leading zeros. The number of combinations has no limit.
- Unfixable assemblies are a result and not an error, so the exit code is still 0.
