# Notes

## Rules that must always hold
1. Each gap's count is exactly the number of ways to pick one measured piece of each part and get that gap, however large that number is.
2. Fixed and unfixable assemblies add up exactly to all combinations, and the Pieces of all the parts multiply to that same total.
3. The shims to stock come from the catalog, there are no more of them than I allowed, and no other such set rescues more assemblies.
4. An assembly that several stocked shims could fix is credited to just one, by my preference.
5. An assembly that's given a shim ends within the allowed gap, wherever in its tolerance that shim's real thickness lies. None is called unfixable if it's good as it is or a stocked shim would fix it.
6. No equally good set of that size suits my preference better than the one that I'm told to stock. The preference never changes how many assemblies are fixed, or how many thicknesses are stocked.
7. With Shelf plus Buy in hand, the chances of running out of each stocked thickness add up to no more than the risk that I accepted.
8. I never buy a pack too many: with one fewer, that thickness's chance of running out would be above its share.
9. Ordering, the shelf and the pack size never change the rest of the report.
10. An order has the `Not covered` line exactly when some combination is unfixable, however rare.
11. `tolerance 0` prints the same as none.
12. Nothing between a `#` and the end of its line is ever read as a size, a part or a setting.
13. The report is the same however a part's pieces are split among its lines, and in whatever order those come.

## Other rules
These are the ones that neither SPEC.md nor README.md gives.

### The design
- A design needs at least one part and a catalog, and exactly one each of `gap`, `stock` and `prefer`, in any order. It may have one `tolerance`, one `pack` and any number of `shelf` lines. Those last two are checked even without `--order`.
- A part's sizes have to follow it with no setting in between. A count may be 0, but each part needs at least one piece.
- Parts may share a name. To use a part twice in the stack, list it twice, and each is picked independently.
- A repeated catalog thickness counts once.
- Sizes and the tolerance can't be negative, and a shim is at least 1 micron thick. The tolerance may be more than a shim's own thickness.
- Each number has to fit in a signed 64-bit integer, and may have a plus sign or leading zeros. A size's counts or a thickness's `shelf` counts may add up past 64 bits.
- A tolerance that's too wide is a mistake on the `tolerance` line, whether that comes before or after `gap`, and is only reported if the design has no other mistake.
- Just what ends a line, by README.md's rule, counts toward the line number in a message.

### Choosing among sets of shims
- The preference chooses among equally good sets even if they rescue different assemblies.
- For `centered`, each combination that gets a shim counts with the shim that it's credited to. The middle may fall on a half micron, and total distances are compared exactly.

### The report
- The table of parts has a row for each `add` or `subtract` line, in the file's order. Smallest and Largest ignore sizes whose count is 0.
- A part's name is shown with one space between its words and no comment, and a control character in it is escaped as in an error message.
- The `Aim for` line is only printed if the tolerance is above 0, and its numbers have no thousands commas.
- In the `Catalog` line, only the count has thousands commas. A single thickness has the same form, as in `100 to 100 microns (1 in all)`.

### The order
- `--order`'s PERCENT is digits, optionally with a point and one or two more, and may have leading zeros but no sign. Any other value is a bad option, and so is a batch that's too large to order. Both are refused before the design is read.
- A stocked thickness takes its share of the risk even if its shelf already covers the whole batch. Its Need may be 0.
- The order's counts have thousands commas, including the batch and the pack size, and its thicknesses don't. If nothing is stocked, `Nothing to order.` replaces its table.
- The `Not covered` line comes directly below the order's table, or below `Nothing to order.` Its figure is written exactly as in the Expected column of the `unfixable` row, with any commas or sign.
- The order's last line lists, thinnest first, each unstocked thickness with at least one piece on the shelf. It's left out if there's none.
