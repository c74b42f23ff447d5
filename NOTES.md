# Notes

## Open questions about the spec
None.

## Rules that must always hold
1. Each gap's count is exactly the number of ways to pick one measured piece of each part and get that gap, however large that number is.
2. Fixed and unfixable assemblies add up exactly to all combinations.
3. The shims to stock come from the catalog, and there are no more of them than I allowed.
4. No other set of that many catalog shims rescues more assemblies.
5. An assembly that several stocked shims could fix is credited to just one, by my preference.
6. No assembly is given a shim that leaves it outside the allowed gap, and none is called unfixable if it's good as it is or a stocked shim would fix it.
7. The preference never changes how many assemblies are fixed, or how many thicknesses are stocked.
8. No equally good set of that size suits my preference better than the one that I'm told to stock.
9. The Pieces of all the rows multiply to exactly the total of combinations.
10. With Shelf plus Buy in hand, the chances of running out of each stocked thickness add up to no more than the risk that I accepted.
11. I never buy a pack too many: with one fewer, that thickness's chance of running out would be above its share.
12. Ordering, the shelf and the pack size never change the rest of the report.
13. An assembly that's given a shim ends within the allowed gap, wherever in its tolerance that shim's real thickness lies.
14. `tolerance 0` prints the same as none. Apart from the `Catalog` and `Not covered` lines, that report is what it was before there was such a setting, and as fast.
15. Nothing between a `#` and the end of its line is ever read as a size, a part or a setting.
16. An order has the `Not covered` line exactly when some combination is unfixable, however rare.
17. The report is the same however a part's pieces are split among its lines, and in whatever order those come.

## Other rules
- Both ends of the allowed gap are allowed.
- An assembly that's already within the allowed gap gets no shim, even if it's outside the range to aim for and a stocked shim would bring it inside. It counts as fixed, on a line of its own.
- A shim fixes an assembly only if its marked thickness brings the gap into the range to aim for. That's the allowed gap with each limit moved inward by the tolerance, and both its ends are included.
- The tolerance is a whole number of 0 or more, and is 0 if it isn't given. It may be exactly half the allowed gap's width. A larger one is a mistake on the `tolerance` line, whether that comes before or after `gap`, and is only reported if the design has no other mistake. It may be more than a shim's own thickness.
- If the tolerance is above 0, an `Aim for` line comes directly below the allowed gap, with or without `--summary`. Its numbers have no thousands commas.
- The `Catalog` line comes directly above `Shims to stock` in every report. Only its count has thousands commas, and a single thickness has the same form, as in `100 to 100 microns (1 in all)`.
- An assembly takes one shim at most, which narrows its gap by the shim's thickness.
- The stock count is a limit. A shim that would rescue nothing more isn't stocked.
- Rescuing the most assemblies comes first, and the fewest shims second. The design's preference chooses among the sets that are left, even if they rescue different assemblies:
  - `thickest` takes the set whose thinnest shim is thickest, then whose next shim is thickest, and so on.
  - `thinnest` takes the set whose thinnest shim is thinnest, then whose next shim is thinnest, and so on.
  - `centered` takes the set with the least total distance from the middle of the allowed gap, over each combination that gets a shim, with the shim that it's credited to. The middle may fall on a half micron, and totals are compared exactly. Sets that still tie are settled as for `thinnest`.
- The table of parts is printed with or without `--summary`, and has a row for each `add` or `subtract` line, in the file's order. Pieces is the exact sum of the part's counts. Smallest and Largest ignore sizes whose count is 0.
- A part's name is the rest of its line, even if that ends in numbers, as in `add Ring 12 9`. It's shown with one space between its words and no comment, and a control character in it is escaped as in an error message.
- Odds and demand are rounded half up, each by itself, so a column may not add up in its last digit. A figure is never rounded to 0 or to the whole: it gets a sign, as in `<0.0001%` or `>99.9999%`.
- A design needs at least one part and a catalog, and exactly one each of `gap`, `stock` and `prefer`, in any order. It may have one `tolerance`. It may also have one `pack` and any number of `shelf` lines, which are checked even without `--order`. A part's sizes have to follow it with no setting in between.
- Just what ends a line, by README.md's rule, counts toward the line number in a message. In a design that isn't UTF-8 throughout, NEL, LS or PS is a mistake even in a part's name or on a line that's otherwise blank.
- A size may be listed any number of times, and its counts add up. A count may be 0, but each part needs at least one piece. A repeated catalog thickness counts once.
- Parts may share a name. To use a part twice in the stack, list it twice, and each is picked independently.
- Sizes can't be negative, and a shim is at least 1 micron thick. Each number in a design has to fit in a signed 64-bit integer, and may have a plus sign or leading zeros. The number of combinations has no limit, and a size's counts or a thickness's `shelf` counts may add up past 64 bits.
- Unfixable assemblies are a result and not an error, so the exit code is still 0.
- `--order PERCENT` is above 0 and at most 100. It's digits, optionally with a point and one or two more, and may have leading zeros but no sign. Any other value is a bad option, and so is a batch above 10,000 with `--order`. Both are refused before the design is read.
- For an order, each assembly is drawn independently, and calls only for the shim that it's credited to, even if another would fit. One that's unfixable or needs no shim calls for none.
- The accepted risk, 100 less PERCENT, is shared equally among the thicknesses actually stocked, even those whose shelf already covers the whole batch. For each:
  - Need is the fewest pieces, which may be 0, such that the chance of the batch calling for more is at most that share. The comparison is exact, and a chance equal to the share is acceptable.
  - Buy is the fewest pieces, in whole packs, that bring Shelf up to at least Need.
  - Risk is the chance that the batch calls for more than Shelf plus Buy, rounded like the other odds.
- The order follows the rest of the report, with or without `--summary`. Its counts have thousands commas, including the batch and the pack size, and its thicknesses don't. If nothing is stocked, `Nothing to order.` replaces its table.
- The `Not covered` line comes directly below the order's table, or below `Nothing to order.` Its figure is written exactly as in the Expected column of the `unfixable` row, with any commas or sign.
- The order's last line lists, thinnest first, each unstocked thickness with at least one piece on the shelf. It's left out if there's none.
