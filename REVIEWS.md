# Reviews

## 2027-01-08, at 52d9e0f
No bug was found.

### What was tried
- 12,000 random small designs with `--order`, against a separate brute force in exact arithmetic. They mixed each preference, tied sets, tolerances up to and just past half the gap's width, negative limits, numbers at the 64-bit limits, shelves, packs, `--stock`, shuffled settings and every line ending. Each report matched byte for byte, and each tolerance that was too wide was refused on its line.
- The 24 given cases, and the turbine's Need and Risk for a batch of 10,000 at 0.01, 50, 95, 99.99 and 100 percent, against exact binomial sums. All matched.
- Odd names, malformed numbers and options, UTF-16, an empty file, a design given twice, a report piped back in, a link, a slow named pipe, and a full or closed output. Each was handled as README.md and NOTES.md say.
- README.md's large design, with tolerances, up to 5,941 thicknesses stocked and orders, and a design of a million gaps. Times and memory were near those that README.md gives.

### For the owner to decide
The program keeps to its stated rules in each of these, but they could hurt a user. The turbine is examples/turbine.txt.
1. **A slip in a part can change the plan with no warning.** Each of these exits with 0, and only the table of parts shows the slip. Is that enough?
   - With two of the turbine's lines joined, as `add Bearing housing 80240 12`, it says to stock 190 and 210 in place of 180 and 210, and still calls 100% fixed. Those shims can't fix the real gap of 220.
   - With its last two bytes cut off, `30010 10` reads as `30010 1`, and the demand for shim 180 falls from 325.50 to 197.03.
   - With just the line `subtract Seal runner` commented out, that part's sizes count as turbine disks, and all is unfixable.
2. **A line for each measured piece is slow.** README.md's large design with 10,000 pieces of each part takes 95 seconds as `SIZE 1` lines, as a gauge's log might give them. With a line for each size, the same report takes 0.9 seconds. Should such a log be quick too?
3. **An order can fall far short if a batch's parts come from one lot.** README.md's order for 40 turbines leaves 22 of shim 180 in hand, at a Risk of 0.1004%. If all the housings measure 80240, that batch expects to use 37. README.md warns of this, but the printed order, which the buyer sees, doesn't. Should it?
4. **Memory has no limit.** 22 parts with sizes 0 and 2^n make 4 million gaps from a 70-line file, and take 8 seconds and 1.2 GB. Real measurements are unlikely to do that.

NOTES.md's open question was tried too. With `gap 40 60` and `tolerance 3`, gaps of 41 and 59 get no shim, and one of 61 does. That agrees with rule 6, and leaves no assembly outside the allowed gap.
