# Reviews

## 2027-01-08, at 52d9e0f
No bug was found.

### What was tried
- 12,000 random small designs with `--order`, against a separate brute force in exact arithmetic. They mixed each preference, tied sets, tolerances up to and just past half the gap's width, negative limits, numbers at the 64-bit limits, shelves, packs, `--stock`, shuffled settings and every line ending. Each report matched byte for byte, and each tolerance that was too wide was refused on its line.
- The 24 given cases, and the turbine's Need and Risk for a batch of 10,000 at 0.01, 50, 95, 99.99 and 100 percent, against exact binomial sums. All matched.
- Odd names, malformed numbers and options, UTF-16, an empty file, a design given twice, a report piped back in, a link, a slow named pipe, and a full or closed output. Each was handled as README.md and NOTES.md say.
- README.md's large design, with tolerances, up to 5,941 thicknesses stocked and orders, and a design of a million gaps. Times and memory were near those that README.md gives.

### For the owner to decide
The program keeps to its stated rules in each of these, but they could hurt a user. The turbine is examples/turbine.txt.
1. **A slip in a part can change the plan with no warning.** Each of these exits with 0, and only the table of parts shows the slip. Is that enough?
   - With two of the turbine's lines joined, as `add Bearing housing 80240 12`, it says to stock 190 and 210 in place of 180 and 210, and still calls 100% fixed. Those shims can't fix the real gap of 220.
   - With its last two bytes cut off, `30010 10` reads as `30010 1`, and the demand for shim 180 falls from 325.50 to 197.03.
   - With just the line `subtract Seal runner` commented out, that part's sizes count as turbine disks, and all is unfixable.
2. **A line for each measured piece is slow.** README.md's large design with 10,000 pieces of each part takes 95 seconds as `SIZE 1` lines, as a gauge's log might give them. With a line for each size, the same report takes 0.9 seconds. Should such a log be quick too?
3. **An order can fall far short if a batch's parts come from one lot.** README.md's order for 40 turbines leaves 22 of shim 180 in hand, at a Risk of 0.1004%. If all the housings measure 80240, that batch expects to use 37. README.md warns of this, but the printed order, which the buyer sees, doesn't. Should it?
4. **Memory has no limit.** 22 parts with sizes 0 and 2^n make 4 million gaps from a 70-line file, and take 8 seconds and 1.2 GB. Real measurements are unlikely to do that.

NOTES.md's open question was tried too. With `gap 40 60` and `tolerance 3`, gaps of 41 and 59 get no shim, and one of 61 does. That agrees with rule 6, and leaves no assembly outside the allowed gap.

## 2027-01-08, a second review, at 194b3d6
One narrow bug was found, in reading comments. None was found in the calculation.

### Bug: part of a Windows-1251 comment is read as a line of the design
The input is examples/turbine.txt with one more comment, saved as Windows-1251. The comment has a Cyrillic capital `В` (U+0412) and then an ellipsis, as in `# партии В…Д` ("lots В to Д") or `# партия В… 30050 40`:

    { cat examples/turbine.txt; printf '# \357\340\360\362\350\350 \302\205\304\n'; } | tmp/main -
    { cat examples/turbine.txt; printf '# \357\340\360\362\350\377 \302\205 30050 40\n'; } | tmp/main -

**The right answer** is the turbine's usual report, both times. README.md says that `#` starts a comment, and NOTES.md that a comment needn't be UTF-8. The same comments give that report when saved as UTF-8, or in Windows-1251 with `А` in place of `В`.

**What the program did:**
- The first exits with 1 and `line 19: this isn't UTF-8 text`, though the file has 18 lines.
- The second exits with 0, counts 80 seal runners in place of 40, and calls 50.9% fixed in place of 100%.

Few users would meet it, and the silent form also needs the rest of the comment to read as a valid line. Two of NOTES.md's rules meet here, since those two bytes would be the line ending NEL in a UTF-8 file.

### What was tried
- 3,000 random designs of up to 80 parts, with totals of up to 1,555 digits, up to 12 thicknesses stocked, tolerances, orders, and shelves that add up past 64 bits. Every word and figure matched a separate exact calculation, and the release printed the same bytes as `stet build`'s program.
- Repeated, joined and shortened options, other ways to write a number, odd file names, no-break spaces, and names with wide, joining or right-to-left characters. Each was read rightly or refused. A repeated option takes its last value.
- A design typed at a terminal, non-blocking pipes, input and output that stall for 70 seconds, and 300 runs while the file was being replaced. Each gave a whole, right report. The turbine cut short at each byte never crashed it.
- Speed, with three runs at a time. README.md's large design with an order for 10,000 took 20 to 39 seconds, across wide gaps, one shim, `stock 1000` and `pack 9999`. With its catalog given 100 times, or every size multiplied by 2^32, its plan took a second at most. 200 parts took 14 seconds, and 30 widely scattered ones took 20 seconds and 110 MB.

### For the owner to decide
The program keeps to its stated rules in each of these. The four above are still open.
1. **An order can say "100.00% sure" for a batch that almost surely can't all be built.** The turbine with `tolerance 3` and `--batch 40 --order 100` shows a Risk of 0.0000% on each row, though 9.28 of the 40 are expected to be unfixable. If every assembly is unfixable, it says `Nothing to order.` Only the report above the order shows this. Should the order say so too?
2. **A space between thousands splits a catalog's thickness.** `catalog 1 180 1 200` is read as 1, 180 and 200. With `gap 40 60`, a gap of 1230 is then called unfixable, with exit 0, though 1180 would fix it. The report lists the parts that were read, but not the catalog. Should it?

### Since then
That bug is fixed, and the owner has answered the six questions above. A gauge's log is now quick, an order says what it doesn't cover, and the report shows the catalog. The table of parts is warning enough of a slip in a part, README.md is warning enough about parts from one lot, and memory needs no limit.
