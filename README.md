# shims
A shim is a thin spacer that an assembler puts into a stack of parts to set the final gap. Small size differences add up along an engine shaft, so different assemblies need shims of different thicknesses, and a shop can only stock a few.

This command says which ones to stock. From the measured sizes of each part, it counts exactly how many part combinations give each gap, picks the thicknesses that rescue the most assemblies, and prints the expected demand for each. It can also say how many to order for a batch.

## An example
A turbine disk and a seal runner sit in a bearing housing, and the gap that's left has to be from 40 to 60 microns. The supplier sells seven thicknesses of shim, and the shop will stock two.

You describe that in a text file called a design. This one is examples/turbine.txt:

    # End float of a turbine shaft, in microns.
    gap 40 60
    catalog 180 190 200 210 220 230 240
    stock 2
    prefer centered

    add Bearing housing
      80240 12   # 12 housings measured 80,240 microns
      80250 70
      80260 18
    subtract Turbine disk
      49990 5
      50000 40
      50010 5
    subtract Seal runner
      30000 30
      30010 10

Build the command, and run it on that file:

    stet release -o out/shims
    out/shims examples/turbine.txt

That prints:

    Gap  Combinations      Odds  Outcome
    220           600   0.3000%  shim 180
    230        10,100   5.0500%  shim 180
    240        54,400  27.2000%  shim 180
    250        99,200  49.6000%  shim 210
    260        33,000  16.5000%  shim 210
    270         2,700   1.3500%  shim 210

    Pieces  Smallest  Largest  Part
       100     80240    80260  add Bearing housing
        50     49990    50010  subtract Turbine disk
        40     30000    30010  subtract Seal runner

    Allowed gap: 40 to 60 microns
    Catalog: 180 to 240 microns (7 in all)
    Shims to stock (at most 2): 180 210
    If several shims fit, use the one that best centers the gap.

    Outcome         Combinations       Odds  Expected per 1,000
    shim 180              65,100   32.5500%              325.50
    shim 210             134,900   67.4500%              674.50
    no shim needed             0    0.0000%                0.00
    all fixed            200,000  100.0000%            1,000.00
    unfixable                  0    0.0000%                0.00
    total                200,000  100.0000%            1,000.00

So the shop should stock shims of 180 and 210 microns. They fix every assembly, and about a third of the assemblies will take the thinner one.

## Reading the report
The first table has each gap that the parts can give before a shim goes in, and what becomes of those assemblies. The last has the demand for each shim. An assembly that's within the allowed gap as it is needs no shim, and counts as fixed. One that no stocked shim can fix is unfixable.

The odds assume that each part is picked at random from its measured pieces. Combinations are exact. Odds and expected demand are rounded half up, each by itself, so a column may not add up in its last digit. A figure is never rounded to 0 or to the whole, but is marked as in `<0.0001%` or `>99.9999%`.

A slip in the design can change the answer with no warning, so the report also shows what was read:
- Check the table of parts against what you measured. A slip such as `add Ring 12 9` is read as a name, and its pieces go uncounted.
- Check the `Catalog` line too. It gives the thinnest shim that was read, the thickest, and how many different ones there are, so `catalog 1 180 1 200` shows as `1 to 200 microns (3 in all)`.

## Options and exit codes
Add `--batch 250` for the demand in 250 assemblies, `--stock 1` to try another limit, or `--summary` to leave out the table of gaps. `--order` is described under "Ordering for a batch". The file `-` is standard input.

The exit code is 0 for any answer, even one with unfixable assemblies. It's 1 for a mistake in the design, 2 for a bad option or an unreadable file, and 3 if the report couldn't be written out. A closed pipe, as with `| head`, ends the command quietly with 141.

## The design file
Lengths are whole microns, and `#` starts a comment. The final gap is the parts that add, less those that subtract, less at most one shim.

| Line | Meaning |
|-|-|
| `gap LOW HIGH` | The allowed final gap, with both ends included. Either limit may be negative. |
| `catalog THICKNESS...` | The shims that can be bought. Repeat the line for a long catalog. |
| `stock COUNT` | The most thicknesses to stock. |
| `prefer thinnest`, `thickest` or `centered` | Which shim an assembly gets if several fit. `centered` leaves the gap nearest the middle of what's allowed, and takes the thinner shim in a tie. It also chooses among sets of shims that are equally good. |
| `tolerance MICRONS` | Optional. Any shim may be this much thicker or thinner than it's marked. It's 0 otherwise, and at most half the allowed gap's width. |
| `shelf THICKNESS COUNT` | Optional. Pieces that you already have, whether or not the catalog has that thickness. Counts for one thickness add up. |
| `pack COUNT` | Optional. Shims are sold in packs of this many, or else singly. |
| `add NAME`, `subtract NAME` | A part that widens or narrows the gap. Its name is the rest of the line. |
| `SIZE COUNT` | How many pieces of the part above were measured at that size. Counts for one size add up, so a gauge's log with a line for each piece will do. |

The shims to stock rescue the most assemblies, with as few thicknesses as can do that. Of the sets that are left, `thickest` takes the one whose thinnest shim is thickest, then whose next shim is, and so on, and `thinnest` does the opposite. `centered` takes the one whose shimmed assemblies end nearest the middle of the allowed gap in total, and then the thinnest.

## Allowing for a shim's tolerance
In the example, 78% of the assemblies end exactly on a limit, where a shim that's one micron off can fail inspection. Give the supplier's tolerance, and each limit is moved inward by that much.

With `tolerance 3`, the example's report says:

    Allowed gap: 40 to 60 microns
    Aim for: 43 to 57 microns (shim tolerance 3)
    Catalog: 180 to 240 microns (7 in all)
    Shims to stock (at most 2): 190 200

A shim then only counts as fixing an assembly if its marked thickness brings the gap into the range to aim for, both ends included. The shims to stock, the outcomes, the demand and the order all follow from that, and here 76.8% are fixed. The middle of the gap doesn't move.

An assembly that's already within the allowed gap, say at 41 or 59, still needs no shim. It has none that could be off.

## Ordering for a batch
Expected demand is only an average. `--order PERCENT` says what to buy to be that sure of running out of no stocked thickness. PERCENT is above 0 and at most 100, with up to two decimals, and the batch can be at most 10,000.

Add these lines to the example's design:

    shelf 170 40
    shelf 180 12
    shelf 200 6
    shelf 210 35
    pack 10

With `--batch 40 --order 95`, the report is then followed by:

    Order for a batch of 40, 95.00% sure, in packs of 10:
    Shim  Need  Shelf  Buy     Risk
     180    19     12   10  0.1004%
     210    33     35    0  0.0905%
    On the shelf but not stocked: 170 200

The risk that you accept, here 5%, is shared equally among the stocked thicknesses. Need is the fewest pieces that keep the exact chance of running out at or below that share, and Buy brings Shelf up to at least Need in whole packs. Risk is the chance of running out with Shelf plus Buy in hand, rounded like the other odds.

Being sure of the shims doesn't mean that every assembly can be fixed. If any combination is unfixable, however rare, the order says how many of the batch are expected to be.

With `tolerance 3` as well, this order has a line below its table:

    Not covered: 9.28 expected to be unfixable

Assemblies are taken as independent: each is drawn afresh, with the exact odds. If a batch's parts come from one lot that runs large or small, the real risk may be higher. An assembly calls only for the shim that it's credited to, even if another would fit.

## Line endings and encodings
A design is UTF-8, but its comments needn't be, and it may begin with a byte-order mark. LF, CR LF, CR, VT and FF end a line in every design, and may be mixed. Unicode's other line endings, NEL, LS and PS, end a line only in a design that's valid UTF-8 throughout, comments included. In any other design, their bytes are ordinary text inside a comment, and outside one they're a mistake: exit 1, with that line's number.

The limit of this rule is that it goes by the bytes, and can't know which encoding you meant:
- A design in another encoding may happen to be valid UTF-8. In Windows-1251, `В…` has the bytes of NEL. If that's the only text that isn't ASCII, as with `# lot В… 30050 40`, it ends the line, and the 40 pieces are counted.
- One byte that isn't UTF-8, anywhere in a design, stops NEL, LS and PS from ending any comment. The comment then runs on to the next of the other endings, and what's between goes unread.

Saving the whole design as UTF-8 avoids both.

## What's proved
The proofs cover the calculation, for any design, whenever the command gives an answer. They start from the design as it was read, and stop short of printing.

For a part's `SIZE COUNT` lines (src/stack.stet):
- Each size gets exactly the sum of its counts, and no piece is lost or counted twice.
- The sizes and counts that this gives are the same however the pieces are split among the lines, and in whatever order those come.

For the gaps and the shims to stock (src/plan.stet, src/prefer.stet and src/fit.stet):
- Each gap's count is the exact number of combinations that give it. Every gap that the parts can give is listed once, narrowest first, and no other is.
- Fixed and unfixable assemblies add up to all combinations.
- Each part's Pieces is the sum of its counts. The Pieces of all the parts multiply to the number of combinations.
- The chosen shims come from the catalog and keep to the stock limit. No other such set rescues more, and no smaller one rescues as many.
- No equally good set of that size suits the preference better.
- The preference never changes how many assemblies are fixed, or how many thicknesses are stocked.
- Each chosen shim is listed once, thinnest first, and at least one assembly gets it.
- Each assembly is credited to one outcome. If it's within the allowed gap as it is, it gets no shim, whatever the tolerance. Otherwise it gets the preferred one of the stocked shims that bring it into the range to aim for, and is unfixable only if none does. Deciding that always ends, and never crashes.
- An assembly that's given a shim ends within the allowed gap, for each whole-micron thickness in that shim's tolerance, including the thinnest and the thickest.
- The assemblies that get the listed shims, and those that need none, add up to all that are fixed.

For an order, where each chance assumes that assemblies are independent (src/order.stet and src/shortage.stet):
- Each stocked thickness has one row. Its Need is the fewest pieces whose exact chance of running out is at most its share of the risk.
- Its Buy is the fewest pieces, in whole packs, that bring that thickness's Shelf up to at least Need.
- Its Risk is the exact chance of running out with Shelf plus Buy, rounded as below.
- With Shelf plus Buy in hand, the chances of running out of each stocked thickness add up to no more than the accepted risk.
- No pack too many is bought. With one fewer, the chance of running out of that thickness would be above its share of the risk.

For the report (src/report.stet and src/rounding.stet):
- The `Not covered` line is made exactly when some combination is unfixable.
- The shelf and the pack size change nothing in the report but the order.
- A share of counts of any size is rounded half up, but comes out as 0 or as the whole only if it's exactly that. One that's merely very close is given as a bound.

## What's only tested
Reading is only tested:
- The design and the options are read rightly, including the percent, the tolerance and `--stock`. Generated designs have to read back as they were written, with any mix of line endings.
- Nothing in a comment is read. This is tried on generated comments of any characters or bytes.
- The `shelf` lines for a thickness are added up to give its Shelf.

Printing is only tested. On small designs and batches, every word and figure is compared with a model that builds every assembly and tries every set of shims. Fixed cases cover the layout, counts past 128 bits, and the examples above. These are among the things that rest on those tests:
- The right outcome is shown beside each gap.
- The Odds and Expected columns round the right counts, to the right number of decimals, and a bound gets its `<` or `>`.
- Each part's name, its smallest and largest size, and the `Aim for` and `Catalog` lines are right.
- The order is printed rightly, with the thicknesses that are on the shelf but not stocked, and the `Not covered` line has the right words, figure and place.

These rules about a whole run are only tested too:
- The printed report is the same however a part's pieces are split among its lines, and in whatever order those come.
- `tolerance 0` prints the same report as no tolerance.
- `--order` itself leaves the rest of the report alone.
- A run ends without a crash.

## What's checked at run time
The command checks that each index is in range, and that no arithmetic overflows. It also checks that a part ends up with each size once and in order, that there's at least one combination to divide by, and that no count of combinations or batches in an order goes below 0. If one of these checks fails, the command stops.

## Speed and memory
60 parts of 100 sizes each, with a catalog of 10,000 shims, take about a second and 15 MB, with any preference, and also with `gap 0 1000` or a tolerance. A test runs that design, but its time and memory were measured by hand.

With `--order`, that design takes about a second in all for a batch of 1,000, and about 17 seconds for 10,000. Ten parts of 60 pieces take about a second for a batch of 10,000, with up to 50 thicknesses stocked. Each stays under 15 MB.

These were measured by hand too:
- An order's time grows with up to the square of the batch, with the digits in the total of combinations, and with the thicknesses stocked. Ten parts of 60 pieces with 5,000 stocked take about 8 seconds and 60 MB for a batch of 10,000.
- Time and memory grow with the number of different gaps. The command puts no limit on those, or on the memory that it uses. A million gaps take about a second and 300 MB.
- They also grow with the gaps times the shims that end up stocked. 20,000 of each take about 6 seconds and 400 MB, or 10 seconds with `centered`.
- With `centered`, they grow with how many catalog shims could take each place in an equally good set. Stocking 2,500 of 5,000 shims that each rescue one assembly takes about 2 seconds and 100 MB, against 0.2 seconds with another preference.
- Time grows with the gaps times each part's different sizes. A line that repeats a size costs little more than reading it. 60 parts of 10,000 pieces in 100 sizes take about 0.9 seconds and 26 MB with a line for each piece, and 0.7 seconds with a line for each size.

## The code
src/main.stet reads a design with design.stet, gets the answer from plan.stet and any order from order.stet, and prints them with report.stet. To make a plan, stack.stet counts the gaps, prefer.stet picks the shims, and demand.stet credits each assembly by the rule in fit.stet. The top of prefer.stet says how it shares its job with three more modules. The longer proofs are in src/proofs/.

A module's tests are beside it, and those of the whole command are in src/command/. The slow model is src/model.tests, and the scripts in test/ run the built command. NOTES.md has the rules that must always hold, and the finer ones that this page leaves out. To check a change, run `stet prove --thorough` and then `stet test --thorough --scripts`.
