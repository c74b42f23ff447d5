#!/bin/sh
# Runs the built program, $PROGRAM, on a stack far larger than an engine's, and on the largest
# numbers that a design can hold.
set -eu

# Prints the combinations on the row of the file `out` that starts with this label.
count_of() { sed -n "s/^$1  *\([0-9,]*\) .*/\1/p" out | tr -d ,; }

# Prints the rest of that row, from its odds on.
figures_of() { sed -n "s/^$1  *[0-9,][0-9,]*  *//p" out | tr -s ' '; }

expect_equal() {
  [ "$1" = "$2" ] || { echo "expected $2, but got $1"; exit 1; }
}

# 60 parts, each with 1,000 pieces in 100 sizes, make 10^180 combinations and 5,941 gaps.
awk 'BEGIN {
  print "gap 100 110\nstock 50\nprefer centered"
  for (shim = 1; shim <= 10000; shim++) print "catalog", shim
  for (part = 0; part < 60; part++) {
    print (part % 2 ? "subtract" : "add"), "part", part
    for (size = 0; size < 100; size++) print (part % 2 ? 50000 : 50150) + size, 10
  }
}' > large
"$PROGRAM" large > out
expect_equal "$(count_of total)" "$(printf '1%0180d' 0)"
expect_equal "$(grep -c '^ *[0-9].*%' out)" 5941
expect_equal "$(grep -cE '^ 1,000 +(50150 +50249  add|50000 +50099  subtract) part ' out)" 60

# These were worked out apart from the program, in exact fractions.
expect_equal "$(figures_of 1530)" '<0.0001% unfixable'
expect_equal "$(figures_of 'all fixed')" '78.0689% 780.69'
expect_equal "$(figures_of unfixable)" '21.9311% 219.31'

# Prints the shims to stock for the same parts, with this allowed gap, preference and any setting.
shims_for() {
  { sed "s/^gap .*/gap $1/; s/^prefer .*/prefer $2/" large; echo "${3-}"; } |
    "$PROGRAM" - --summary | sed -n 's/^Shims to stock.*: //p'
}

# The gaps form a bell around 4,500, so the best shims cover the middle 550 with no overlap. Two
# sets do that, and as mirror images they're equally centered.
expect_equal "$(shims_for '100 110' thickest)" "$(seq -s ' ' 4126 11 4665)"
expect_equal "$(shims_for '100 110' thinnest)" "$(seq -s ' ' 4125 11 4664)"
expect_equal "$(shims_for '100 110' centered)" "$(seq -s ' ' 4125 11 4664)"

# Six shims fix every gap from 1,530 to 7,470 with 65 microns to spare, so a great many sets tie.
# The centered one was worked out apart from the program.
expect_equal "$(shims_for '0 1000' thickest)" "$(seq -s ' ' 1530 1001 6535)"
expect_equal "$(shims_for '0 1000' thinnest)" "$(seq -s ' ' 1465 1001 6470)"
expect_equal "$(shims_for '0 1000' centered)" '1530 2531 3532 4468 5469 6470'

# No assembly is good as it is, so aiming for those same ranges takes the same shims.
expect_equal "$(shims_for '97 113' thickest 'tolerance 3')" "$(seq -s ' ' 4126 11 4665)"
expect_equal "$(shims_for '97 113' thinnest 'tolerance 3')" "$(seq -s ' ' 4125 11 4664)"
expect_equal "$(shims_for '-500 1500' centered 'tolerance 500')" '1530 2531 3532 4468 5469 6470'

# Prints the order's row for this thickness.
order_of() { sed -n "/^Order for/,\$s/^ *$1  *//p" out | tr -s ' '; }

# The orders were worked out apart from the program, in exact fractions.
"$PROGRAM" large --summary --order 95 > out
expect_equal "$(order_of 4125)" '20 0 20 0.0801%'
expect_equal "$(order_of 4400)" '34 0 34 0.0925%'
expect_equal "$(order_of 4664)" '20 0 20 0.0856%'

# Ten parts of 60 pieces, with the largest batch.
awk 'BEGIN {
  print "gap 0 100\nstock 3\nprefer thinnest\ncatalog 1100 1200 1300\nshelf 1200 9000\npack 25"
  for (part = 0; part < 10; part++) {
    print "add part", part
    for (size = 100; size < 160; size++) print size, 1
  }
}' | "$PROGRAM" - --summary --batch 10000 --order 99.5 > out
expect_equal "$(order_of 1100)" '482 0 500 0.0066%'
expect_equal "$(order_of 1200)" '5,118 9,000 0 <0.0001%'
expect_equal "$(order_of 1300)" '4,486 0 4,500 0.0623%'

max=9223372036854775807
cat > extreme <<END
gap -9223372036854775808 $max
catalog $max 1
stock $max
prefer centered
add First
$max $max
add Second
$max $max
END
"$PROGRAM" extreme --batch $max > out
expect_equal "$(count_of "shim $max")" 85070591730234615847396907784232501249
expect_equal "$(figures_of "shim $max")" '100.0000% 9,223,372,036,854,775,807.00'

# The largest tolerance leaves -1 and 0 to aim for, and the shim misses both.
echo "tolerance $max" >> extreme
"$PROGRAM" extreme > out
expect_equal "$(grep '^Aim for' out)" "Aim for: -1 to 0 microns (shim tolerance $max)"
expect_equal "$(count_of unfixable)" 85070591730234615847396907784232501249
