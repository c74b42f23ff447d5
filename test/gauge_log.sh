#!/bin/sh
# Runs the built program, $PROGRAM, on a gauge's log, which has a line for each measured piece.
set -eu

# Prints 60 parts of 10,000 pieces in 100 sizes, with a line for each "piece" or for each "size".
design() {
  awk -v line_for="$1" 'BEGIN {
    print "gap 40 60\nstock 50\nprefer centered"
    for (shim = 1; shim <= 10000; shim++) print "catalog", shim
    seed = 1
    for (part = 0; part < 60; part++) {
      print (part % 2 ? "subtract" : "add"), "part", part
      smallest = part % 2 ? 50000 : 50150
      for (piece = 0; piece < 10000; piece++) {
        seed = seed * 16807 % 2147483647
        pieces[part, seed % 100]++
        if (line_for == "piece") print smallest + seed % 100, 1
      }
      if (line_for == "size")
        for (size = 0; size < 100; size++) print smallest + size, pieces[part, size]
    }
  }'
}

design size > by_size
design piece > by_piece
"$PROGRAM" by_size > expected

# This takes about a second, and would take over a minute if each line were worked in by itself.
timeout 20 "$PROGRAM" by_piece > out || { echo "the log failed, or took over 20 seconds"; exit 1; }
cmp expected out
