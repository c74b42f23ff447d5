import ./model

// `counts` has each gap and its count, narrowest first.
pub fn tallies_of(counts: [(Int, Int)]) -> List<Tally> {
  counts.map(((gap, count)) => Tally { gap, count: Nat.from_u64(u64(count)) })
}

fn part_of(direction: Direction, sizes: [(Int, Int)]) -> Part {
  measurements = histogram(sizes.map(((size, pieces)) => Measurement { size, pieces }))
  Part { name: "part", direction, measurements }
}

fn listed(parts: [Part]) -> Text {
  count_gaps(parts).map(tally => "{tally.gap}:{tally.count}").join(" ")
}

test "a housing less a shaft" {
  housing = part_of(:add, [(102, 1), (100, 2)])
  shaft = part_of(:subtract, [(99, 3), (101, 4)])
  expect listed([housing, shaft]) == "-1:8 1:10 3:3"
}

test "counts outgrow 128 bits" {
  ring = part_of(:add, [(1, 1000)])
  expect listed(List.filled(20, ring)) == "20:1{"000".repeat(20)}"
}

test "gaps outgrow 64 bits" {
  for (direction, sign) in [(Direction.add, ""), (Direction.subtract, "-")] {
    huge = part_of(direction, [(Int.max_value(), 1)])
    expect listed([huge, huge, huge]) == "{sign}27670116110564327421:1"
  }
}

test "matches building every assembly" (small: model.SmallStack) {
  parts = small.map(part => {
    sizes = part.sizes.map(((size, pieces)) => (Int(size), Int(pieces)))
    part_of(if part.adds { :add } else { :subtract }, sizes)
  })

  expected = model.gap_counts(model.assemblies(small)).map(((gap, count)) => "{gap}:{count}")
  expect listed(parts) == expected.join(" ")
}
