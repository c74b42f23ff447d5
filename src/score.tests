import big { Nat }
import ./model
import ./stack { tallies_of }

test "an overlap is the lower score, added up over every assembly" (
  gaps: List<model.NearbyGap>,
  shop: model.Shop,
) {
  high = shop.high()
  tallies = tallies_of(model.gap_counts(gaps))
  scores = Scores.new(tallies, Allowed { low: shop.low, high, tolerance: shop.tolerance })
  needy = gaps.filter(gap => not shop.accepts(gap))
  bonus = needy.size * shop.width + 1
  for thick in 0..=20 {
    for thin in 0..=thick {
      shared = needy.filter(gap => shop.fixes(gap, thin) and shop.fixes(gap, thick))
      expected =
        shared.sum(gap => bonus + min(gap - thick - shop.low, high - (gap - thin)) - shop.tolerance)
      expect scores.overlap(thin, thick).to_int() == expected
    }
  }
}

test "the largest numbers don't overflow" {
  most = Int.max_value()
  tallies = [Tally { gap: i128(most) + 5, count: Nat.from_u64(u64(most)) }]
  scores = Scores.new(tallies, Allowed { low: Int.min_value(), high: most })

  // This is (2^63 - 1) * (bonus + 2^63 - 6), and the bonus is (2^63 - 1) * (2^64 - 1) + 1.
  expect scores.overlap(most, most).decimal()
    == "1569275433846670190618664988880978140543767509610530865156"
}
