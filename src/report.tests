import ./model

fn odds(count: u64, total: u64) -> Text { percent(Nat.from_u64(count), Nat.from_u64(total)) }

test "odds are rounded half up" {
  expect odds(1, 3) == "33.3333%"
  expect odds(2, 3) == "66.6667%"
  expect odds(1, 128) == "0.7813%"
  expect odds(1, 2_000_000) == "0.0001%"
}

test "only the impossible is 0%, and only the certain is 100%" {
  expect odds(0, 7) == "0.0000%"
  expect odds(7, 7) == "100.0000%"
  expect odds(1, 2_000_001) == "<0.0001%"
  expect odds(1_999_999, 2_000_000) == ">99.9999%"
}

fn expected(count: u64, total: u64, batch: Batch) -> Text {
  expected_in(batch, Nat.from_u64(count), Nat.from_u64(total))
}

test "demand is rounded half up" {
  expect expected(1, 8, 1) == "0.13"
  expect expected(1, 200, 1) == "0.01"
  expect expected(199_999, 400_000, 2000) == "1,000.00"
  expect expected(1, 3, Int.max_value()) == "3,074,457,345,618,258,602.33"
}

test "only no demand is 0, and only a demand by every assembly is the whole batch" {
  expect expected(0, 201, 1) == "0.00"
  expect expected(1, 201, 1) == "<0.01"
  expect expected(198, 199, 1) == "0.99"
  expect expected(199, 200, 1) == ">0.99"
  expect expected(200, 200, 1) == "1.00"
  expect expected(9_999_999, 10_000_000, 10_000) == ">9,999.99"
}

test "one combination decides the rounding, however many there are" {
  // These totals pass 64 bits, 128 bits and the largest float.
  unit = Nat.from_u64(10).pow(each(20, 40, 400)).to_integer()
  total = unit.mul_int(128).magnitude
  for (units, extra, shown_odds, shown_demand) in [
    (0, 1, "<0.0001%", "<0.01"),
    (1, -1, "0.7812%", "0.12"),
    (1, 0, "0.7813%", "0.13"),
    (128, -1, ">99.9999%", ">15.99"),
    (128, 0, "100.0000%", "16.00"),
  ] {
    count = unit.mul_int(units).add_int(extra).magnitude
    expect percent(count, total) == shown_odds
    expect share_text(count, total, 16, 2) == shown_demand
  }
}

test "odds and demand match the model" (count: u32, others: u32, batch: Batch) {
  total = Int(count) + others
  if total == 0 { return }  // A design with no combinations is refused.
  expect odds(count, u64(total)) == model.figure(count, total, 100, 4) + "%"
  expect expected(count, u64(total), batch) == model.figure(count, total, batch, 2)
}
