fn odds(count: u64, total: u64) -> Text { percent(Nat.from_u64(count), Nat.from_u64(total)) }

test "odds are rounded half up" {
  expect odds(1, 3) == "33.3333%"
  expect odds(2, 3) == "66.6667%"
  expect odds(1, 128) == "0.7813%"
  expect odds(1, 2_000_000) == "0.0001%"
}

test "only the impossible is 0%, and only the certain is 100%" {
  expect odds(0, 7) == "0.0000%"
  expect odds(7, 7) == "100.0000%"
  expect odds(1, 2_000_001) == "<0.0001%"
  expect odds(1_999_999, 2_000_000) == ">99.9999%"
}
