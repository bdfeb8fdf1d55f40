test "a time within the current millisecond isn't in the future" {
  now = Moment.from_seconds(1_800_000_000)
  expect check_is_past(now + 999us, now) succeeds
  expect check_is_past(now + 1ms, now) fails Problem { error: :future_time, .. }
}

test "a time exactly five minutes ahead isn't far ahead" {
  now = Moment.from_seconds(1_800_000_000)
  expect check_is_not_far_ahead(now + 5m, now) succeeds
  expect check_is_not_far_ahead(now + 5m + 1us, now) fails Problem { error: :future_time, .. }
}
