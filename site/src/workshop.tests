import /slow/fingerprint

test "the winners are tried on all the days that can be chosen" {
  expect fingerprint.last_day == last_day
}
