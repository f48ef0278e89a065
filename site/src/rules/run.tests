import ./parts { Levers }

test "runs that count as the same have the same ink and verdicts" (run: Run) {
  set_time_limit(120s)
  pairs: [(Levers, Levers)] = [([8, 6], [4, 4, 3]), ([9], [3, 3]), ([10, 3, 6], [5, 9, 4])]
  (some_levers, other_levers) = pairs[run.day % pairs.size]
  one = Recording(Run { ..run, instrument: Instrument { ..run.instrument, levers: some_levers } })
  other =
    Recording(Run { ..run, instrument: Instrument { ..run.instrument, levers: other_levers } })
  expect one.run.is_same(other.run)
  expect one.trial.poses == other.trial.poses and one.trial.logbook == other.trial.logbook
}
