import ./day { Batch }
import ./parts { first_try }
import ./pen { record }

const still = Unrest { hum: 0.0, swell: 0.0 }
const tram = Batch { kind: :tram, microns: 150.0 }.event_at(0)

test "a prod draws what the same event would in a day, even if it's asked for twice" {
  var bench = Bench()
  bench.prod(tram)
  bench.advance(100, first_try, still, none)
  bench.prod(tram)
  bench.advance(200, first_try, still, none)
  expect bench.snapshot().passing == [snapshot.Passing { kind: :tram, progress: 0.5 }]
  bench.advance(1100, first_try, still, none)
  expect bench.poses == record(first_try, List.filled_by(1400, i => shake(tram, i + 1)))
  expect bench.snapshot().passing.is_empty()
}
