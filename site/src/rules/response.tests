import math { tau }
import ./parts { Link, Spring }
import ./pen { record }

test "the formula agrees with the moving parts, to 8% and a hair of ink" {
  set_time_limit(120s)
  instrument = Instrument {
    weight: :anvil,
    spring: each(Spring.all),
    oil: :thick,
    levers: [5],
    link: each(Link.all),
  }

  hertz = each(0.2, 0.9, 1.8, 7.0)
  ground = List.filled_by(3000, i => 2000.0 * (tau * hertz * F64(i) / 100.0).sin())
  drawn = record(instrument, ground)[2400..].map(pose => Int(pose.ink).abs()).max() else 0

  // The ground moves by 2 mm, which is 20 of the ink's units.
  expected = 20.0 * magnification(instrument, hertz)
  expect F64(drawn).is_near(expected, 0.08 * expected + 0.5)
}

test "5 mm of ink for 50 microns of ground is a hundred times" {
  event = Event { kind: :local, start: 1, end: 3, hertz: 1.0, microns: 1.0 }
  entry = Entry { event, swing: 50, lead_in: 0, verdict: :caught }
  expect measured_magnification([900.0, 20.0, -50.0, 900.0], entry) == 100.0
}

expect [1.9, 2.0, 19.9, 20.0].map(describe) == ["Missed", "Faint ×2", "Faint ×19", "Magnified ×20"]
