// It bounces once in 4.4 s, so it stands still through anything much faster.
const steady = Instrument {
  weight: :anvil,
  spring: :limp,
  oil: :medium,
  levers: [10, 10],
  link: :rod,
}

// Twenty seconds of even shaking.
fn shaking(hertz: F64, microns: F64) -> List<F64> {
  List.filled_by(2000, i => microns * (tau * hertz * F64(i) / 100.0).sin())
}

// The widest swing in the last five seconds.
fn late_swing(instrument: Instrument, ground: [F64]) -> Int {
  record(instrument, ground)[1500..].map(pose => Int(pose.ink).abs()).max() else 0
}

test "still ground draws a straight line" (instrument: Instrument) {
  expect record(instrument, List.filled(50, 0.0)).all(pose => pose.ink == 0)
}

test "levers of 100 times draw a quick shake of 0.1 mm as 10 mm, the right way up" {
  ground = shaking(2.5, 100.0)
  expect 98 <= late_swing(steady, ground) <= 102
  expect ground[1610] > 99.0 and record(steady, ground)[1610].ink > 90
}

test "a weight on a stiff spring rides along with slow shaking" {
  stiff = Instrument { ..steady, weight: :flatiron, spring: :stiff }
  expect late_swing(stiff, shaking(0.4, 100.0)) <= 2
  expect late_swing(steady, shaking(0.4, 100.0)) > 90
}

test "a rubber link soaks up a rattle" {
  expect late_swing(Instrument { ..steady, link: :rubber }, shaking(7.0, 100.0)) <= 2
}

test "oil calms a weight that would go on bouncing after a jolt" {
  jolt = List.filled(2000, 200.0)
  expect late_swing(Instrument { ..steady, spring: :stiff, oil: :dry }, jolt) > 100
  expect late_swing(Instrument { ..steady, spring: :stiff, oil: :thick }, jolt) <= 1
}

test "friction pins a light weight behind too many levers" {
  light = Instrument { ..steady, weight: :plumb_bob, oil: :thin }
  expect late_swing(light, shaking(1.5, 100.0)) > 50
  expect late_swing(Instrument { ..light, levers: [10, 10, 10] }, shaking(1.5, 10.0)) < 10
}

test "a violent shake is cut off flat at both stops, and the pen comes back afterward" {
  poses = record(steady, shaking(1.0, 5000.0) + List.filled(2000, 0.0))
  expect poses.any(pose => pose.drive > 400.0)
  expect poses.count(pose => pose.ink == 250) > 800
  expect poses.count(pose => pose.ink == -250) > 800
  expect -25 < poses[3999].ink < 25
}

test "a weight that's held keeps the pen there" {
  var motion = Motion()
  for _ in 0..100 { _ = motion.hold(steady, 0.0, 12.0) }
  expect motion.hold(steady, 0.0, 12.0).ink == 120
}

test "a pen that's held a hair short of its stop doesn't mark the stop" {
  side = each(-1, 1)
  var motion = Motion()
  for _ in 0..100 { _ = motion.hold(steady, 0.0, F64(side) * 24.97) }
  expect motion.hold(steady, 0.0, F64(side) * 24.97).ink == side * 249
}
