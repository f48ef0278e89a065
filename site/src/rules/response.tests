import math { tau }
import ./day { Day }
import ./parts { Levers, Link, Oil, Spring, Weight, first_try }
import ./pen { Motion, friction, record }
import ./places { Place, recipe, winner }
import ./trial { Trial }

test "the formula agrees with the moving parts, to 8% and a hair of ink" {
  set_time_limit(120s)
  instrument = Instrument {
    weight: :anvil,
    spring: each(Spring.all),
    oil: :thick,
    levers: [5],
    link: each(Link.all),
  }

  hertz = each(0.2, 0.9, 1.8, 7.0)
  ground = List.filled_by(3000, i => 2000.0 * (tau * hertz * F64(i) / 100.0).sin())
  drawn = record(instrument, ground)[2400..].map(pose => Int(pose.ink).abs()).max() else 0

  // The ground moves by 2 mm, which is 20 of the ink's units.
  expected = 20.0 * magnification(instrument, hertz)
  expect F64(drawn).is_near(expected, 0.08 * expected + 0.5)
}

// The widest ink of a steady shaking that the formula says is drawn at 20 mm, which is inside the
// stops. It's eased in, and watched for ten seconds once the weight's own bounce has died away.
fn settled_swing(instrument: Instrument, hertz: F64, phase: F64, has_friction: Bool = true) -> Int {
  microns = 20_000.0 / magnification(instrument, hertz)
  settling = 30.0 + 10.0 * instrument.weight.kilograms / instrument.oil.drag
  var motion = Motion(has_friction: has_friction), widest = 0
  for sample in 0..(100.0 * (settling + 10.0)).to_int_clamped() {
    seconds = F64(sample) / 100.0
    ease = (tau / 4.0 * min(seconds / 20.0, 1.0)).sin().powi(2)
    pose = motion.advance(instrument, ease * microns * (tau * hertz * seconds + phase).sin())
    if seconds > settling { widest = max(widest, pose.ink.abs()) }
  }

  widest
}

// One short lever keeps the nib's friction too small to matter.
fn with_little_friction(weight: Weight, spring: Spring, oil: Oil, link: Link) -> Instrument {
  Instrument { weight, spring, oil, levers: [3], link }
}

test "any parts draw within 8% and 0.1 mm of the curve, at its ends and around their own bounce" {
  set_time_limit(120s)
  instrument =
    with_little_friction(each(Weight.all), each(Spring.all), each(Oil.all), each(Link.all))

  // The curve is steepest just beside the bounce, where a slight error in its speed shows most.
  bounce = instrument.natural_hertz()
  beside = 1.0 + min(instrument.damping(), 0.5)
  for hertz in [0.12, 7.0, 12.0, bounce / beside, bounce, bounce * beside] {
    expect 183 <= settled_swing(instrument, hertz, 0.0) <= 217
  }
}

// The chart goes from 0.12 to 12 shakes a second.
type Centihertz = Int where 12 <= it <= 1200
type Degrees = Int where 0 <= it < 360

test "and so they do at any speed on the chart" (
  parts: Instrument,
  speed: Centihertz,
  phase: Degrees,
) {
  set_time_limit(120s)
  instrument = with_little_friction(parts.weight, parts.spring, parts.oil, parts.link)
  expect 183 <= settled_swing(instrument, F64(speed) / 100.0, tau * F64(phase) / 360.0) <= 217
}

test "and at ten shakes a second, where every crest can fall between two samples" {
  set_time_limit(120s)
  instrument = with_little_friction(:plumb_bob, each(Spring.all), each(Oil.all), each(Link.all))
  for degrees in 0..36 by 2 {
    expect 183 <= settled_swing(instrument, 10.0, tau * F64(degrees) / 360.0) <= 217
  }
}

fn is_on_the_curve(instrument: Instrument, hertz: F64, phase: F64 = 0.0) -> Bool {
  183 <= settled_swing(instrument, hertz, phase, has_friction: false) <= 217
}

const several_levers: List<Levers> = [[8, 7], [6, 6, 5], [10, 10, 10]]

test "without friction, so do any parts behind two levers, three, or the longest three" {
  set_time_limit(120s)
  instrument = Instrument {
    weight: each(Weight.all),
    spring: each(Spring.all),
    oil: each(Oil.all),
    levers: each(several_levers),
    link: each(Link.all),
  }

  for hertz in [0.12, instrument.natural_hertz(), 12.0] {
    expect is_on_the_curve(instrument, hertz)
  }
}

test "without friction, so does each place's winner, at each speed that the chart names" {
  instrument = winner(each(Place.all))
  for band in bands([]) { expect is_on_the_curve(instrument, band.hertz) }
}

test "without friction, so does any instrument at any speed" (
  instrument: Instrument,
  speed: Centihertz,
  phase: Degrees,
) {
  set_time_limit(120s)
  expect is_on_the_curve(instrument, F64(speed) / 100.0, phase: tau * F64(phase) / 360.0)
}

// The heights of the chart's dots for one kind of event.
fn dots(trial: Trial, kind: Kind) -> List<F64> {
  trial.logbook.entries
    .filter(entry => entry.event.kind == kind)
    .map(entry => measured_magnification(trial, entry))
}

test "a weight that stands still behind levers of 100 times draws an earthquake at 100 times" {
  still = Instrument { weight: :anvil, spring: :limp, oil: :medium, levers: [10, 10], link: :rod }
  quakes = dots(Trial(still, Day(recipe(:dance_hall), 1)), :local)
  expect quakes.size == 2 and quakes.all(times => times.is_near(100.0, 2.0))
}

test "1.097 mm of ground that's cut off at 25 mm is drawn at 22.8 times" {
  trial = Trial(Instrument { ..winner(:fault), levers: [8, 8, 3] }, Day(recipe(:fault), 1))
  expect dots(trial, :regional)[0].is_near(22.8, 0.2)
}

test "the sea's swell in the ground doesn't make an earthquake seem less magnified" {
  quakes = dots(Trial(winner(:lighthouse), Day(recipe(:lighthouse), 1)), :local)
  expect quakes.size == 3 and quakes.all(times => 70.0 < times < 100.0)
}

test "the sea's swell in the ink doesn't make a tram seem magnified" {
  trams = dots(Trial(winner(:tramway), Day(recipe(:lighthouse), 1)), :tram)
  expect trams.map(describe) == ["Missed", "Missed"]
}

test "nor does a weight that's ringing from a tram make an earthquake seem so" {
  expect dots(Trial(first_try, Day(recipe(:attic), 9999)), :regional).map(describe) == ["Missed"]
}

// The part of an event's hardest push on the weight that goes to overcoming the nib's friction.
fn share_lost(instrument: Instrument, event: Event) -> F64 {
  acceleration = (tau * event.hertz).powi(2) * event.microns / 1_000_000.0
  friction(instrument) / (instrument.weight.kilograms * acceleration)
}

// The curve leaves out friction and the stops. It's also for a weight that has settled, which one
// with little oil hasn't time to do in an event near its own bounce.
fn does_curve_apply(instrument: Instrument, entry: Entry) -> Bool {
  is_near_bounce = 0.5 < entry.event.hertz / instrument.natural_hertz() < 2.0
  entry.swing < 250
    and share_lost(instrument, entry.event) < 0.02
    and not (is_near_bounce and instrument.damping() < 0.3)
}

// Returns how many dots were compared.
fn expect_dots_on_curve(instrument: Instrument, day: Day) -> Int {
  trial = Trial(instrument, day)
  entries = trial.logbook.entries.filter(entry => does_curve_apply(instrument, entry))
  for entry in entries {
    curve = magnification(instrument, entry.event.hertz)
    allowed = 0.2 * curve + 100.0 / entry.event.microns
    expect measured_magnification(trial, entry).is_near(curve, allowed)
  }

  entries.size
}

test "where the curve applies, any parts' dots are within a fifth and 0.1 mm of it, in any place" {
  set_time_limit(120s)
  day = Day(recipe(each(Place.all)), 1)
  (weight, spring) = (each(Weight.all), each(Spring.all))
  var compared = 0
  for oil in Oil.all {
    for link in Link.all {
      compared += expect_dots_on_curve(
        Instrument { weight, spring, oil, levers: [5, 4], link },
        day,
      )
    }
  }

  expect compared > 0
}

test "and so are the dots behind any levers, on any day" (
  instrument: Instrument,
  place: Place,
  number: Int,
) {
  set_time_limit(120s)
  _ = expect_dots_on_curve(instrument, Day(recipe(place), number))
}

test "a speed that came in the day is listed among its dots, and no larger than its ink allows" (
  instrument: Instrument,
  place: Place,
  number: Int,
) {
  set_time_limit(120s)
  trial = Trial(instrument, Day(recipe(place), number))
  for band in bands(trial.logbook.entries) {
    entries = trial.logbook.entries.filter(entry => entry.event.kind.label == band.name)
    kind = entries.first()?.event.kind else continue
    times = band.times(trial)
    expect dots(trial, kind).any(dot => dot <= times + 0.001)
    expect dots(trial, kind).any(dot => dot >= times - 0.001)

    // Every event moves the ground by over half of its size. A unit of ink is 100 microns.
    expect entries.any(entry => 100.0 * F64(entry.swing) >= times * 0.5 * entry.event.microns)
  }
}

expect [1.9, 2.0, 19.9, 20.0].map(describe) == ["Missed", "Faint ×2", "Faint ×19", "Magnified ×20"]
