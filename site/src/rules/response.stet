// Which speeds of shaking an instrument magnifies, and which it misses.
import math { pi, tau }
import ./events { Event, Kind }
import ./ground { shake, swell_hertz }
import ./parts { Instrument }
import ./pen { ink_per_mm, link_damping, samples_per_second }
import ./trial { Trial }
import ./verdicts { Entry }

// How many times larger the pen draws a steady shaking at this speed, but for friction and stops.
pub fn magnification(instrument: Instrument, hertz: F64) -> F64 {
  F64(instrument.leverage()) * share(instrument, hertz)
}

// The part of the levers' own magnification that this speed gets.
fn share(instrument: Instrument, hertz: F64) -> F64 {
  share_felt(instrument, hertz) * share_passed(instrument, hertz)
}

// The part of the shaking that leaves the weight behind. It rides along with the slow part.
pub fn share_felt(instrument: Instrument, hertz: F64) -> F64 {
  ratio = hertz / instrument.natural_hertz()
  ratio * ratio * resonance(ratio, instrument.damping())
}

// The part of the levers' motion that the link passes to the pen. It soaks up the fast part.
pub fn share_passed(instrument: Instrument, hertz: F64) -> F64 {
  resonance(hertz / instrument.link.hertz, link_damping)
}

// How far a damped spring gives when it's shaken at `ratio` times its own speed.
fn resonance(ratio: F64, damping: F64) -> F64 {
  1.0 / (1.0 - ratio * ratio).hypot(2.0 * damping * ratio)
}

// The farthest that the ground moved during an event, in microns.
pub fn ground_swing(ground: [F64], event: Event) -> F64 { farthest(ground[event.start..event.end]) }

pub fn farthest(ground: [F64]) -> F64 { ground.map(microns => microns.abs()).max() else 0.0 }

// How many times larger the pen really drew an event. Only its own speed is counted, since the
// ground and the ink have others in them, such as the sea's swell or the weight's bounce.
pub fn measured_magnification(trial: Trial, entry: Entry) -> F64 {
  event = entry.event
  ink = trial.poses[event.start..event.end].map(pose => in_microns(pose.ink))
  times = strength(ink, event.hertz) / strength(trial.ground[event.start..event.end], event.hertz)

  // Ink that's flattened by the stops, or rings on, is stronger than it is wide.
  shaking = List.filled_by(ink.size, i => shake(event, event.start + i))
  min(times, in_microns(entry.swing) / farthest(shaking))
}

fn in_microns(ink: Int) -> F64 { 1000.0 * F64(ink) / F64(ink_per_mm) }

// How much of one speed there is in some samples: a term of their Fourier transform. They're faded
// in and out, since a sudden start or end would have some of every speed in it.
fn strength(samples: [F64], hertz: F64) -> F64 {
  var cosines = 0.0, sines = 0.0
  for i, sample in samples {
    faded = sample * (pi * F64(i) / F64(samples.size)).sin().powi(2)
    angle = tau * hertz * F64(i) / F64(samples_per_second)
    cosines += faded * angle.cos()
    sines += faded * angle.sin()
  }

  cosines.hypot(sines)
}

// A speed of shaking, named for what shakes at it. `entries` are this day's events of that kind.
pub data Band { key name: Text, hertz: F64, entries: List<Entry> = [] }

// From the slowest to the fastest.
pub fn bands(entries: [Entry]) -> List<Band> {
  swell = Band { name: "Sea swell", hertz: swell_hertz }
  [swell] + Kind.all.map(kind => {
    of_kind = entries.filter(entry => entry.event.kind == kind)
    Band { name: kind.label, hertz: kind.hertz, entries: of_kind }
  })
}

pub fn Band.is_wanted(self) -> Bool { @entries.any(entry => entry.event.kind.is_quake) }

// How many times larger the pen drew this speed's events, on average. With none to go by, it's the
// curve's figure, which friction or the stops might not let the pen reach.
pub fn Band.times(self, trial: Trial) -> F64 {
  if @entries.is_empty() { return magnification(trial.instrument, @hertz) }
  @entries.sum(entry => measured_magnification(trial, entry)) / F64(@entries.size)
}

// Below this, even a shake of a whole millimeter leaves too little ink to be caught.
pub const missed_below = 2.0
const faint_below = 20.0

pub fn describe(times: F64) -> Text {
  if times < missed_below { return "Missed" }
  "{if times < faint_below { "Faint" } else { "Magnified" }} ×{times.floor().to_fixed(0)}"
}
