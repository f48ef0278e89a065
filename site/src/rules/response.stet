// Which speeds of shaking an instrument magnifies, and which it misses.
import math { tau }
import ./events { Event, Kind }
import ./ground { swell_hertz }
import ./parts { Instrument }
import ./pen { ink_per_mm, link_damping }
import ./verdicts { Entry }

// How many times larger the pen draws a steady shaking at this speed, but for friction and stops.
pub fn magnification(instrument: Instrument, hertz: F64) -> F64 {
  F64(instrument.leverage()) * share(instrument, hertz)
}

// The part of the levers' own magnification that this speed gets.
fn share(instrument: Instrument, hertz: F64) -> F64 {
  share_felt(instrument, hertz) * share_passed(instrument, hertz)
}

// The part of the shaking that leaves the weight behind. It rides along with the slow part.
pub fn share_felt(instrument: Instrument, hertz: F64) -> F64 {
  ratio = hertz / instrument.natural_hertz()
  ratio * ratio * resonance(ratio, instrument.damping())
}

// The part of the levers' motion that the link passes to the pen. It soaks up the fast part.
pub fn share_passed(instrument: Instrument, hertz: F64) -> F64 {
  resonance(hertz / instrument.link.hertz, link_damping)
}

// How far a damped spring gives when it's shaken at `ratio` times its own speed.
fn resonance(ratio: F64, damping: F64) -> F64 {
  1.0 / (1.0 - ratio * ratio).hypot(2.0 * damping * ratio)
}

// The farthest that the ground moved during an event, in microns.
pub fn ground_swing(ground: [F64], event: Event) -> F64 { farthest(ground[event.start..event.end]) }

pub fn farthest(ground: [F64]) -> F64 { ground.map(microns => microns.abs()).max() else 0.0 }

// How many times larger the pen really drew an event.
pub fn measured_magnification(ground: [F64], entry: Entry) -> F64 {
  F64(entry.swing) / F64(ink_per_mm) * 1000.0 / ground_swing(ground, entry.event)
}

// A speed of shaking, named for what shakes at it.
pub data Band { key name: Text, hertz: F64, is_wanted: Bool }

// From the slowest to the fastest. Those that are wanted are those of this day's earthquakes.
pub fn bands(entries: [Entry]) -> List<Band> {
  swell = Band { name: "Sea swell", hertz: swell_hertz, is_wanted: false }
  [swell] + Kind.all.map(kind => {
    is_wanted = kind.is_quake and entries.any(entry => entry.event.kind == kind)
    Band { name: kind.label, hertz: kind.hertz, is_wanted }
  })
}

// Below this, even a shake of a whole millimeter leaves too little ink to be caught.
pub const missed_below = 2.0
const faint_below = 20.0

pub fn describe(times: F64) -> Text {
  if times < missed_below { return "Missed" }
  "{if times < faint_below { "Faint" } else { "Magnified" }} ×{times.floor().to_fixed(0)}"
}
