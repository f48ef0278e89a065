// The true motion of the ground, in microns.
import math { pi, tau }
import ./events { Event }
import ./pen { samples_per_second }

// The motion that never stops. `hum` is the town's quick tremble, and `swell` is the slow heave
// that waves send through the rock. Each is the most that it moves the ground.
pub data Unrest { hum: F64, swell: F64 }

pub const swell_hertz = 0.2

// These have no common beat, so their sum looks like noise.
const hum_hertz = [0.83, 1.71, 2.93, 4.37, 6.11]

pub fn Unrest.at(self, sample: Int) -> F64 {
  seconds = F64(sample) / F64(samples_per_second)
  hum = hum_hertz.sum(hertz => wave(hertz, seconds + hertz)) / F64(hum_hertz.size)
  swell = 0.7 * wave(swell_hertz, seconds) + 0.3 * wave(swell_hertz * 0.83, seconds)

  // A sudden start would jolt the weight.
  ease(seconds / 4.0) * (@hum * hum + @swell * swell)
}

// How far an event has moved the ground at this sample.
pub fn shake(event: Event, sample: Int) -> F64 {
  if not event.covers(sample) { return 0.0 }
  seconds = F64(sample - event.start) / F64(samples_per_second)
  progress = event.progress(sample)
  shape = match event.kind {
    :footsteps => footfalls(event.hertz, seconds, progress)
    :tram => rumble(event.hertz, seconds, progress)
    :distant | :regional | :local => quake_waves(event.hertz, seconds, progress)
  }

  event.microns * shape
}

// A small, quick pressure wave comes first, and then the long rolling waves, which die away.
fn quake_waves(hertz: F64, seconds: F64, progress: F64) -> F64 {
  pressure = 0.16 * hump(progress / 0.3) * wave(hertz * 1.9, seconds)
  rolling = 0.88 * wave(hertz, seconds) + 0.12 * wave(hertz * 1.45, seconds)
  pressure + hump((max(progress - 0.2, 0.0) / 0.8).pow(0.65)) * rolling
}

fn footfalls(hertz: F64, seconds: F64, progress: F64) -> F64 {
  steps = 4.0
  (pi * progress).sin() * hump((progress * steps).floor_mod(1.0)) * wave(hertz, seconds)
}

fn rumble(hertz: F64, seconds: F64, progress: F64) -> F64 {
  hump(progress) * (0.75 * wave(hertz, seconds) + 0.25 * wave(hertz * 1.19, seconds))
}

fn wave(hertz: F64, seconds: F64) -> F64 { (tau * (hertz * seconds).floor_mod(1.0)).sin() }

// Rises smoothly from 0 to 1 as `part` does, and stays there.
fn ease(part: F64) -> F64 { hump(min(part, 1.0) / 2.0) }

// Rises smoothly to 1 and falls again as `part` goes from 0 to 1.
fn hump(part: F64) -> F64 {
  if 0.0 < part < 1.0 { (pi * part).sin().powi(2) } else { 0.0 }
}
