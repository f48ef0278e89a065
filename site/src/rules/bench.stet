// The instrument between runs, when it can be prodded and watched.
import ./events { Event }
import ./ground { Unrest, shake }
import ./parts { Instrument }
import ./pen { Motion, Pose }
import ./snapshot { Snapshot, passing }

// By this age, ink has gone round to the back of the drum.
const samples_kept = 1400

// An event that starts at sample 0 of its own, and is `age` samples in.
data Prod { event: Event, age: Int = 0 }

pub type Bench {
  motion: Motion = Motion(),
  prods: List<Prod> = [],
  sample: Int = 0,
  microns: F64 = 0.0,
  pub readonly poses: List<Pose> = List.filled(samples_kept, Pose {}),
}

pub fn Bench.new() -> Bench { Bench {} }

// Shakes the table with an event, unless one of that kind is already under way.
pub fn Bench.prod(edit self, event: Event) {
  if not @prods.any(prod => prod.event.kind == event.kind) { @prods.push(Prod { event }) }
}

// `hand` is the drive at which the weight is being held, if it is.
pub fn Bench.advance(edit self, samples: Size, instrument: Instrument, unrest: Unrest, hand: F64?) {
  for _ in 0..samples {
    @sample += 1
    for edit prod in @prods { prod.age += 1 }
    @microns = unrest.at(@sample) + @prods.sum(prod => shake(prod.event, prod.age))
    pose = if hand is some(drive) {
      @motion.hold(instrument, @microns, drive)
    } else {
      @motion.advance(instrument, @microns)
    }

    @poses.push(pose)
  }

  @poses.remove_range(0, samples)
  @prods.retain(prod => prod.event.covers(prod.age))
}

pub fn Bench.snapshot(self) -> Snapshot {
  Snapshot {
    sample: @sample,
    microns: @microns,
    pose: @poses[samples_kept - 1],
    passing: @prods.map(prod => passing(prod.event, prod.age)),
  }
}
