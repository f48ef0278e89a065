// What's happening on the table now.
import ./rules/bench { Bench }
import ./rules/day { Batch }
import ./rules/pen { samples_per_second }
import ./rules/places
import ./rules/snapshot { Snapshot }
import ./workshop

pub var bench = Bench()

// The drive at which the weight is being held, if it is.
pub var hand: F64? = none

pub live recipe = places.recipe(:attic)
pub live now: Snapshot = @bench.snapshot()

pub fn prod(batch: Batch) { @bench.prod(batch.event_at(0)) }
pub fn hold_weight(drive: F64) { @hand = drive }
pub fn let_go() { @hand = none }

task keep_time {
  var last_frame = await Window.next_frame()
  var samples_due = 0.0
  loop {
    frame = await Window.next_frame()

    // A hidden tab gets no frames, so a long gap counts as a short one.
    seconds = (frame - last_frame).clamp(0.0, 250.0) / 1000.0
    last_frame = frame
    samples_due += seconds * F64(samples_per_second)
    samples = samples_due.floor()
    samples_due -= samples
    advance(samples.to_int_clamped(0))
  }
}

fn advance(samples: Size) {
  @bench.advance(samples, workshop.instrument, @recipe.unrest, @hand)
}
