// How the instrument moves when the table shakes, and the ink that it leaves.
import math { tau }
import ./parts { Instrument, Link }

pub const samples_per_second = 100

// Ink is measured from the middle of the pen's travel, in tenths of a millimeter.
pub const ink_per_mm = 10
pub const stop = 25 * ink_per_mm

// A pen that hits its stop records nothing beyond it, so no other value can be put on paper.
pub type Ink = Int where -stop <= it <= stop

// How far some ink is from the middle, on either side.
pub type Swing = Int where 0 <= it <= stop

// A length of ink, such as "2.5 mm". Nothing is rounded, so a figure never belies its verdict.
pub fn millimeters(ink: Size) -> Text { "{ink / ink_per_mm}.{ink % ink_per_mm} mm" }

// Every link is damped just enough to have no bounce of its own.
pub const link_damping = 0.7

const ink_per_meter = 1000.0 * F64(ink_per_mm)
const stop_meters = F64(stop) / ink_per_meter
const nib_friction_newtons = 0.000_008

// With fewer steps, a light weight that sticks and slips is drawn up to a tenth too large or small.
const steps_per_sample = 8
const step_seconds = 1.0 / F64(samples_per_second * steps_per_sample)

// The moving parts, in meters and seconds. The weight is measured from its rest on the stand.
pub type Motion {
  ground: F64 = 0.0,
  ground_speed: F64 = 0.0,
  weight: F64 = 0.0,
  weight_speed: F64 = 0.0,
  pen: F64 = 0.0,
  pen_speed: F64 = 0.0,
  has_friction: Bool,
}

// The chart's curve leaves friction out, so the tests that compare the two can do that too.
pub fn Motion.new(has_friction: Bool = true) -> Motion { Motion { has_friction } }

// One sample of the instrument at work. `drive` is where the levers are pulling the pen to, in
// millimeters, which may be far beyond the stop.
pub data Pose { drive: F64 = 0.0, ink: Ink = 0 }

type Stop = upper | lower

// A sample's ink is at a stop just when the pen struck one during it, however briefly.
spec fn is_true_to_the_stops(ink: Ink) -> Bool {
  match ink {
    250 => Motion.move_pen returned some(:upper)
    -250 => Motion.move_pen returned some(:lower)
    else => Motion.move_pen never returned some(_)
  }
}

// Moves on by one sample, during which the ground goes to `microns`.
pub fn Motion.advance(edit self, instrument: Instrument, microns: F64) -> Pose {
  claim is_true_to_the_stops(result.ink)

  jolt = @move_ground(microns / 1_000_000.0)
  var struck: Stop? = none
  for step in 0..steps_per_sample {
    @move_weight(instrument, if step == 0 { jolt } else { 0.0 })
    struck = @move_pen(instrument.link, @drive(instrument)) else struck
  }

  @pose(instrument, struck)
}

// Moves on by one sample, while a hand holds the weight where it gives this `drive`.
pub fn Motion.hold(edit self, instrument: Instrument, microns: F64, drive: F64) -> Pose {
  claim is_true_to_the_stops(result.ink)

  _ = @move_ground(microns / 1_000_000.0)
  @weight = -drive / 1000.0 / F64(instrument.leverage())
  @weight_speed = 0.0
  var struck: Stop? = none
  for _ in 0..steps_per_sample {
    struck = @move_pen(instrument.link, @drive(instrument)) else struck
  }

  @pose(instrument, struck)
}

// The weight is left behind when the ground rises, so the pen's arm turns that the right way up.
fn Motion.drive(self, instrument: Instrument) -> F64 { -@weight * F64(instrument.leverage()) }

fn Motion.pose(self, instrument: Instrument, struck: Stop?) -> Pose {
  reach = (@pen * ink_per_meter).round().to_int_clamped()
  Pose { drive: @drive(instrument) * 1000.0, ink: mark(reach, struck) }
}

// Returns the speed that the stand gains.
fn Motion.move_ground(edit self, ground: F64) -> F64 {
  speed = (ground - @ground) * F64(samples_per_second)
  jolt = speed - @ground_speed
  @ground = ground
  @ground_speed = speed
  jolt
}

// The weight keeps its own speed, so whatever the stand gains, the weight loses against the stand.
fn Motion.move_weight(edit self, instrument: Instrument, jolt: F64) {
  speed_per_newton = step_seconds / instrument.weight.kilograms
  push = -instrument.spring.stiffness * @weight * speed_per_newton - jolt
  drag = instrument.oil.drag * speed_per_newton
  slowing = if @has_friction { friction(instrument) * speed_per_newton } else { 0.0 }
  @weight_speed = next_speed(@weight_speed, push, drag, slowing: slowing)
  @weight += @weight_speed * step_seconds
}

// A part's speed after a step in which it gains `push`, loses the share `drag` of its speed, and
// loses up to `slowing` to friction. Drag acts on the average of the old speed and the new. On the
// old one alone it would take too much, since thick oil slows a light weight a lot within a step.
fn next_speed(speed: F64, push: F64, drag: F64, slowing: F64 = 0.0) -> F64 {
  free = speed * (1.0 - drag / 2.0) + push
  max(free.abs() - slowing, 0.0).copysign(free) / (1.0 + drag / 2.0)
}

// The nib's drag on the weight, in newtons. Levers magnify it as much as they do the motion, which
// is why they need a heavy weight.
pub fn friction(instrument: Instrument) -> F64 { nib_friction_newtons * F64(instrument.leverage()) }

// Returns the stop that the pen struck, if it did.
fn Motion.move_pen(edit self, link: Link, drive: F64) -> Stop? {
  rate = tau * link.hertz
  push = rate * rate * (drive - @pen) * step_seconds
  @pen_speed = next_speed(@pen_speed, push, 2.0 * link_damping * rate * step_seconds)
  @pen += @pen_speed * step_seconds
  if @pen.abs() < stop_meters { return none }
  @pen = stop_meters.copysign(@pen)
  @pen_speed = 0.0
  if @pen > 0.0 { :upper } else { :lower }
}

// The ink left by a pen that ends a sample at `reach`, and may have struck a stop on its way there.
fn mark(reach: Int, struck: Stop?) -> Ink {
  claim if struck is none and -250 < reach < 250 { result == reach }
  claim if struck is none and reach >= 250 { result == 249 }
  claim if struck is none and reach <= -250 { result == -249 }

  match struck {
    some(:upper) => stop
    some(:lower) => -stop
    none => reach.clamp(1 - stop, stop - 1)
  }
}

// Runs the instrument from rest over the ground's motion, which is in microns.
pub fn record(instrument: Instrument, ground: [F64]) -> List<Pose> {
  claim result.size == ground.size

  var motion = Motion(), poses = List<Pose>()
  for microns in ground { poses.push(motion.advance(instrument, microns)) }
  poses
}
