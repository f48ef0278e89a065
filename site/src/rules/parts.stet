// The parts on the shelf, and the instrument that they add up to.
import json { Json }
import math { tau }

pub table Weight | label: Str   | kilograms: F64 {
  plumb_bob      | "Plumb bob"  | 1.0
  flatiron       | "Flatiron"   | 3.0
  cannonball     | "Cannonball" | 8.0
  anvil          | "Anvil"      | 25.0
}

// Stiffness is in newtons per meter.
pub table Spring | label: Str | stiffness: F64 {
  limp           | "Limp"     | 50.0
  soft           | "Soft"     | 160.0
  firm           | "Firm"     | 500.0
  stiff          | "Stiff"    | 1600.0
}

// Drag is in newton seconds per meter. Even a dry instrument has a little, from the air.
pub table Oil | label: Str  | drag: F64 {
  dry         | "No oil"    | 0.2
  thin        | "Lamp oil"  | 10.0
  medium      | "Olive oil" | 35.0
  thick       | "Gear oil"  | 120.0
}

// The link joins the last lever to the pen. It soaks up shaking that's faster than `hertz`.
pub table Link | label: Str  | hertz: F64 {
  rubber       | "Rubber"    | 0.7
  cord         | "Cord"      | 1.6
  wire         | "Wire"      | 3.5
  rod          | "Steel rod" | 14.0
}

pub const least_ratio = 3
pub const most_ratio = 10
pub const most_levers = 3

// How many times farther a lever's tip moves than the point where it's pushed.
pub type Ratio = Int where least_ratio <= it <= most_ratio
pub type Levers = List<Ratio> where 1 <= it.size <= most_levers

pub data Instrument { weight: Weight, spring: Spring, oil: Oil, levers: Levers, link: Link }
pub Instrument is Json

// What's on the bench at first. It's good at trams.
pub const first_try = Instrument {
  weight: :plumb_bob,
  spring: :stiff,
  oil: :dry,
  levers: [5, 4],
  link: :rod,
}

pub fn Instrument.leverage(self) -> Int {
  claim never panics
  claim result == @levers[0] * (@levers.get(1) else 1) * (@levers.get(2) else 1)

  var product = 1
  for ratio in @levers { product *= ratio }
  product
}

// How many times a second the weight bounces when it's left to itself.
pub fn Instrument.natural_hertz(self) -> F64 {
  (@spring.stiffness / @weight.kilograms).sqrt() / tau
}

// The damping ratio. At 0 the weight would bounce for ever, and from 1 up it doesn't bounce at all.
pub fn Instrument.damping(self) -> F64 {
  @oil.drag / (2.0 * (@spring.stiffness * @weight.kilograms).sqrt())
}

// What the shelf says of the damping. The hints go by it too.
pub table Settling | label: Str {
  rings            | "Rings on and on"
  bounces          | "Settles in a few bounces"
  at_once          | "Settles at once"
  creeps           | "Creeps through the oil"
}

pub fn Instrument.settling(self) -> Settling {
  damping = @damping()
  if damping < 0.1 { return :rings }
  if damping < 0.4 { return :bounces }
  if damping < 1.0 { :at_once } else { :creeps }
}

// Such as "Plumb bob, Stiff, No oil, levers 5 and 4, Steel rod", in the shelf's order.
pub fn Instrument.describe(self) -> Text {
  "{@weight.label}, {@spring.label}, {@oil.label}, {describe_levers(@levers)}, {@link.label}"
}

fn describe_levers(levers: Levers) -> Text {
  last = levers[levers.size - 1]
  if levers.size == 1 { return "lever {last}" }
  "levers {levers[..levers.size - 1].map(ratio => "{ratio}").join(", ")} and {last}"
}

pub fn Instrument.add_lever(edit self) {
  if @levers.size < most_levers { @levers.push(least_ratio) }
}

pub fn Instrument.remove_lever(edit self) {
  if @levers.size > 1 { _ = @levers.pop() }
}

// Does nothing if that lever has been taken off.
pub fn Instrument.set_ratio(edit self, lever: Size, ratio: Ratio) {
  if lever < @levers.size { @levers[lever] = ratio }
}
