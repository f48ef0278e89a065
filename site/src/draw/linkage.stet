// The instrument, from its stand to the tip of its pen, in the scene's coordinates.
import ../rules/parts { Instrument, Ratio }
import ../rules/pen { Pose, ink_per_mm, stop }
import ./brush { Brush, Point, box }
import ./colors { brass, brass_bar, dark_brass, iron_bar, steel }
import ./pieces { draw_jar, draw_link, draw_pin, draw_spring, draw_weight, ring_height }

pub const table_top = 444.0
pub const weight_x = 140.0
pub const nib_x = 762.0

// The weight and the pen both rest at this height.
pub const rest_y = 262.0

const hook_y = 74.0
const link_x = 596.0
const pen_pivot_x = 664.0
const lever_length = 180.0
const lowest_lever_y = 388.0
const lever_spacing = 42.0
const nib_pixels_per_mm = 1.8
const tail_per_nib = (pen_pivot_x - link_x) / (nib_x - pen_pivot_x)

// The levers are drawn going no farther than this, in millimeters at the pen.
pub const farthest_drive = 38.0

// How far above its rest the nib is when it leaves this ink.
pub fn nib_rise(ink: Int) -> F64 { F64(ink) / F64(ink_per_mm) * nib_pixels_per_mm }

// With true ratios the weight would move by less than a pixel, so levers are drawn gentler.
fn drawn_ratio(ratio: Int) -> F64 { F64(ratio).cbrt() }

fn weight_pixels_per_mm(instrument: Instrument) -> F64 {
  nib_pixels_per_mm * tail_per_nib / drawn_ratio(instrument.leverage())
}

// The drive that comes of pulling the weight down by this much.
pub fn drive_for_pull(instrument: Instrument, distance: F64) -> F64 {
  (distance / weight_pixels_per_mm(instrument)).clamp(-farthest_drive, farthest_drive)
}

pub fn draw_linkage(brush: Brush, instrument: Instrument, pose: Pose) {
  drop = pose.drive.clamp(-farthest_drive, farthest_drive) * weight_pixels_per_mm(instrument)
  levers = place_levers(instrument.levers, drop)
  for lever in levers { draw_post(brush, lever.pivot) }

  var driver = (levers[0].input.0, rest_y + drop)
  brush.line([(weight_x, driver.1), driver], steel, width: 4.0)
  for lever in levers {
    draw_lever(brush, lever, driver)
    driver = lever.tip
  }

  draw_stand(brush)
  draw_hanging_parts(brush, instrument, rest_y + drop)
  tail = (link_x, rest_y + nib_rise(pose.ink) * tail_per_nib)
  draw_pen(brush, tail, pose.ink)
  draw_link(brush, instrument.link, tail, driver)
}

data Lever { ratio: Ratio, pivot: Point, input: Point, tip: Point }

// How far from its pivot a lever is pushed.
fn input_arm(ratio: Ratio) -> F64 { lever_length / drawn_ratio(ratio) }

// Each lever is pushed by the tip of the one before, and the last one's tip is under the link.
fn place_levers(ratios: [Ratio], weight_drop: F64) -> List<Lever> {
  var x = link_x - ratios.sum(ratio => lever_length - input_arm(ratio))
  var drop = weight_drop
  var levers = List<Lever>()
  for i, ratio in ratios {
    y = lowest_lever_y - lever_spacing * F64(ratios.size - 1 - i)
    pivot = (x - input_arm(ratio), y)
    input = (x, y + drop)
    x = pivot.0 + lever_length
    drop *= drawn_ratio(ratio)
    levers.push(Lever { ratio, pivot, input, tip: (x, y + drop) })
  }

  levers
}

fn draw_lever(brush: Brush, lever: Lever, driver: Point) {
  brush.line([lever.pivot, lever.tip], dark_brass, width: 8.0)
  brush.line([lever.pivot, lever.tip], brass, width: 5.0)
  brush.line([driver, lever.input], steel, width: 2.5)
  draw_pin(brush, driver)
  draw_pin(brush, lever.input)
  brush.disc(lever.pivot, 14.0, dark_brass)
  brush.disc(lever.pivot, 12.0, "#f0d186")
  brush.text("×{lever.ratio}", lever.pivot, colors.iron, align: :center, size: 10)
}

fn draw_post(brush: Brush, top: Point) {
  brush.blend(box(top.0 - 4.0, top.1, 8.0, table_top - top.1), iron_bar)
  brush.blend(box(top.0 - 15.0, table_top - 7.0, 30.0, 7.0), iron_bar, radius: 2.0)
}

fn draw_stand(brush: Brush) {
  brush.line([(50.0, 118.0), (100.0, hook_y - 8.0)], "#363d44", width: 6.0)
  brush.blend(box(40.0, 52.0, 16.0, table_top - 52.0), iron_bar)
  brush.blend(box(34.0, hook_y - 16.0, 128.0, 13.0), iron_bar, is_downward: true, radius: 5.0)
  brush.blend(box(18.0, table_top - 14.0, 62.0, 14.0), iron_bar, radius: 4.0)
  brush.blend(box(weight_x - 4.0, hook_y - 28.0, 8.0, 30.0), brass_bar)
  brush.blend(box(weight_x - 13.0, hook_y - 32.0, 26.0, 9.0), brass_bar, radius: 3.0)
  brush.disc((48.0, 47.0), 8.0, brass)
}

// The spring, the weight, and the paddle that it pushes through the oil.
fn draw_hanging_parts(brush: Brush, instrument: Instrument, weight_y: F64) {
  paddle_y = weight_y + 146.0
  brush.line([(weight_x, weight_y), (weight_x, paddle_y)], steel, width: 2.5)
  brush.blend(box(weight_x - 25.0, paddle_y - 3.0, 50.0, 6.0), brass_bar, radius: 3.0)
  brush.moved((weight_x, table_top), () => draw_jar(brush, instrument.oil))
  length = weight_y - ring_height - hook_y
  brush.moved((weight_x, hook_y), () => draw_spring(brush, instrument.spring, length))
  brush.moved((weight_x, weight_y), () => draw_weight(brush, instrument.weight))
}

fn draw_pen(brush: Brush, tail: Point, ink: Int) {
  pivot = (pen_pivot_x, rest_y)
  nib = (nib_x, rest_y - nib_rise(ink))
  draw_post(brush, pivot)
  draw_stops(brush, ink)
  brush.line([tail, nib], colors.iron, width: 4.5)
  brush.line([tail, nib], brass, width: 2.5)
  brush.disc(nib, 3.5, colors.ink)
  draw_pin(brush, pivot, radius: 7.0)
}

// Two pegs that the pen's arm can't pass. One glows while the arm is against it.
fn draw_stops(brush: Brush, ink: Int) {
  reach = 0.42
  x = pen_pivot_x + reach * (nib_x - pen_pivot_x)
  for side in [-1, 1] {
    y = rest_y - F64(side) * (reach * nib_rise(stop) + 7.0)
    brush.line([(pen_pivot_x, rest_y), (pen_pivot_x, y), (x, y)], "#69737c", width: 4.0)
    if ink == side * stop { brush.disc((x, y), 13.0, "rgb(255 120 80 / 0.6)") }
    brush.disc((x, y), 5.0, "#e2543f")
  }
}
