// Each part by itself, as it's drawn both on the shelf and in the instrument.
import math { tau }
import ../rules/parts { Link, Oil, Spring, Weight }
import ./brush { Brush, Point, box }
import ./colors { brass, iron, steel }

const cast_iron = "#77828c"
const sheen = "rgb(255 255 255 / 0.35)"
const shade = "rgb(0 0 0 / 0.25)"

// Every weight hangs from a ring this far above its middle.
pub const ring_height = 34.0

// Draws a weight with its middle at the origin.
pub fn draw_weight(brush: Brush, weight: Weight) {
  brush.line([(0.0, -ring_height), (0.0, 0.0)], steel, width: 3.0)
  brush.disc((0.0, -ring_height), 5.0, brass)
  match weight {
    :plumb_bob => draw_plumb_bob(brush)
    :flatiron => draw_flatiron(brush)
    :cannonball => draw_cannonball(brush)
    :anvil => draw_anvil(brush)
  }
}

fn draw_plumb_bob(brush: Brush) {
  brush.blend(box(-15.0, -18.0, 30.0, 20.0), colors.brass_bar, radius: 4.0)
  brush.shape([(-15.0, 0.0), (15.0, 0.0), (0.0, 28.0)], brass)
  brush.shape([(3.0, 0.0), (15.0, 0.0), (0.0, 28.0)], shade)
}

fn draw_flatiron(brush: Brush) {
  brush.line([(-14.0, 0.0), (-12.0, -18.0), (20.0, -18.0), (22.0, 0.0)], cast_iron, width: 4.0)
  brush.fill(box(-12.0, -23.0, 32.0, 9.0), "#b5763c", radius: 4.0)
  brush.shape([(-38.0, 20.0), (-30.0, 5.0), (-18.0, -3.0), (28.0, -3.0), (31.0, 20.0)], cast_iron)
  brush.line([(-37.0, 21.0), (30.0, 21.0)], steel, width: 4.0)
  brush.line([(-26.0, 7.0), (-16.0, 1.0), (22.0, 1.0)], sheen, width: 2.0)
}

fn draw_cannonball(brush: Brush) {
  brush.disc((0.0, 3.0), 32.0, "#4d565e")
  brush.disc((-3.0, 0.0), 27.0, cast_iron)
  brush.disc((-12.0, -10.0), 7.0, sheen)
}

fn draw_anvil(brush: Brush) {
  brush.shape(
    [(-66.0, -24.0), (50.0, -26.0), (50.0, -8.0), (24.0, 3.0), (-22.0, 3.0), (-46.0, -8.0)],
    cast_iron,
  )
  brush.shape(
    [(-20.0, 2.0), (22.0, 2.0), (18.0, 18.0), (40.0, 36.0), (-38.0, 36.0), (-16.0, 18.0)],
    "#5d676f",
  )
  brush.fill(box(-40.0, 34.0, 82.0, 7.0), cast_iron, radius: 2.0)
  brush.line([(-58.0, -22.0), (47.0, -23.0)], sheen, width: 3.0)
}

// Draws a spring that hangs from the origin. A stiffer one has fewer turns, of thicker wire.
pub fn draw_spring(brush: Brush, spring: Spring, length: F64) {
  grade = F64(Int(spring))
  turns = 13.0 - 2.0 * grade
  lead = length / 12.0
  coil = List.filled_by(201, i => {
    part = F64(i) / 200.0
    angle = tau * turns * part
    ((15.0 + grade) * angle.sin(), lead + (length - 2.0 * lead) * part + 3.0 * (1.0 - angle.cos()))
  })

  wire = [(0.0, 0.0)] + coil + [(0.0, length)]
  brush.line(wire, iron, width: 3.2 + grade)
  brush.line(wire, steel, width: 1.4 + grade)
}

table oil_color(oil: Oil) -> Str {
  :dry    => "transparent"
  :thin   => "rgb(250 232 160 / 0.55)"
  :medium => "rgb(178 176 48 / 0.75)"
  :thick  => "rgb(150 76 18 / 0.88)"
}

// Draws a jar that stands on the origin.
pub fn draw_jar(brush: Brush, oil: Oil) {
  glass = "rgb(214 238 240 / 0.7)"
  brush.fill(box(-34.0, -84.0, 68.0, 84.0), "rgb(214 238 240 / 0.1)")
  brush.fill(box(-33.0, -68.0, 66.0, 67.0), oil_color(oil))
  brush.line(
    [(-38.0, -86.0), (-34.0, -82.0), (-34.0, -1.0), (34.0, -1.0), (34.0, -82.0), (38.0, -86.0)],
    glass,
    width: 2.5,
  )
  brush.line([(-26.0, -72.0), (-26.0, -14.0)], sheen, width: 3.0)
}

pub fn draw_link(brush: Brush, link: Link, top: Point, bottom: Point) {
  match link {
    :rubber => for bow in [-6.0, 6.0] {
      brush.line(wavy(top, bottom, 0.5, bow), "#e0705a", width: 3.0)
    }
    :cord => for bow in [-2.0, 2.0] {
      brush.line(wavy(top, bottom, 6.0, bow), "#e3cf9f", width: 2.2)
    }
    :wire => brush.line([top, bottom], "#f0a070", width: 1.8)
    :rod => brush.line([top, bottom], steel, width: 6.0)
  }

  for end in [top, bottom] { draw_pin(brush, end) }
}

// A line that hangs straight down, but for some waves from side to side.
fn wavy(top: Point, bottom: Point, waves: F64, width: F64) -> List<Point> {
  List.filled_by(61, i => {
    part = F64(i) / 60.0
    (top.0 + width * (tau * waves * part).sin(), top.1 + (bottom.1 - top.1) * part)
  })
}

pub fn draw_pin(brush: Brush, at: Point, radius: F64 = 4.5) {
  brush.disc(at, radius, brass)
  brush.disc(at, radius * 0.4, iron)
}
