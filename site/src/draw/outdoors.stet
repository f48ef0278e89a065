// The view from the window, with its top left corner at the origin.
import math { pi, tau }
import ../rules/places { Place }
import ../rules/snapshot { Passing }
import ./brush { Brush, box }

pub const pane = box(0.0, 0.0, 330.0, 168.0)

const street_y = 156.0
const lamplight = "#ffd978"

// From 0 at night to 1 by day.
pub fn daylight(hour: F64) -> F64 { (0.55 - 1.3 * (tau * hour / 24.0).cos()).clamp(0.0, 1.0) }

pub fn draw_outdoors(brush: Brush, place: Place, hour: F64, passing: [Passing]) {
  draw_sky(brush, hour)
  match place {
    :attic | :tramway | :dance_hall => draw_town(brush, Int(place), hour)
    :lighthouse => draw_coast(brush)
    :observatory => draw_mountains(brush)
    :fault => draw_desert(brush)
  }

  brush.fill(box(0.0, street_y, pane.width, 12.0), "#55565a")
  brush.line([(0.0, 84.0), (pane.width, 84.0)], "rgb(20 20 20 / 0.45)", width: 0.8)
  brush.fill(pane, "rgb(8 12 40 / {0.55 * (1.0 - daylight(hour))})")
  for event in passing {
    if event.kind == :tram {
      brush.moved((event.progress * (pane.width + 150.0) - 150.0, street_y), () => draw_tram(brush))
    }
  }
}

fn draw_sky(brush: Brush, hour: F64) {
  light = daylight(hour)
  brush.fill(pane, "#16204a")
  for i in 0..30 {
    brush.disc((F64(i * i * 37 % 330), F64(i * 53 % 97)), 1.0, "white")
  }

  brush.blend(pane, ["rgb(112 176 222 / {light})", "rgb(218 236 238 / {light})"], is_downward: true)
  brush.blend(
    pane,
    ["rgb(255 140 90 / 0)", "rgb(255 150 80 / {(pi * light).sin()})"],
    is_downward: true,
  )

  // The sun crosses the window from six to six, and then the moon does.
  across = (hour + 6.0).floor_mod(12.0) / 12.0
  center = (across * (pane.width + 30.0) - 15.0, 110.0 - 88.0 * (pi * across).sin())
  brush.disc(center, 13.0, if 6.0 <= hour < 18.0 { "#fff0a8" } else { "white" })
}

// Each `street` has its own row of houses.
fn draw_town(brush: Brush, street: Int, hour: F64) {
  walls = ["#c98f6b", "#e0c391", "#9fae9d", "#b8745f", "#d6b8a0"]
  draw_ridge(brush, 92.0, 14.0, "#8fb0a4")
  for i in 0..7 {
    x = 48.0 * F64(i) - 3.0
    top = 72.0 + F64((i * i + 3 * i + street * 5) * 17 % 36)
    brush.fill(box(x, top, 47.0, street_y - top), walls[(i + 2 * street) % walls.size])
    brush.shape([(x - 2.0, top), (x + 23.5, top - 19.0), (x + 49.0, top)], "#6d4238")
    for pane_number in 0..6 {
      is_lit = daylight(hour) < 0.5 and (pane_number + i) % 3 != 0
      at = box(
        x + 7.0 + 13.0 * F64(pane_number % 3),
        top + 8.0 + 20.0 * F64(pane_number / 3),
        7.0,
        11.0,
      )
      brush.fill(at, if is_lit { "#ffee88" } else { "#46525e" })
    }
  }
}

fn draw_coast(brush: Brush) {
  for i, blue in ["#5b9bb5", "#3f83a3", "#2d6b8d"] {
    draw_ridge(brush, 104.0 + 17.0 * F64(i), 1.0 + 2.0 * F64(i), blue)
  }

  brush.shape(
    [(226.0, street_y), (252.0, 122.0), (300.0, 118.0), (330.0, 140.0), (330.0, street_y)],
    "#5c5751",
  )
  brush.shape([(263.0, 124.0), (269.0, 50.0), (285.0, 50.0), (291.0, 124.0)], "#f4efe4")
  brush.shape([(265.0, 98.0), (266.7, 78.0), (287.3, 78.0), (289.0, 98.0)], "#c2412f")
  brush.fill(box(270.0, 38.0, 14.0, 12.0), lamplight)
  brush.shape([(265.0, 39.0), (277.0, 27.0), (289.0, 39.0)], "#c2412f")
}

fn draw_mountains(brush: Brush) {
  for (x, top) in [(50.0, 44.0), (250.0, 52.0), (150.0, 30.0)] {
    brush.shape([(x - 130.0, top + 130.0), (x, top), (x + 130.0, top + 130.0)], "#73849e")
    brush.shape(
      [
        (x - 26.0, top + 26.0),
        (x, top),
        (x + 26.0, top + 26.0),
        (x + 6.0, top + 19.0),
        (x - 7.0, top + 30.0),
      ],
      "#f4f7fa",
    )
  }

  draw_ridge(brush, 130.0, 8.0, "#48705a")
  brush.disc((58.0, 116.0), 19.0, "#e8ecee")
  brush.fill(box(38.0, 116.0, 40.0, 24.0), "#c9c2b0")
  brush.line([(62.0, 108.0), (78.0, 91.0)], "#39424a", width: 5.0)
}

fn draw_desert(brush: Brush) {
  for i, sand in ["#c99a78", "#c9824f", "#dfae6b"] {
    draw_ridge(brush, 80.0 + 22.0 * F64(i), 16.0 - 5.0 * F64(i), sand)
  }

  brush.line(
    [(168.0, 124.0), (156.0, 132.0), (176.0, 140.0), (150.0, 148.0), (162.0, street_y)],
    "#54301b",
    width: 3.0,
  )
  brush.line([(278.0, 152.0), (278.0, 110.0)], "#47724a", width: 7.0)
  brush.line(
    [(266.0, 120.0), (266.0, 132.0), (290.0, 136.0), (290.0, 122.0)],
    "#47724a",
    width: 5.0,
  )
}

// Fills the window below a rolling line.
fn draw_ridge(brush: Brush, y: F64, roll: F64, color: Str) {
  crest = List.filled_by(67, i => {
    x = 5.0 * F64(i)
    (x, y + roll * (0.7 * (x / 41.0 + y).sin() + 0.3 * (x / 13.0 + y).sin()))
  })

  brush.shape(crest + [(pane.width, pane.height), (0.0, pane.height)], color)
}

// Its back wheel stands just to the right of the origin.
fn draw_tram(brush: Brush) {
  brush.line([(84.0, -54.0), (62.0, -72.0)], "#222", width: 2.0)
  for x in [28.0, 46.0, 104.0, 122.0] { brush.disc((x, -3.0), 7.0, "#1a1a1a") }
  brush.fill(box(4.0, -57.0, 142.0, 10.0), "#6e6a66", radius: 5.0)
  brush.fill(box(0.0, -52.0, 150.0, 44.0), "#f4e6c0", radius: 7.0)
  brush.fill(box(0.0, -27.0, 150.0, 21.0), "#cf3f2c", radius: 3.0)
  for i in 0..7 {
    brush.fill(box(7.0 + 20.0 * F64(i), -47.0, 16.0, 17.0), "#e8b24a", radius: 2.0)
  }

  brush.text("12", (75.0, -16.0), "#f4e6c0", align: :center)
  brush.disc((149.0, -17.0), 3.5, lamplight)
}
