// The room behind the table: its wall, window, clock and lamp, and whoever walks through it.
import math { pi, tau }
import ../rules/places { Place }
import ../rules/snapshot { Passing }
import ./brush { Box, Brush, Point, box }
import ./colors { brass, dark_brass, iron, paper }
import ./outdoors { daylight, draw_outdoors, pane }

const wood = "#6a4423"

pub fn draw_room(brush: Brush, wall: Box, place: Place, hour: F64, passing: [Passing]) {
  brush.blend(wall, ["#35605a", "#2b4f4b", "#1f3a37"], is_downward: true)
  for i in 0..24 {
    brush.fill(box(40.0 * F64(i), 0.0, 20.0, wall.height), "rgb(255 255 255 / 0.022)")
  }

  brush.fill(wall, "rgb(6 10 28 / {0.4 * (1.0 - daylight(hour))})")
  for event in passing {
    if event.kind == :footsteps { draw_passer_by(brush, wall, event.progress) }
  }

  brush.moved((276.0, 30.0), () => draw_window(brush, place, hour, passing))
  brush.moved((676.0, 74.0), () => draw_clock(brush, hour))
  draw_lamp(brush, passing.sum(event => sway(event)))
}

fn draw_window(brush: Brush, place: Place, hour: F64, passing: [Passing]) {
  brush.fill(box(-9.0, -9.0, pane.width + 18.0, pane.height + 18.0), wood, radius: 4.0)
  brush.within(pane, () => draw_outdoors(brush, place, hour, passing))
  for third in [1.0, 2.0] {
    brush.fill(box(third * pane.width / 3.0 - 2.0, 0.0, 4.0, pane.height), wood)
  }

  brush.fill(box(-18.0, pane.height + 4.0, pane.width + 36.0, 9.0), "#8a5a2e", radius: 3.0)
}

fn draw_clock(brush: Brush, hour: F64) {
  center = (0.0, 0.0)
  brush.disc(center, 35.0, dark_brass)
  brush.disc(center, 31.0, paper)
  for i in 0..12 {
    brush.line([on_dial(F64(i) / 12.0, 25.0), on_dial(F64(i) / 12.0, 28.0)], iron)
  }

  brush.line([center, on_dial(hour / 12.0, 16.0)], iron, width: 3.5)
  brush.line([center, on_dial(hour, 24.0)], iron, width: 1.5)
  brush.disc(center, 3.0, brass)
}

fn on_dial(turns: F64, radius: F64) -> Point {
  (radius * (tau * turns).sin(), -radius * (tau * turns).cos())
}

// Only an earthquake sets the lamp swinging.
fn sway(event: Passing) -> F64 {
  if not event.kind.is_quake { return 0.0 }
  14.0 * (pi * event.progress).sin() * (pi * event.progress * F64(event.kind.seconds)).sin()
}

fn draw_lamp(brush: Brush, offset: F64) {
  hook_x = 822.0
  brush.line([(hook_x, 0.0), (hook_x + offset, 34.0)], iron, width: 2.0)
  brush.moved((hook_x + offset, 34.0), () => {
    for spread in [110.0, 150.0] {
      reach = 4.0 * offset
      brush.shape(
        [(-32.0, 26.0), (32.0, 26.0), (reach + spread, 420.0), (reach - spread, 420.0)],
        "rgb(255 226 150 / 0.05)",
      )
    }

    brush.disc((0.0, 26.0), 10.0, "#fff2c4")
    brush.shape([(-8.0, 0.0), (8.0, 0.0), (36.0, 26.0), (-36.0, 26.0)], brass)
  })
}

// A shadow that crosses the wall, and bobs at each step.
fn draw_passer_by(brush: Brush, wall: Box, progress: F64) {
  shadow = "rgb(4 12 14 / {0.4 * (pi * progress).sin()})"
  bob = 9.0 * (4.0 * pi * progress).sin().abs()
  half = [
    (22.0, -58.0), (26.0, -22.0), (46.0, -18.0), (27.0, -11.0), (26.0, 14.0), (14.0, 32.0),
    (52.0, 50.0), (64.0, 90.0), (70.0, 260.0),
  ]
  outline = half + half.reversed().map(((x, y)) => (-x, y))
  brush.moved(
    (wall.width * (0.8 - 0.7 * progress), 270.0 + bob),
    () => brush.shape(outline, shadow),
  )
}
