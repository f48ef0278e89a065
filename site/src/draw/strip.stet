// A stretch of the paper laid flat, with the true motion of the ground over it.
import browser
import ../rules/pen { Pose, ink_per_mm, stop }
import ../rules/response { farthest, ground_swing }
import ../rules/trial { Trial }
import ../rules/verdicts { Entry }
import ./brush { Box, Brush, Point, box }
import ./colors

// `area` reaches from one stop to the other, and shows the samples from `start` up to `end`.
pub data Strip { area: Box, start: Int, end: Int }

pub fn Strip.x(self, sample: Int) -> F64 {
  @area.x + @area.width * F64(sample - @start) / F64(@end - @start)
}

pub fn Strip.y(self, ink: F64) -> F64 { @area.middle() - ink / F64(stop) * @area.height / 2.0 }

// How many times to enlarge this motion so that it nearly fills a strip.
pub fn ground_zoom(ground: [F64]) -> Int {
  room_in_microns = 0.9 * F64(stop / ink_per_mm) * 1000.0
  (room_in_microns / farthest(ground)).floor().to_int_clamped(1, 10_000)
}

// The part of the strip that an event takes up, if there is any.
pub fn Strip.span(self, entry: Entry) -> Box? {
  (start, end) = (max(entry.event.start, @start), min(entry.event.end, @end))
  if start >= end { return none }
  box(@x(start), @area.y, @x(end) - @x(start), @area.height)
}

fn Strip.points(self, poses: [Pose]) -> List<Point> {
  List.filled_by(@end - @start, i => (@x(@start + i), @y(F64(poses[@start + i].ink))))
}

// How many times the ground is enlarged, and how wide its line is.
pub data Overlay { zoom: Int, width: F64 }

fn Overlay.ink_per_micron(self) -> F64 { F64(@zoom * ink_per_mm) / 1000.0 }

pub fn Strip.draw_lines(
  self,
  brush: Brush,
  trial: Trial,
  other: Frozen<Trial>?,
  width: F64,
  overlay: Overlay?,
) {
  if other is some(behind) { @draw_behind(brush, behind, 1.1 * width, overlay) }
  brush.line(@points(trial.poses), colors.ink, width: width)
  if other is none and overlay is some(shown) {
    // As with tracing paper, the ink still shows through.
    brush.context.global_composite_operation = :multiply
    @draw_ground(brush, trial.ground, shown)
    brush.context.global_composite_operation = :source_over
  }
}

// Quick shaking fills a block of the paper, and would hide anything narrower that lay under it. So
// in each event, the narrower of the ground and the other run's ink goes on top.
fn Strip.draw_behind(self, brush: Brush, other: Trial, dot: F64, overlay: Overlay?) {
  if overlay is some(shown) { @draw_ground(brush, other.ground, shown) }
  @draw_dotted(brush, other.poses, dot)
  shown = overlay else return
  for entry in other.logbook.entries {
    span = @span(entry) else continue
    if ground_swing(other.ground, entry.event) * shown.ink_per_micron() < F64(entry.swing) {
      brush.within(span, () => @draw_ground(brush, other.ground, shown))
    }
  }
}

// A pale band with dots along it is known without its color. The band is cut off at the stops.
fn Strip.draw_dotted(self, brush: Brush, poses: [Pose], dot: F64) {
  points = @points(poses)
  brush.within(@area, () => {
    brush.line(points, colors.other_ink_band, width: 2.2 * dot)
    brush.dashes(points, colors.other_ink, width: dot, dash: 0.0, gap: 2.6 * dot)
  })
}

fn Strip.draw_ground(self, brush: Brush, ground: [F64], overlay: Overlay) {
  ink_per_micron = overlay.ink_per_micron()
  points =
    List.filled_by(@end - @start, i => (@x(@start + i), @y(ground[@start + i] * ink_per_micron)))
  brush.line(points, colors.ground, width: overlay.width)
}
