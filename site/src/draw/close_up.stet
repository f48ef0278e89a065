// One event under the magnifying glass, with the lines that it was judged by.
import ../rules/events { Event, samples_per_day }
import ../rules/pen { samples_per_second, stop }
import ../rules/trial { Trial }
import ../rules/verdicts { Entry, start_of_lead_in }
import ./brush { Brush, box }
import ./colors
import ./strip { Overlay, Strip, ground_zoom }

// This much of the lull shows on either side of the event.
const lull = 2 * samples_per_second
const margin = 10.0

// A tram or footsteps is shown with all of the ink that it was compared with.
fn extent(event: Event) -> (Int, Int) {
  start = if event.kind.is_quake { max(event.start - lull, 0) } else { start_of_lead_in(event) }
  (start, min(event.end + lull, samples_per_day))
}

pub fn close_up_zoom(trial: Trial, event: Event) -> Int {
  (start, end) = extent(event)
  ground_zoom(trial.ground[start..end])
}

pub fn draw_close_up(
  brush: Brush,
  trial: Trial,
  other: Frozen<Trial>?,
  entry: Entry,
  shows_ground: Bool,
) {
  (start, end) = extent(entry.event)
  strip = Strip { area: box(0.0, margin, brush.width, brush.height - 2.0 * margin), start, end }
  brush.fill(box(0.0, 0.0, brush.width, brush.height), colors.paper)
  if strip.span(entry) is some(span) { brush.fill(span, "{colors.of_outcome(entry.outcome())}10") }

  top = strip.y(F64(trial.logbook.background))
  brush.fill(box(0.0, top, brush.width, 2.0 * (strip.area.middle() - top)), colors.background)
  if not entry.event.kind.is_quake { draw_lead_in(brush, strip, entry) }
  threshold = trial.logbook.threshold_for(entry)
  draw_limits(brush, strip, threshold)
  overlay = Overlay { zoom: close_up_zoom(trial, entry.event), width: 1.4 }
  strip.draw_lines(brush, trial, other, 2.2, if shows_ground { overlay } else { none })

  // The other run's ink can fill the picture, and mustn't hide what this one was judged by.
  if other is not none { draw_limits(brush, strip, threshold) }
}

fn draw_limits(brush: Brush, strip: Strip, threshold: Int) {
  for side in [-1, 1] {
    brush.line(level(strip, side * stop), colors.alarm, width: 2.0)
    if threshold <= stop {
      brush.dashes(level(strip, side * threshold), colors.success, width: 1.5)
    }
  }
}

// The outline keeps it in sight where the pen was still.
fn draw_lead_in(brush: Brush, strip: Strip, entry: Entry) {
  top = strip.y(F64(entry.lead_in))
  area = box(0.0, top, strip.x(entry.event.start), 2.0 * (strip.area.middle() - top))
  brush.fill(area, colors.lead_in)
  brush.outline(area, colors.lead_in, width: 4.0)
}

// A line right across the strip, at the height of this ink.
fn level(strip: Strip, ink: Int) -> List<(F64, F64)> {
  y = strip.y(F64(ink))
  [(strip.area.x, y), (strip.area.right(), y)]
}
