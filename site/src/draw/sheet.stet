// The whole day's paper, unrolled, with a line for each turn of the drum.
import ../rules/events { clock_time, samples_per_hour }
import ../rules/trial { Trial }
import ../rules/verdicts { Entry, Outcome }
import ./brush { Box, Brush, Point, box }
import ./colors
import ./drum { samples_per_turn, turns_per_day }
import ./strip { Overlay, Strip, ground_zoom }

const left_margin = 42.0
const label_height = 20.0

// The background's pointer hangs under its line, so the last line needs this much room below it.
const bottom_margin = 8.0

fn pitch_for(height: F64) -> F64 { (height - bottom_margin) / F64(turns_per_day) }

fn strip_for(turn: Int, width: F64, height: F64) -> Strip {
  pitch = pitch_for(height)
  Strip {
    area: box(
      left_margin,
      pitch * F64(turn) + label_height,
      width - left_margin - 2.0,
      pitch - label_height - 2.0,
    ),
    start: turn * samples_per_turn,
    end: (turn + 1) * samples_per_turn,
  }
}

// The index of the event at a point of the sheet.
pub fn entry_at(entries: [Entry], point: Point, width: F64, height: F64) -> Int? {
  turn = (point.1 / pitch_for(height)).floor().to_int_clamped(0, turns_per_day - 1)
  strip = strip_for(turn, width, height)
  entries.find_where(entry => strip.span(entry) is some(span) and span.x <= point.0 <= span.right())
}

pub fn draw_sheet(
  brush: Brush,
  trial: Trial,
  other: Frozen<Trial>?,
  chosen: Int,
  shows_ground: Bool,
) {
  overlay = Overlay {
    zoom: ground_zoom(trial.ground),
    width: (brush.width / 700.0).clamp(0.7, 1.1),
  }

  brush.fill(box(0.0, 0.0, brush.width, brush.height), colors.paper)
  for turn in 0..turns_per_day {
    strip = strip_for(turn, brush.width, brush.height)
    draw_hours(brush, strip)
    if trial.logbook.background_at is some(sample) and strip.start <= sample < strip.end {
      mark_background(brush, strip, sample)
    }

    for index, entry in trial.logbook.entries {
      span = strip.span(entry) else continue
      color = colors.of_outcome(entry.outcome())
      brush.fill(span, "{color}18", radius: 4.0)
      if index == chosen { brush.outline(span, color, width: 2.0) }

      // An event that runs on to the next line is named only on the one that has its middle.
      middle = (entry.event.start + entry.event.end) / 2
      if strip.start <= middle < strip.end { label_event(brush, span, entry, color) }
    }

    strip.draw_lines(brush, trial, other, 1.4, if shows_ground { overlay } else { none })
  }
}

fn draw_hours(brush: Brush, strip: Strip) {
  brush.text(clock_time(strip.start), (0.0, strip.area.middle()), colors.pencil, size: 11)
  for sample in strip.start..=strip.end by samples_per_hour {
    x = strip.x(sample)
    brush.line([(x, strip.area.y), (x, strip.area.bottom())], colors.ruling)
  }
}

// Ink can fill a line from stop to stop, and labels lie above it. So the band goes behind the ink,
// and the pointer in the gap between this line and the next one's labels.
fn mark_background(brush: Brush, strip: Strip, sample: Int) {
  (x, y) = (strip.x(sample), strip.area.bottom())
  brush.fill(box(x - 2.0, strip.area.y, 4.0, strip.area.height), "{colors.widest_background}50")
  brush.shape([(x, y + 1.0), (x + 6.0, y + 8.0), (x - 6.0, y + 8.0)], colors.widest_background)
}

table sign_for(outcome: Outcome) -> Str {
  :quake_caught => "✓"
  :false_alarm  => "!"
  :missed       => "✗"
  :ignored      => ""
}

fn label_event(brush: Brush, span: Box, entry: Entry, color: Str) {
  sign = sign_for(entry.outcome())

  // The name is left out where it would run into its neighbor's, or off the sheet.
  label = "{sign} {entry.event.kind.label}"
  fits = 6.0 * F64(label.char_count()) < span.width + 8.0
  at = (span.x + span.width / 2.0, span.y - 8.0)
  brush.text(if fits { label } else { sign }, at, color, align: :center, size: 11)
}
