// A stretch of the paper laid flat, with the true motion of the ground over it.
import browser
import ../rules/pen { Pose, ink_per_mm, stop }
import ../rules/response { farthest }
import ../rules/verdicts { Entry }
import ./brush { Box, Brush, box }
import ./colors

// `area` reaches from one stop to the other, and shows the samples from `start` up to `end`.
pub data Strip { area: Box, start: Int, end: Int }

pub fn Strip.x(self, sample: Int) -> F64 {
  @area.x + @area.width * F64(sample - @start) / F64(@end - @start)
}

pub fn Strip.y(self, ink: F64) -> F64 { @area.middle() - ink / F64(stop) * @area.height / 2.0 }

// How many times to enlarge this motion so that it nearly fills a strip.
pub fn ground_zoom(ground: [F64]) -> Int {
  room_in_microns = 0.9 * F64(stop / ink_per_mm) * 1000.0
  (room_in_microns / farthest(ground)).floor().to_int_clamped(1, 10_000)
}

// The part of the strip that an event takes up, if there is any.
pub fn Strip.span(self, entry: Entry) -> Box? {
  (start, end) = (max(entry.event.start, @start), min(entry.event.end, @end))
  if start >= end { return none }
  box(@x(start), @area.y, @x(end) - @x(start), @area.height)
}

pub fn Strip.draw_ink(self, brush: Brush, poses: [Pose], width: F64) {
  points = List.filled_by(@end - @start, i => (@x(@start + i), @y(F64(poses[@start + i].ink))))
  brush.line(points, colors.ink, width: width)
}

pub fn Strip.draw_ground(self, brush: Brush, ground: [F64], zoom: Int, width: F64) {
  ink_per_micron = F64(zoom * ink_per_mm) / 1000.0
  points =
    List.filled_by(@end - @start, i => (@x(@start + i), @y(ground[@start + i] * ink_per_micron)))

  // As with tracing paper, the ink still shows through.
  brush.context.global_composite_operation = :multiply
  brush.line(points, colors.ground, width: width)
  brush.context.global_composite_operation = :source_over
}
