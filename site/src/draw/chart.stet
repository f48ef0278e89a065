// Magnification against the speed of shaking. Both axes are logarithmic.
import ../rules/parts { Instrument }
import ../rules/response { Band, bands, magnification, measured_magnification, missed_below }
import ../rules/trial { Trial }
import ./brush { Box, Brush, Point, box }
import ./colors

const slowest = 0.12
const fastest = 12.0
const least_times = 0.3
const most_times = 3000.0
const curve_points = 400

fn x_for(plot: Box, hertz: F64) -> F64 {
  plot.x + plot.width * (hertz / slowest).ln() / (fastest / slowest).ln()
}

// Whatever is off the scale is drawn at its edge.
fn y_for(plot: Box, times: F64) -> F64 {
  shown = times.clamp(least_times, most_times)
  plot.bottom() - plot.height * (shown / least_times).ln() / (most_times / least_times).ln()
}

// `on_bench` is the instrument as it is now, which may have been changed since the trial.
pub fn draw_chart(brush: Brush, trial: Trial, on_bench: Instrument) {
  plot = box(46.0, 24.0, brush.width - 48.0, brush.height - 66.0)
  brush.fill(box(0.0, 0.0, brush.width, brush.height), colors.paper)
  draw_scale(brush, plot)
  draw_bands(brush, plot, bands(trial.logbook.entries))

  tried = curve(plot, trial.instrument)
  brush.shape(tried + [(plot.right(), plot.bottom()), (plot.x, plot.bottom())], "{colors.ink}14")
  if on_bench != trial.instrument {
    brush.dashes(curve(plot, on_bench), colors.blueprint, width: 2.5)
  }

  brush.line(tried, colors.ink, width: 2.5)
  for entry in trial.logbook.entries {
    at = (x_for(plot, entry.event.hertz), y_for(plot, measured_magnification(trial, entry)))
    brush.disc(at, 6.5, colors.paper)
    brush.disc(at, 5.0, colors.of_outcome(entry.outcome()))
  }
}

fn curve(plot: Box, instrument: Instrument) -> List<Point> {
  even = List.filled_by(curve_points + 1, i => {
    slowest * (fastest / slowest).pow(F64(i) / F64(curve_points))
  })

  // With no oil, the peak at the weight's own speed could fall between two of those.
  speeds = (even + [instrument.natural_hertz()]).sorted()
  speeds.map(hertz => (x_for(plot, hertz), y_for(plot, magnification(instrument, hertz))))
}

fn draw_scale(brush: Brush, plot: Box) {
  top = y_for(plot, missed_below)
  brush.fill(box(plot.x, top, plot.width, plot.bottom() - top), "{colors.pencil}1c")
  brush.text(
    "missed",
    (plot.right() - 4.0, plot.bottom() - 12.0),
    colors.pencil,
    align: :right,
    size: 11,
  )
  for times in [1, 10, 100, 1000] {
    y = y_for(plot, F64(times))
    brush.line([(plot.x, y), (plot.right(), y)], colors.ruling)
    brush.text("×{times}", (plot.x - 5.0, y), colors.pencil, align: :right, size: 11)
  }

  center = (plot.x + plot.width / 2.0, brush.height - 9.0)
  brush.text("slow  ←  shakes a second  →  fast", center, colors.pencil, align: :center, size: 11)
}

fn draw_bands(brush: Brush, plot: Box, speeds: [Band]) {
  size = if plot.width < 420.0 { 8 } else { 11 }
  for band in speeds {
    color = if band.is_wanted() { colors.success } else { colors.pencil }
    x = x_for(plot, band.hertz)
    brush.fill(box(x - plot.width / 40.0, plot.y, plot.width / 20.0, plot.height), "{color}1a")
    (first_word, _) = band.name.cut(' ')
    brush.text(first_word, (x, plot.y - 10.0), color, align: :center, size: size)
    brush.text(band.hertz.to_fixed(1), (x, plot.bottom() + 14.0), color, align: :center, size: 11)
  }
}
