// Plain shapes on a 2D canvas.
import browser
import math { tau }

pub type Point = (F64, F64)
pub data Box { x: F64, y: F64, width: F64, height: F64 }

pub fn box(x: F64, y: F64, width: F64, height: F64) -> Box { Box { x, y, width, height } }
pub fn Box.right(self) -> F64 { @x + @width }
pub fn Box.bottom(self) -> F64 { @y + @height }
pub fn Box.middle(self) -> F64 { @y + @height / 2.0 }

// `width` and `height` are the canvas's size on the page.
pub data Brush { context: CanvasRenderingContext2D, width: F64, height: F64 }

// Wipes the canvas, and gives it a pixel for each of the screen's, so that lines are sharp.
pub fn fresh_brush(canvas: HTMLCanvasElement) -> Brush? {
  context = try canvas.get_context("2d")
  (width, height) = (F64(canvas.client_width), F64(canvas.client_height))
  density = window.device_pixel_ratio
  columns = (width * density).round().to_int_clamped(1, 16_000)
  rows = (height * density).round().to_int_clamped(1, 16_000)
  if canvas.width != columns { canvas.width = columns }
  if canvas.height != rows { canvas.height = rows }
  context.set_transform(density, 0, 0, density, 0, 0)
  context.clear_rect(0, 0, width, height)
  context.line_cap = :round
  context.line_join = :round
  Brush { context, width, height }
}

pub fn Brush.fill(self, area: Box, color: Str, radius: F64 = 0.0) {
  @context.fill_style = color
  @fill_rounded(area, radius)
}

// Fills a box with colors that blend from left to right, or from top to bottom.
pub fn Brush.blend(self, area: Box, colors: [Str], is_downward: Bool = false, radius: F64 = 0.0) {
  (to_x, to_y) = if is_downward { (area.x, area.bottom()) } else { (area.right(), area.y) }
  gradient = @context.create_linear_gradient(area.x, area.y, to_x, to_y)
  for i, color in colors {
    gradient.add_color_stop(F64(i) / F64(colors.size - 1), color)
  }

  @context.fill_style = gradient
  @fill_rounded(area, radius)
}

fn Brush.fill_rounded(self, area: Box, radius: F64) {
  @context.begin_path()
  @context.round_rect(area.x, area.y, area.width, area.height, radius)
  @context.fill()
}

pub fn Brush.disc(self, center: Point, radius: F64, color: Str) {
  @context.fill_style = color
  @context.begin_path()
  @context.arc(center.0, center.1, radius, 0, tau)
  @context.fill()
}

pub fn Brush.shape(self, corners: [Point], color: Str) {
  @context.fill_style = color
  @follow(corners)
  @context.fill()
}

pub fn Brush.line(self, points: [Point], color: Str, width: F64 = 1.0) {
  @context.stroke_style = color
  @context.line_width = width
  @follow(points)
  @context.stroke()
}

pub fn Brush.outline(self, area: Box, color: Str, width: F64 = 1.0) {
  @context.stroke_style = color
  @context.line_width = width
  @context.stroke_rect(area.x, area.y, area.width, area.height)
}

pub fn Brush.dashes(
  self,
  points: [Point],
  color: Str,
  width: F64 = 1.0,
  dash: F64 = 4.0,
  gap: F64 = 5.0,
) {
  @context.save()
  @context.set_line_dash([dash, gap])
  @line(points, color, width: width)
  @context.restore()
}

fn Brush.follow(self, points: [Point]) {
  @context.begin_path()
  for point in points { @context.line_to(point.0, point.1) }
}

pub fn Brush.text(
  self,
  words: Str,
  at: Point,
  color: Str,
  align: CanvasTextAlign = :left,
  size: Int = 12,
) {
  @context.fill_style = color
  @context.font = "600 {size}px system-ui, sans-serif"
  @context.text_align = align
  @context.text_baseline = :middle
  @context.fill_text(words, at.0, at.1)
}

// Paints with the origin moved to a point.
pub fn Brush.moved(self, origin: Point, paint: fn()) {
  @context.save()
  @context.translate(origin.0, origin.1)
  paint()
  @context.restore()
}

// Paints only what falls inside a box.
pub fn Brush.within(self, area: Box, paint: fn()) {
  @context.save()
  @context.begin_path()
  @context.rect(area.x, area.y, area.width, area.height)
  @context.clip()
  paint()
  @context.restore()
}
