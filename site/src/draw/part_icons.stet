// The small pictures of the parts on the shelf.
import browser
import ../rules/parts { Link, Oil, Spring, Weight }
import ./brush { Brush }
import ./pieces { draw_jar, draw_link, draw_spring, draw_weight }

// Shrinks a part to fit, with its origin `top` of the way down the canvas.
fn fit(brush: Brush, top: F64) {
  scale = min(brush.width / 136.0, brush.height / 92.0)
  brush.context.translate(brush.width / 2.0, brush.height * top)
  brush.context.scale(scale, scale)
}

pub fn weight_icon(brush: Brush, weight: Weight) {
  fit(brush, 0.5)
  draw_weight(brush, weight)
}

pub fn spring_icon(brush: Brush, spring: Spring) {
  fit(brush, 0.0)
  draw_spring(brush, spring, 92.0)
}

pub fn oil_icon(brush: Brush, oil: Oil) {
  fit(brush, 0.98)
  draw_jar(brush, oil)
}

pub fn link_icon(brush: Brush, link: Link) {
  fit(brush, 0.5)
  brush.context.scale(1.7, 1.7)
  draw_link(brush, link, (0.0, -21.0), (0.0, 21.0))
}
