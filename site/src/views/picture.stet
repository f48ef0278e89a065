import browser
import ../draw/brush { Brush, fresh_brush }

// How many of the screen's pixels there are across one of the page's.
var density = 1.0

// A zoom, or a move to another screen, can change that and leave a canvas the same size. A media
// query only tells of leaving one density, so each change needs a new query.
task watch_density {
  loop {
    @density = window.device_pixel_ratio
    _ = await window.match_media("(resolution: {@density}dppx)").next_change()
  }
}

// A canvas that asks to be painted again whenever its subject, its size or the density changes, and
// when the browser has wiped it by restarting its graphics.
pub view Picture<T: Equal + Owned + Copy>(subject: T, on.paint: Brush, ...canvas) {
  var surface: HTMLCanvasElement? = none
  var width = 0
  var wipes = 0

  fn watch(canvas: HTMLCanvasElement) {
    @surface = canvas
    ResizeObserver(_ => @width = canvas.client_width).observe(canvas)
    canvas.on_contextrestored(_ => @wipes += 1)
  }

  task repaint {
    restart on subject, @width, @density, @wipes

    canvas = @surface else return
    if fresh_brush(canvas) is some(brush) { on.paint(brush) }
  }

  <canvas on.mount={watch(element)} ...></canvas>
}
