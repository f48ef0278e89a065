import browser
import ../draw/brush { Brush, fresh_brush }

// A canvas that asks to be painted again whenever its subject or its size changes.
pub view Picture<T: Equal + Owned + Copy>(subject: T, on.paint: Brush, ...canvas) {
  var surface: HTMLCanvasElement? = none
  var width = 0

  fn watch(canvas: HTMLCanvasElement) {
    @surface = canvas
    ResizeObserver(_ => @width = canvas.client_width).observe(canvas)
  }

  task repaint {
    restart on subject, @width

    canvas = @surface else return
    if fresh_brush(canvas) is some(brush) { on.paint(brush) }
  }

  <canvas on.mount={watch(element)} ...></canvas>
}
