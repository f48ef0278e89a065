// A lever's slider. A browser moves one as soon as a finger lands on it, even a finger that has
// come to scroll. So this holds the value back until the touch turns out to be a tap or a drag.
import browser
import ../rules/parts { Ratio, least_ratio, most_ratio }

// By this many pixels, a browser has decided whether to scroll.
const least_drag = 15.0

// A finger that lands on a page that's still gliding from a swipe has come to stop it, not to tap.
type Finger = away | landed(x: F64, y: F64, may_tap: Bool) | dragging | scrolling

pub view Lever(label: Str, ratio: Ratio, on.set: Ratio) {
  var finger = Finger.away
  var held_back: Ratio? = none
  var slider: HTMLInputElement? = none

  fn watch(input: HTMLInputElement) {
    @slider = input
    input.on_touchstart(event => land(event), passive: false)
    input.on_touchmove(event => move(event), passive: true)
    input.on_pointercancel(_ => if @finger is not :away { @finger = :scrolling })
    input.on_pointerup(event => finish_tap(event))
    input.on_touchend(event => lift(event))
    input.on_touchcancel(event => lift(event))
  }

  // A browser doesn't let a touch be canceled while the page glides.
  fn land(event: TouchEvent) {
    touch = event.target_touches.first() else return
    @finger = :landed(touch.client_x, touch.client_y, event.cancelable)
    @held_back = none
  }

  fn move(event: TouchEvent) {
    :landed(x, y, _) = @finger else return
    touch = event.target_touches.first() else return
    if (touch.client_x - x).abs() > max(least_drag, (touch.client_y - y).abs()) {
      @finger = :dragging
    }
  }

  fn finish_tap(event: browser.PointerEvent) {
    :landed(_, y, true) = @finger else return
    if (event.client_y - y).abs() <= least_drag and @held_back is some(to) { on.set(to) }
  }

  fn lift(event: TouchEvent) {
    if event.target_touches.is_empty() { @finger = :away }
  }

  fn slide(to: Ratio) {
    if @finger is :away | :dragging {
      on.set(to)
    } else {
      @held_back = to
      if @slider is some(input) { input.value = "{ratio}" }
    }
  }

  <input
    type="range"
    aria-label={label}
    min={least_ratio}
    max={most_ratio}
    value={ratio}
    on.mount={watch(element)}
    on.input={slide(value)}
  />
}
