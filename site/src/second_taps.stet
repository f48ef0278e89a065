// A click that moves the view leaves the finger over something that it wasn't aimed at, so a second
// press there is ignored. This goes by what each click did to the page, so a new button needs
// nothing of its own.
//
// A control that's still under the finger can be pressed again. "Run the day" often is, as "Skip to
// the end", so `RunButton` in views/controls.stet has a separate guard against a double click.
import browser

// A second press is one that lands this soon after the click, and this near to it.
const longest_gap = 1s
const most_pixels = 30.0

// `control` and `scroll` are as they were before the click's handlers ran.
data Click { x: F64, y: F64, time: MonotonicTime, control: Element, scroll: F64 }

// A press is `stray` or `allowed` from when it lands, however long it's then held. One that's
// allowed is `clicked` from its click until it's known whether that moved the view.
type Press = stray | allowed | clicked(Click)

var press = Press.allowed

// The latest click that moved the view. Presses elsewhere don't make the page forget it.
var last_move: Click? = none

// These are in the order in which one press reaches them. All but the last come before any of the
// page's own handlers.
pub fn ignore_second_taps() {
  window.on_pointerdown(event => begin_press(event), capture: true)

  // This would move the focus, or start to drag a lever.
  window.on_mousedown(event => if is_of_stray_press(event) { ignore(event) }, capture: true)

  // A tap sets a lever as the finger lifts.
  window.on_pointerup(event => if @press is :stray { event.stop_propagation() }, capture: true)

  window.on_click(
    event => if is_of_stray_press(event) { ignore(event) } else { note_click(event) },
    capture: true,
  )
  window.on_click(_ => finish_click())
}

fn begin_press(event: browser.PointerEvent) {
  // A dialog keeps its clicks from bubbling, so one of those never reached `finish_click`.
  note_any_move()
  if @last_move is some(click) and is_second_press(event, click) {
    @press = :stray
    event.stop_propagation()
  } else {
    @press = :allowed
  }
}

fn is_second_press(event: browser.PointerEvent, click: Click) -> Bool {
  Clock.monotonic() - click.time <= longest_gap
    and (event.client_x - click.x).hypot(event.client_y - click.y) <= most_pixels
    and not click.control.contains(event.target_element)
}

fn note_click(event: MouseEvent) {
  if not is_by_pointer(event) { return }
  (x, y) = (event.client_x, event.client_y)
  control = control_at(x, y) else return
  @press = :clicked(Click { x, y, time: Clock.monotonic(), control, scroll: window.scroll_y })
}

// By now the click's handlers have run, and the page has been drawn and scrolled. On a slow phone
// that can take a second, with the next tap waiting behind it, so the time counts from here.
fn finish_click() {
  if edit @press is :clicked(click) { click.time = Clock.monotonic() }
  note_any_move()
}

// A click has moved the view if the page has scrolled, or something else is under the finger.
fn note_any_move() {
  :clicked(click) = @press else return
  if window.scroll_y != click.scroll
      or not click.control.is_same_node(control_at(click.x, click.y)) {
    @last_move = click
  }

  @press = :allowed
}

fn control_at(x: F64, y: F64) -> Element? {
  element = try document.element_from_point(x, y)
  element.closest("button, a, label") else element
}

// `detail` counts a pointer's clicks in a row, and is 0 for a key.
fn is_by_pointer(event: MouseEvent) -> Bool { event.detail > 0 }
fn is_of_stray_press(event: MouseEvent) -> Bool { @press is :stray and is_by_pointer(event) }

fn ignore(event: MouseEvent) {
  event.prevent_default()
  event.stop_propagation()
}
