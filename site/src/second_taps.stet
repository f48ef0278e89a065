// A click that moves the view leaves the finger over something that it wasn't aimed at. This goes
// by what each click did to the page, so a new button needs nothing of its own.
import browser

// A second press is one that lands this soon after the click, and this near to it.
const longest_gap = 1s
const most_pixels = 30.0

// `control` and `scroll` are as they were before the click's handlers ran.
data Click { x: F64, y: F64, time: MonotonicTime, control: Element, scroll: F64 }

var unchecked: Click? = none
var moved_the_view: Click? = none

// A press is judged as it lands, however long it's then held.
var is_stray = false

pub fn ignore_second_taps() {
  window.on_pointerdown(press => judge(press), capture: true)
  window.on_mousedown(event => if is_of_stray_press(event) { ignore(event) }, capture: true)
  window.on_pointerup(event => if @is_stray { event.stop_propagation() }, capture: true)
  window.on_click(event => screen(event), capture: true)
  window.on_click(_ => finish_click())
}

// By now the click's handlers have run, and the page has been drawn and scrolled. On a slow phone
// that can take a second, with the next tap waiting behind it, so the time counts from here.
fn finish_click() {
  if edit @unchecked is some(click) { click.time = Clock.monotonic() }
  check_for_a_move()
}

fn judge(press: browser.PointerEvent) {
  // A dialog keeps its clicks from bubbling, so one of those is still unchecked.
  check_for_a_move()
  @is_stray = @moved_the_view is some(click)
    and Clock.monotonic() - click.time <= longest_gap
    and (press.client_x - click.x).hypot(press.client_y - click.y) <= most_pixels
    and not click.control.contains(press.target_element)
  if @is_stray { press.stop_propagation() }
}

fn screen(event: MouseEvent) {
  if is_of_stray_press(event) {
    ignore(event)
  } else if is_by_pointer(event) {
    (x, y) = (event.client_x, event.client_y)
    control = control_at(x, y) else return
    @unchecked = Click { x, y, time: Clock.monotonic(), control, scroll: window.scroll_y }
  }
}

fn check_for_a_move() {
  click = @unchecked.take() else return
  if window.scroll_y != click.scroll
      or not click.control.is_same_node(control_at(click.x, click.y)) {
    @moved_the_view = click
  }
}

fn control_at(x: F64, y: F64) -> Element? {
  element = try document.element_from_point(x, y)
  element.closest("button, a, label") else element
}

// `detail` counts a pointer's clicks in a row, and is 0 for a key.
fn is_by_pointer(event: MouseEvent) -> Bool { event.detail > 0 }
fn is_of_stray_press(event: MouseEvent) -> Bool { @is_stray and is_by_pointer(event) }

fn ignore(event: MouseEvent) {
  event.prevent_default()
  event.stop_propagation()
}
