// "Skip to the end" moves the view too, so a test waits a second after its runs before it presses.
import test_tabs { BoundingBox, BrowserTab, css, wait }
import ./helpers {
  Spot, fit_button, fitted, go_to, is_in_view, middle_of, open_button, open_line, open_on_a_phone,
  open_workshop, run_each, run_with, scroll_until,
}
import ./samples { build_a, build_c, build_e, five_builds }

with test_tabs

type Pointer = finger | mouse

// Presses whatever is at that point of the window.
fn press_at(tab: BrowserTab, spot: Spot, pointer: Pointer = :finger) {
  page = css(if tab.count(css("dialog")) == 0 { "html" } else { "dialog" })
  area = tab.bounding_box(page)
  (x, y) = (spot.0 - area.x, spot.1 - area.y)
  match pointer {
    :finger => {
      tab.finger_down(page, x, y)
      tab.finger_up()
    }
    :mouse => {
      tab.point_at(page, x, y)
      tab.pointer_down()
      tab.pointer_up()
    }
  }
}

fn line_count(tab: BrowserTab) -> Int { tab.count(css("#notebook tbody tr")) }

test "a second tap on Go to the notebook clears nothing, and a later one does" {
  set_time_limit(180s)
  tab = open_on_a_phone()
  run_each(tab, five_builds)
  wait(1s)
  spot = middle_of(tab, "Go to the notebook")
  press_at(tab, spot)
  wait(600ms)
  press_at(tab, spot)
  expect is_in_view(tab, "#notebook") and line_count(tab) == 5
  wait(2s)
  tab.tap("Clear earlier attempts")
  expect tab.is_visible("Removed 4 lines.")
}

test "two presses on Fit these parts fit just those parts, wherever the button is" {
  set_time_limit(240s)
  pointer = each(Pointer.all)
  tab = open_on_a_phone()
  run_each(tab, five_builds)
  wait(1s)
  for (depth, gap) in [(400.0, 150ms), (300.0, 450ms), (375.0, 450ms), (600.0, 450ms)] {
    tab.click(fit_button(1, build_a))
    wait(2s)
    spot = scroll_until(tab, fit_button(1, build_e), depth)
    expect (spot.1 - depth).abs() < 1.0
    press_at(tab, spot, pointer)
    wait(gap)
    press_at(tab, spot, pointer)
    expect fitted(tab) == ["Cannonball", "Soft", "Olive oil", "×8", "×6", "Cord"]
    expect is_in_view(tab, "#parts") and tab.is_visible("Run the day")
    wait(2s)
  }
}

// The buttons that move the view, or take away what covered it.
type Mover =
  | go_to_notebook
  | back_to_parts
  | next_place
  | event
  | open
  | fit
  | clear
  | skip
  | got_it

// Brings the page to where it has that button, and returns the button.
fn bring_up(tab: BrowserTab, mover: Mover) -> Text {
  match mover {
    :next_place => {
      go_to(tab, "The attic")
      open_line(tab, 1, build_e)
    }
    :clear => run_with(tab, if fitted(tab).has("Cord") { build_a } else { build_c })
    :skip => tab.click("Run the day")
    :got_it => tab.click("How it works")
    else => {}
  }

  wait(1s)
  match mover {
    :go_to_notebook => "Go to the notebook"
    :back_to_parts => "Back to the parts"
    :next_place => "Next: Tram street"
    :event => "Tram at 13:28"
    :open => open_button(1, build_a)
    :fit => fit_button(1, build_a)
    :clear => "Clear earlier attempts"
    :skip => "Skip to the end"
    :got_it => "Got it"
  }
}

// All that a press could change: what the page says, how far it's scrolled, and the focus.
fn state_of(tab: BrowserTab) -> (Text, F64, List<BoundingBox>) {
  (tab.screen(), tab.bounding_box(css("html")).y, tab.bounding_boxes(css("html, :focus")))
}

test "whichever button moves the view, and from wherever, two presses do just what one does" {
  set_time_limit(300s)
  (mover, pointer) = (each(Mover.all), each(Pointer.all))
  tab = open_on_a_phone()
  run_each(tab, [build_e, build_a, build_c])
  for turn in 0..8 {
    wait(1s)
    middle = scroll_until(tab, bring_up(tab, mover), 60.0 + 95.0 * F64(turn))
    press_at(tab, middle, pointer)
    wait([150ms, 450ms, 950ms][turn % 3])
    after_one = state_of(tab)

    // A finger never lands in quite the same place.
    press_at(tab, (middle.0 + F64(3 * turn - 10), middle.1 + F64(turn % 2 * 16 - 8)), pointer)
    expect state_of(tab) == after_one
  }
}

test "a tap elsewhere works at once, and one on the same spot after a second" {
  set_time_limit(180s)
  (offset, gap) = each((31.0, 0ms), (0.0, 1050ms))
  tab = open_on_a_phone()
  run_each(tab, five_builds)
  wait(1s)
  spot = scroll_until(tab, fit_button(1, build_e), 300.0)
  press_at(tab, spot)
  parts = fitted(tab)
  wait(gap)
  press_at(tab, (spot.0 + offset, spot.1))
  expect fitted(tab) != parts
}

test "Enter works a button at once, even after a second tap was ignored" {
  set_time_limit(120s)
  tab = open_on_a_phone()
  run_each(tab, [build_a, build_c])
  wait(1s)
  spot = middle_of(tab, "Go to the notebook")
  for _ in 0..2 { press_at(tab, spot) }
  tab.press_in("Clear earlier attempts", "enter")
  expect line_count(tab) == 1
}

test "where nothing has moved, quick presses on neighbors all count" {
  set_time_limit(120s)
  pointer = each(Pointer.all)
  tab = open_on_a_phone()
  x = scroll_until(tab, "Add a lever", 400.0).0
  (add, remove) = (tab.bounding_box("Add a lever"), tab.bounding_box("Remove a lever"))
  upper = (x, add.y + add.height - 4.0)
  lower = (x, remove.y + 4.0)
  expect lower.1 - upper.1 < most_pixels
  for (spot, levers) in [(lower, 1), (upper, 2), (upper, 3), (lower, 2)] {
    press_at(tab, spot, pointer)
    expect tab.count(css(".lever")) == levers
    wait(150ms)
  }
}

test "Run the day stays under the finger, so a slow second tap skips the day" {
  set_time_limit(120s)
  tab = open_workshop()
  spot = middle_of(tab, "Run the day")
  press_at(tab, spot)
  wait(600ms)
  press_at(tab, spot)
  wait(500ms)
  expect tab.is_visible("Run the day") and tab.count(css("#report")) == 1 and line_count(tab) == 1
}
