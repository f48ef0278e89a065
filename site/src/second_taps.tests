import test_tabs { BrowserTab, css, wait }
import ./helpers {
  Spot, build_a, build_b, build_c, build_d, build_e, fitted, middle_of, open_on_a_phone, run_with,
  scroll_until,
}
import ./rules/parts { Instrument }

with test_tabs

type Pointer = finger | mouse

// Presses whatever is at that point of the window.
fn press_at(tab: BrowserTab, spot: Spot, pointer: Pointer = :finger) {
  page = css("html")
  (x, y) = (spot.0, spot.1 - tab.bounding_box(page).y)
  match pointer {
    :finger => {
      tab.finger_down(page, x, y)
      tab.finger_up()
    }
    :mouse => {
      tab.point_at(page, x, y)
      tab.pointer_down()
      tab.pointer_up()
    }
  }
}

fn after_five_runs() -> BrowserTab {
  tab = open_on_a_phone()
  for instrument in [build_a, build_b, build_c, build_d, build_e] { run_with(tab, instrument) }
  wait(1s)
  tab
}

fn line_count(tab: BrowserTab) -> Int { tab.count(css("#notebook tbody tr")) }
fn fit_button(instrument: Instrument) -> Text { "Fit these parts: day 1, {instrument.describe()}" }

fn is_in_view(tab: BrowserTab, selector: Str) -> Bool {
  -1.0 <= tab.bounding_box(css(selector)).y < 400.0
}

test "a second tap on Go to the notebook clears nothing, and a later one does" {
  set_time_limit(180s)
  tab = after_five_runs()
  spot = middle_of(tab, "Go to the notebook")
  press_at(tab, spot)
  wait(600ms)
  press_at(tab, spot)
  expect is_in_view(tab, "#notebook") and line_count(tab) == 5
  wait(2s)
  tab.tap("Clear earlier attempts")
  expect tab.is_visible("Removed 4 lines.")
}

test "two presses on Fit these parts fit just those parts, wherever the button is" {
  set_time_limit(240s)
  pointer = each(Pointer.all)
  tab = after_five_runs()
  for (depth, gap) in [(400.0, 150ms), (300.0, 450ms), (375.0, 450ms), (600.0, 450ms)] {
    tab.click(fit_button(build_a))
    wait(2s)
    spot = scroll_until(tab, fit_button(build_e), depth)
    expect (spot.1 - depth).abs() < 1.0
    press_at(tab, spot, pointer)
    wait(gap)
    press_at(tab, spot, pointer)
    expect fitted(tab) == ["Cannonball", "Soft", "Olive oil", "×8", "×6", "Cord"]
    expect is_in_view(tab, "#parts") and tab.is_visible("Run the day")
    wait(2s)
  }
}
