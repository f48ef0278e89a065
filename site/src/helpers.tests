// The steps and questions that the page tests of several files use. samples.tests has their values.
import json
import test_tabs { BrowserTab, TestColor, css, open_blank_tab, wait }
import ./rules/parts { Instrument }
import ./rules/places { Place }

// Opening the page

// Opens the page at four frames a second, which is quicker to test.
pub fn open_workshop() -> BrowserTab {
  tab = open_blank_tab()
  tab.set_frame_rate(4)
  tab.visit("/")
  wait(500ms)
  tab
}

pub fn open_on_a_phone() -> BrowserTab {
  tab = open_blank_tab()
  tab.set_frame_rate(4)
  tab.add_touch_screen()
  tab.resize(390, 800)
  tab.visit("/")
  wait(500ms)
  tab
}

// Plays a day to its report, on a screen that's dense enough for thin lines to be read back.
pub fn report_on(instrument: Instrument, place: Place, day: Int) -> BrowserTab {
  tab = open_workshop()
  tab.resize(1280, 800, pixel_ratio: 2.0)
  tab.store(:local, "instrument", json.encode(instrument))
  tab.reload()
  go_to(tab, place.label)
  tab.type("Day", "{day}")
  run_day(tab)
  tab
}

// Playing

pub fn go_to(tab: BrowserTab, place: Str) { tab.click(css("[role=tab]", showing: place)) }

pub fn enter_day(tab: BrowserTab, typed: Str) {
  tab.type("Day", typed)
  tab.press("enter")
}

pub fn build_good_pen(tab: BrowserTab) {
  for part in ["Cannonball", "Soft", "Olive oil", "Cord"] { tab.click(part) }
  tab.type("Lever 1", "10")
}

pub fn run_day(tab: BrowserTab) {
  tab.click("Run the day")
  tab.click("Skip to the end")
  wait(500ms)
}

pub fn run_with(tab: BrowserTab, instrument: Instrument) {
  tab.store(:local, "instrument", json.encode(instrument))
  run_day(tab)
}

pub fn run_each(tab: BrowserTab, instruments: [Instrument]) {
  for instrument in instruments { run_with(tab, instrument) }
}

pub fn compare_with(tab: BrowserTab, instrument: Instrument?) {
  tab.type("Compare with", instrument?.describe() else "Nothing")
  wait(500ms)
}

// These two give the labels of the buttons on a notebook's line.
pub fn open_button(day: Int, instrument: Instrument) -> Text {
  "Open: day {day}, {instrument.describe()}"
}

pub fn fit_button(day: Int, instrument: Instrument) -> Text {
  "Fit these parts: day {day}, {instrument.describe()}"
}

pub fn open_line(tab: BrowserTab, day: Int, instrument: Instrument) {
  tab.click(open_button(day, instrument))
  wait(500ms)
}

// Presses Tab until the target has the focus, going round the page if need be.
pub fn tab_to(tab: BrowserTab, target: Str) {
  for _ in 0..40 {
    if tab.is_focused(target) { return }
    tab.press("tab")
  }

  panic("the keyboard can't reach it")
}

// Reading the page

pub fn fitted(tab: BrowserTab) -> List<Text> {
  tab.texts(css(".choice:has(:checked), .lever span"))
}

// The stars on the chosen place's tab, as a screen reader says them.
pub fn best_stars(tab: BrowserTab) -> Text { tab.name_of(css("[aria-selected=true] .stars")) }

pub fn compared_with(tab: BrowserTab) -> Text { tab.name_of(css("#compare-with option:checked")) }
pub fn close_up_words(tab: BrowserTab) -> Text { tab.texts(css(".closer .explanation")).join("") }

// The color at a point of the scene, which is 960 wide.
pub fn scene_color(tab: BrowserTab, x: F64, y: F64) -> TestColor {
  scale = tab.bounding_box(css(".scene")).width / 960.0
  tab.color_at(css(".scene"), x * scale, y * scale)
}

// Ink is dark blue, and stays darker than the paper's other marks where it only half covers a
// pixel.
pub fn is_ink(color: TestColor) -> Bool { color.r < 150 and color.g < 150 and color.b > color.r }

// Where things are

// Whether an element begins in the window, less than `within` pixels from its top.
pub fn is_in_view(tab: BrowserTab, selector: Str, within: F64 = 400.0) -> Bool {
  -1.0 <= tab.bounding_box(css(selector)).y < within
}

// A point of the window, in pixels from its top left corner.
pub type Spot = (F64, F64)

pub fn middle_of(tab: BrowserTab, target: Str) -> Spot {
  area = tab.bounding_box(target)
  (area.x + area.width / 2.0, area.y + area.height / 2.0)
}

// Scrolls until the target's middle is this far down the window, or as near as the page allows.
pub fn scroll_until(tab: BrowserTab, target: Str, depth: F64) -> Spot {
  tab.hover(target)
  tab.scroll_by(target, 0.0, middle_of(tab, target).1 - depth)
  middle_of(tab, target)
}
