// Reading the sheet and the close-up back, and what they should have on the attic's first day.
import test_tabs { BrowserTab, TestColor, css }
import ../rules/day { Day }
import ../rules/events { Event, clock_time }
import ../rules/parts { Instrument }
import ../rules/pen { record }
import ../rules/places { recipe }

pub fn first_day() -> Day { Day(recipe(:attic), 1) }

pub fn quake_of(day: Day) -> Event {
  day.timetable.events.first_where(event => event.kind.is_quake) else panic("there's no earthquake")
}

// Such as "Tram at 20:39".
pub fn title_of(event: Event) -> Text { "{event.kind.label} at {clock_time(event.start)}" }

// What an instrument draws on the first day, in millimeters.
pub fn ink_of(instrument: Instrument) -> List<F64> {
  record(instrument, first_day().ground).map(pose => F64(pose.ink) / 10.0)
}

// The sample at which these values are highest during an event.
pub fn crest(values: [F64], event: Event) -> Int {
  var best: Int = event.start
  for sample in event.start..event.end {
    if values[sample] > values[best] { best = sample }
  }

  best
}

pub fn is_ground(color: TestColor) -> Bool { color.r > 190 and color.b < 150 }

// How much a legend says that the ground is enlarged.
pub fn stated_zoom(tab: BrowserTab, legend: Int) -> F64 {
  words = tab.texts(css(".key-ground"))[legend]
  words.cut_text("×").1?.to_float() else panic("the legend has no number")
}

// Each line of the sheet has six hours in 100 pixels of height, and its stops are 78 apart.
pub fn sheet_point(tab: BrowserTab, sample: Int, mm: F64) -> (F64, F64) {
  width = tab.bounding_box(css(".sheet")).width - 44.0
  (42.0 + width * F64(sample % 3600) / 3600.0, 100.0 * F64(sample / 3600) + 59.0 - mm * 39.0 / 25.0)
}

pub fn sheet_color(tab: BrowserTab, sample: Int, mm: F64) -> TestColor {
  (x, y) = sheet_point(tab, sample, mm)
  tab.color_at(css(".sheet"), x, y)
}

// The close-up has 4 pixels to a millimeter. It begins 20 minutes before an earthquake, or 25
// before a tram or footsteps, and ends 20 minutes after.
pub fn close_up_color(tab: BrowserTab, event: Event, sample: Int, mm: F64) -> TestColor {
  start = event.start - if event.kind.is_quake { 200 } else { 250 }
  across = F64(sample - start) / F64(event.end + 200 - start)
  x = across * tab.bounding_box(css(".close-up")).width
  tab.color_at(css(".close-up"), x, 110.0 - 4.0 * mm)
}

pub fn step_to(tab: BrowserTab, title: Str) {
  for _ in 0..12 {
    if tab.texts(css(".closer h3")) == [title] { return }
    tab.click("Next event")
  }

  panic("there's no such event")
}
