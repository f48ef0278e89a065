// When the background was widest, as the close-up says it and the sheet marks it.
import test_tabs { BrowserTab, TestColor, css, wait }
import ../helpers { close_up_words, report_on }
import ../rules/day { Day }
import ../rules/parts { Instrument }
import ../rules/pen { record }
import ../rules/places { Place, recipe }
import ../samples { build_b, firm_iron, pen_of, ringing_cannonball, ringing_iron }
import ./paper_helpers { sheet_color, sheet_point, step_to }

with test_tabs

// The sample and width of the first of the widest ink between events, from the bare ink alone.
fn widest_scribble(instrument: Instrument, day: Day) -> (Int, Int) {
  var swings = record(instrument, day.ground).map(pose => Int(pose.ink).abs())
  for event in day.timetable.events { swings[event.start..event.end].fill(0) }
  widest = swings.max() else 0
  (swings.find(widest) else 0, widest)
}

fn is_mark(color: TestColor) -> Bool { (color.r, color.g, color.b) == (0xa6, 0x25, 0xc4) }

// The mark is the only thing on the sheet that's both redder and bluer than it's green.
fn has_a_tint_of_the_mark(color: TestColor) -> Bool {
  color.r > color.g + 10 and color.b > color.g + 10
}

// The lines of the sheet that have the background's pointer under them, as far along as this
// sample.
fn lines_marked(tab: BrowserTab, sample: Int) -> List<Int> {
  [0, 1, 2, 3].filter(line => is_mark(sheet_color(tab, 3600 * line + sample % 3600, -28.0)))
}

pub fn expect_the_background(tab: BrowserTab, instrument: Instrument, day: Day) {
  (sample, width) = widest_scribble(instrument, day)
  time = "{(sample / 600).zero_pad(2)}:{(sample % 600 / 10).zero_pad(2)}"
  ending = close_up_words(tab).cut_text(" The day's background was widest at ").1
  if width > 10 {
    expect ending == "{time}, at {(F64(width) / 10.0).to_fixed(1)} mm."
    expect tab.texts(css(".key-widest")) == ["Where the background was widest, at {time}"]
    expect lines_marked(tab, sample) == [sample / 3600]
  } else {
    expect ending is none and tab.count(css(".key-widest")) == 0
    expect lines_marked(tab, sample).is_empty()
  }
}

test "a miss that's blamed on later scribble says when that came, as every other event does" {
  set_time_limit(120s)
  tab = report_on(ringing_iron, :fault, 10)
  expect tab.texts(css(".closer h3")) == ["Local earthquake at 11:45"]
  expect close_up_words(tab)
    == "The ink reached 6.9 mm. Standing clear of the background took 75.0 mm, which is beyond the stops. The day's background was widest at 19:21, at 25.0 mm."
  for _ in 0..10 {
    tab.click("Next event")
    expect close_up_words(tab).ends_with(". The day's background was widest at 19:21, at 25.0 mm.")
  }
}

test "of many swings to the stop between events, the close-up gives the first" {
  set_time_limit(120s)
  tab = report_on(ringing_cannonball, :tramway, 12)
  step_to(tab, "Tram at 04:19")
  expect tab.texts(css(".closer .badge")) == ["Correctly ignored"]
  expect close_up_words(tab).starts_with("The ink was cut off by the stop at 25.0 mm.")
  expect close_up_words(tab)
    .ends_with("neither. The day's background was widest at 03:44, at 25.0 mm.")
}

test "the sea's swell is a background with a time too" {
  set_time_limit(120s)
  tab = report_on(pen_of(:anvil, :firm, :medium, [8, 7], :cord), :lighthouse, 1)
  expect tab.texts(css(".closer h3")) == ["Local earthquake at 01:21"]
  expect close_up_words(tab).ends_with(". The day's background was widest at 00:40, at 2.3 mm.")
}

test "a background of 1.0 mm has no sentence, mark or legend entry" {
  set_time_limit(120s)
  (instrument, place) = each((build_b, Place.attic), (firm_iron, Place.fault))
  tab = report_on(instrument, place, 1)
  expect tab.has_text(css("#report"), "scribble stayed within 1.0 mm")
  expect_the_background(tab, instrument, Day(recipe(place), 1))
}

test "the sheet marks 19:21 on its last line, with or without the overlay, and on a phone" {
  set_time_limit(120s)
  tab = report_on(ringing_iron, :fault, 10)
  tab.resize(each(1280, 360), 800, pixel_ratio: 2.0)
  wait(500ms)
  sample = 19 * 600 + 215
  for _ in 0..2 {
    expect lines_marked(tab, sample) == [3]
    expect lines_marked(tab, sample - 100).is_empty() and lines_marked(tab, sample + 100).is_empty()
    expect tab.texts(css(".key-widest")) == ["Where the background was widest, at 19:21"]
    tab.click("Overlay the true ground motion")
  }
}

test "the mark leaves the ink in sight, and keeps out of the labels above and below it" {
  set_time_limit(120s)
  swaying = pen_of(:anvil, :firm, :medium, [8, 7], :cord)
  tab = report_on(swaying, :lighthouse, 1)
  tab.resize(each(1280, 360), 800, pixel_ratio: 2.0)
  tab.click("Overlay the true ground motion")
  day = Day(recipe(:lighthouse), 1)
  sample = widest_scribble(swaying, day).0
  mm = F64(record(swaying, day.ground)[sample].ink) / 10.0
  expect sheet_color(tab, sample, mm) == TestColor { r: 0x1c, g: 0x21, b: 0x50, a: 255 }

  // A label takes up the pixels from 6 to 18 of its line's 100.
  x = sheet_point(tab, sample, 0.0).0
  heights = [6.0, 12.0, 18.0, 22.0, 96.0, 105.0, 106.0, 112.0, 118.0]
  expect heights.filter(y => has_a_tint_of_the_mark(tab.color_at(css(".sheet"), x, y)))
    == [22.0, 96.0, 105.0]
}
