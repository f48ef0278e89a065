import test_tabs { BrowserTab, TestColor, css, wait }
import ../helpers {
  build_good_pen, close_up_words, compare_with, is_ink, open_workshop, report_on, run_day, run_each,
  run_with,
}
import ../rules/day { Day, DayNumber }
import ../rules/events { Event }
import ../rules/parts { Instrument, first_try }
import ../rules/pen { record }
import ../rules/places { Place, recipe }
import ../samples {
  build_a, build_b, build_d, build_e, entry_of, firm_iron, good_pen, pen_of, ringing_cannonball,
  ringing_iron, soft_iron,
}

with test_tabs

// A dense screen gives even a thin line some pixels of its own color.
fn open_report() -> BrowserTab {
  tab = open_workshop()
  build_good_pen(tab)
  tab.resize(1280, 800, pixel_ratio: 2.0)
  run_day(tab)
  tab
}

fn first_day() -> Day { Day(recipe(:attic), 1) }

// The sample at which these values are highest during an event.
fn crest(values: [F64], event: Event) -> Int {
  var best: Int = event.start
  for sample in event.start..event.end {
    if values[sample] > values[best] { best = sample }
  }

  best
}

fn quake_of(day: Day) -> Event {
  day.timetable.events.first_where(event => event.kind.is_quake) else panic("there's no earthquake")
}

fn ink_in_mm(day: Day) -> List<F64> {
  record(good_pen, day.ground).map(pose => F64(pose.ink) / 10.0)
}

fn is_ground(color: TestColor) -> Bool { color.r > 190 and color.b < 150 }

// How much a legend says that the ground is enlarged.
fn stated_zoom(tab: BrowserTab, legend: Int) -> F64 {
  words = tab.texts(css(".key-ground"))[legend]
  words.cut_text("×").1?.to_float() else panic("the legend has no number")
}

// Each line of the sheet has six hours in 100 pixels of height, and its stops are 78 apart.
fn sheet_point(tab: BrowserTab, sample: Int, mm: F64) -> (F64, F64) {
  width = tab.bounding_box(css(".sheet")).width - 44.0
  (42.0 + width * F64(sample % 3600) / 3600.0, 100.0 * F64(sample / 3600) + 59.0 - mm * 39.0 / 25.0)
}

fn sheet_color(tab: BrowserTab, sample: Int, mm: F64) -> TestColor {
  (x, y) = sheet_point(tab, sample, mm)
  tab.color_at(css(".sheet"), x, y)
}

test "the sheet has the ink at its true size, under the ground at the size that the legend gives" {
  set_time_limit(120s)
  tab = open_report()
  day = first_day()
  ground_crest = crest(day.ground, quake_of(day))
  ground_mm = day.ground[ground_crest] / 1000.0 * stated_zoom(tab, 0)
  expect is_ground(sheet_color(tab, ground_crest, ground_mm - 0.2))
  expect not is_ground(sheet_color(tab, ground_crest, ground_mm + 1.2))

  tab.click("Overlay the true ground motion")
  expect not is_ground(sheet_color(tab, ground_crest, ground_mm - 0.2))
  ink = ink_in_mm(day)
  ink_crest = crest(ink, quake_of(day))
  expect ink[ink_crest] > 5.0 and is_ink(sheet_color(tab, ink_crest, ink[ink_crest]))
  expect not is_ink(sheet_color(tab, ink_crest, ink[ink_crest] + 1.2))
}

// The close-up has two seconds on either side of the event, at 4 pixels to a millimeter.
fn close_up_color(tab: BrowserTab, event: Event, sample: Int, mm: F64) -> TestColor {
  across = F64(sample - event.start + 200) / F64(event.end - event.start + 400)
  tab.color_at(
    css(".close-up"),
    across * tab.bounding_box(css(".close-up")).width,
    110.0 - 4.0 * mm,
  )
}

test "the close-up has the earthquake's ink and ground, the background, the line to reach and the stops" {
  set_time_limit(120s)
  tab = open_report()
  day = first_day()
  quake = quake_of(day)
  ink = ink_in_mm(day)
  ink_crest = crest(ink, quake)
  expect is_ink(close_up_color(tab, quake, ink_crest, ink[ink_crest]))
  expect not is_ink(close_up_color(tab, quake, ink_crest, ink[ink_crest] + 0.6))

  // This earthquake's widest swing is downward.
  depth = -(ink[quake.start..quake.end].min() else 0.0)
  expect depth > ink[ink_crest]
  expect tab.has_text(css(".closer"), "The ink reached {depth.to_fixed(1)} mm.")

  ground_crest = crest(day.ground, quake)
  ground_mm = day.ground[ground_crest] / 1000.0 * stated_zoom(tab, 1)
  expect is_ground(close_up_color(tab, quake, ground_crest, ground_mm))

  edge = quake.start - 198
  reds = [0.8, 1.4, 3.0, -3.0, 25.0, -25.0].map(mm => close_up_color(tab, quake, edge, mm).r)
  expect reds == [0xd5, 0xfb, 0x1d, 0x1d, 0xb3, 0xb3]
}

test "an event is chosen by a click on the sheet, or by stepping round the day" {
  set_time_limit(120s)
  tab = open_report()
  listed = first_day().timetable.events
  titles = listed.map(event => "{event.kind.label} at {clock_time(event.start)}")
  for sample in [listed[7].start + 50, listed[0].start - 100] {
    (x, y) = sheet_point(tab, sample, 0.0)
    tab.point_at(css(".sheet"), x, y)
    tab.pointer_down()
    tab.pointer_up()

    // The second click is in a lull, and changes nothing.
    expect tab.texts(css(".closer h3")) == [titles[7]]
  }

  tab.click("Next event")
  expect tab.texts(css(".closer h3")) == [titles[0]]
  tab.click("Previous event")
  tab.click("Previous event")
  expect tab.texts(css(".closer h3")) == [titles[6]]
}

test "the close-up says when the stop cut the ink off, and when nothing could have been caught" {
  entry = entry_of(:regional, :missed, 250)
  expect explain(entry, 252, false)
    == "The ink was cut off by the stop at 25.0 mm. Standing clear of the background took 25.2 mm, which is beyond the stops."
}

// The close-up of a tram or footsteps begins 25 minutes before it.
fn alarm_close_up_red(tab: BrowserTab, event: Event, sample: Int, mm: F64) -> Int {
  across = F64(sample - event.start + 250) / F64(event.end - event.start + 450)
  x = across * tab.bounding_box(css(".close-up")).width
  tab.color_at(css(".close-up"), x, 110.0 - 4.0 * mm).r
}

test "the close-up of a tram or footsteps has the ink before it, and the line for a false alarm" {
  set_time_limit(120s)
  tab = open_workshop()
  tab.resize(1280, 800, pixel_ratio: 2.0)
  tab.type("Day", "2")
  run_day(tab)
  [tram, footsteps, ..] = Day(recipe(:attic), 2).timetable.events else panic("too few events")
  while tab.texts(css(".closer h3")) != ["Tram at 03:08"] { tab.click("Next event") }
  expect tab.texts(css(".closer .badge")) == ["Caught: false alarm"]
  expect tab.has_text(css(".closer"), "counting as loud took 10.0 mm. Either makes a false alarm.")
  expect tab.texts(css(".key-threshold")) == ["A false alarm from here"]
  expect [10.0, -10.0].all(mm => alarm_close_up_red(tab, tram, tram.start - 248, mm) == 0x1d)

  tab.click("Next event")
  ink = record(first_try, Day(recipe(:attic), 2).ground).map(pose => F64(pose.ink).abs() / 10.0)
  before = ink[footsteps.start - 250..footsteps.start].max() else 0.0
  expect tab.texts(css(".closer .badge")) == ["Correctly ignored"]
  expect tab.has_text(
    css(".closer"),
    "With {before.to_fixed(1)} mm of ink in the 25 minutes before",
  )
  expect tab.has_text(css(".closer"), "loud took {(3.0 * before).to_fixed(1)} mm, which is beyond")
  expect tab.has_text(css(".closer"), "It did neither.") and tab.count(css(".key-threshold")) == 0
  expect alarm_close_up_red(tab, footsteps, footsteps.start - 5, before - 0.5) == 0xa9
  expect alarm_close_up_red(tab, footsteps, footsteps.start - 5, before + 1.0) != 0xa9
  expect alarm_close_up_red(tab, footsteps, footsteps.start + 5, before - 0.5) != 0xa9
}

// The events of a day that the sheet has outlined. The outline fills the pixel just under the lower
// stop, where ink at the stop covers less than half.
fn outlined(tab: BrowserTab, day: Day) -> List<Text> {
  day.timetable.events
    .filter(event => sheet_color(tab, (event.start + event.end) / 2, -25.5).g < 130)
    .map(event => "{event.kind.label} at {clock_time(event.start)}")
}

test "the close-up opens on the loudest false alarm, which the hint names, and can go on from it" {
  set_time_limit(120s)
  tab = report_on(build_b, :attic, 1)
  expect tab.has_text(css(".advice"), "The tram at 20:39 drew 7.7 mm")
  expect tab.texts(css(".closer h3")) == ["Tram at 20:39"]
  expect tab.has_text(css(".closer"), "The ink reached 7.7 mm.")
  expect outlined(tab, first_day()) == ["Tram at 20:39"]
  tab.click("Next event")
  expect tab.texts(css(".closer h3")) == ["Footsteps at 22:23"]
  expect outlined(tab, first_day()) == ["Footsteps at 22:23"]
}

test "the close-up opens on the faintest miss, which the hint names" {
  set_time_limit(120s)
  tab = report_on(pen_of(:cannonball, :firm, :medium, [7, 5], :cord), :dance_hall, 1)
  misses = tab.texts(css("#report tbody tr", showing: "Missed"))
  expect misses.size == 2
  expect misses[0].starts_with("08:47") and misses[0].ends_with(" 2.7 mm Missed")
  expect tab.has_text(css(".advice"), "The local earthquake at 12:51 drew 2.5 mm")
  expect tab.texts(css(".closer h3")) == ["Local earthquake at 12:51"]
  expect outlined(tab, Day(recipe(:dance_hall), 1)) == ["Local earthquake at 12:51"]
}

test "the close-up opens on a swing at the stop, or on a clean record's first earthquake" {
  set_time_limit(120s)
  (instrument, advice, title) = each(
    (soft_iron, "at 11:51 drove the pen into its stop", "Regional earthquake at 11:51"),
    (firm_iron, "A clean record", "Local earthquake at 00:49"),
  )
  tab = report_on(instrument, :fault, 1)
  expect tab.has_text(css(".advice"), advice) and tab.texts(css(".closer h3")) == [title]
  expect outlined(tab, Day(recipe(:fault), 1)) == [title]
}

fn step_to(tab: BrowserTab, title: Str) {
  for _ in 0..12 {
    if tab.texts(css(".closer h3")) == [title] { return }
    tab.click("Next event")
  }

  panic("there's no such event")
}

test "a miss that's blamed on later scribble says when that came, as every other event does" {
  set_time_limit(120s)
  tab = report_on(ringing_iron, :fault, 10)
  expect tab.texts(css(".closer h3")) == ["Local earthquake at 11:45"]
  expect close_up_words(tab)
    == "The ink reached 6.9 mm. Standing clear of the background took 75.0 mm, which is beyond the stops. The day's background was widest at 19:21, at 25.0 mm."
  for _ in 0..10 {
    tab.click("Next event")
    expect close_up_words(tab).ends_with(". The day's background was widest at 19:21, at 25.0 mm.")
  }
}

test "of many swings to the stop between events, the close-up gives the first" {
  set_time_limit(120s)
  tab = report_on(ringing_cannonball, :tramway, 12)
  step_to(tab, "Tram at 04:19")
  expect tab.texts(css(".closer .badge")) == ["Correctly ignored"]
  expect close_up_words(tab).starts_with("The ink was cut off by the stop at 25.0 mm.")
  expect close_up_words(tab)
    .ends_with("neither. The day's background was widest at 03:44, at 25.0 mm.")
}

test "the sea's swell is a background with a time too" {
  set_time_limit(120s)
  tab = report_on(pen_of(:anvil, :firm, :medium, [8, 7], :cord), :lighthouse, 1)
  expect tab.texts(css(".closer h3")) == ["Local earthquake at 01:21"]
  expect close_up_words(tab).ends_with(". The day's background was widest at 00:40, at 2.3 mm.")
}

// The sample and width of the first of the widest ink between events, from the bare ink alone.
fn widest_scribble(instrument: Instrument, day: Day) -> (Int, Int) {
  var swings = record(instrument, day.ground).map(pose => Int(pose.ink).abs())
  for event in day.timetable.events { swings[event.start..event.end].fill(0) }
  widest = swings.max() else 0
  (swings.find(widest) else 0, widest)
}

fn is_mark(color: TestColor) -> Bool { (color.r, color.g, color.b) == (0xa6, 0x25, 0xc4) }

// The lines of the sheet that have the background's pointer under them, as far along as this
// sample.
fn lines_marked(tab: BrowserTab, sample: Int) -> List<Int> {
  [0, 1, 2, 3].filter(line => is_mark(sheet_color(tab, 3600 * line + sample % 3600, -28.0)))
}

fn expect_the_advices_event(tab: BrowserTab, day: Day) {
  [advice] = tab.texts(css(".advice")) else panic("there's no advice")
  [title] = tab.texts(css(".closer h3")) else panic("there's no close-up")
  expect if advice.starts_with("A clean record.") {
    title == "{quake_of(day).kind.label} at {clock_time(quake_of(day).start)}"
  } else {
    advice.starts_with("The {title.lower_ascii()} ")
  }

  expect outlined(tab, day) == [title]
}

fn expect_the_background(tab: BrowserTab, instrument: Instrument, day: Day) {
  (sample, width) = widest_scribble(instrument, day)
  time = "{(sample / 600).zero_pad(2)}:{(sample % 600 / 10).zero_pad(2)}"
  ending = close_up_words(tab).cut_text(" The day's background was widest at ").1
  if width > 10 {
    expect ending == "{time}, at {(F64(width) / 10.0).to_fixed(1)} mm."
    expect tab.texts(css(".key-widest")) == ["Where the background was widest, at {time}"]
    expect lines_marked(tab, sample) == [sample / 3600]
  } else {
    expect ending is none and tab.count(css(".key-widest")) == 0
    expect lines_marked(tab, sample).is_empty()
  }
}

test "whatever is built, the paper opens on the advice's event, and shows where the background was" (
  instrument: Instrument,
  place: Place,
  number: DayNumber,
) {
  set_time_limit(120s)
  tab = report_on(instrument, place, number)
  day = Day(recipe(place), number)
  expect_the_advices_event(tab, day)
  expect_the_background(tab, instrument, day)
}

test "a background of 1.0 mm has no sentence, mark or legend entry" {
  set_time_limit(120s)
  (instrument, place) = each((build_b, Place.attic), (firm_iron, Place.fault))
  tab = report_on(instrument, place, 1)
  expect tab.has_text(css("#report"), "scribble stayed within 1.0 mm")
  expect_the_background(tab, instrument, Day(recipe(place), 1))
}

test "the sheet marks 19:21 on its last line, with or without the overlay, and on a phone" {
  set_time_limit(120s)
  tab = report_on(ringing_iron, :fault, 10)
  tab.resize(each(1280, 360), 800, pixel_ratio: 2.0)
  wait(500ms)
  sample = 19 * 600 + 215
  for _ in 0..2 {
    expect lines_marked(tab, sample) == [3]
    expect lines_marked(tab, sample - 100).is_empty() and lines_marked(tab, sample + 100).is_empty()
    expect tab.texts(css(".key-widest")) == ["Where the background was widest, at 19:21"]
    tab.click("Overlay the true ground motion")
  }
}

// The mark is the only thing on the sheet that's both redder and bluer than it's green.
fn has_a_tint_of_the_mark(color: TestColor) -> Bool {
  color.r > color.g + 10 and color.b > color.g + 10
}

test "the mark leaves the ink in sight, and keeps out of the labels above and below it" {
  set_time_limit(120s)
  swaying = pen_of(:anvil, :firm, :medium, [8, 7], :cord)
  tab = report_on(swaying, :lighthouse, 1)
  tab.resize(each(1280, 360), 800, pixel_ratio: 2.0)
  tab.click("Overlay the true ground motion")
  day = Day(recipe(:lighthouse), 1)
  sample = widest_scribble(swaying, day).0
  mm = F64(record(swaying, day.ground)[sample].ink) / 10.0
  expect sheet_color(tab, sample, mm) == TestColor { r: 0x1c, g: 0x21, b: 0x50, a: 255 }

  // A label takes up the pixels from 6 to 18 of its line's 100.
  x = sheet_point(tab, sample, 0.0).0
  heights = [6.0, 12.0, 18.0, 22.0, 96.0, 105.0, 106.0, 112.0, 118.0]
  expect heights.filter(y => has_a_tint_of_the_mark(tab.color_at(css(".sheet"), x, y)))
    == [22.0, 96.0, 105.0]
}

// Both the band and its dots are bluer than they're red, and lighter than this run's ink and the
// outlines.
fn is_other_ink(color: TestColor) -> Bool {
  color.b > color.r + 15 and color.g > 100 and color.b > 120
}

fn ink_of(instrument: Instrument) -> List<F64> {
  record(instrument, first_day().ground).map(pose => F64(pose.ink) / 10.0)
}

test "the other run's ink is at the same scale, behind this one's, and goes with its legend" {
  set_time_limit(120s)
  small = Instrument { ..build_e, levers: [4, 4] }
  tab = report_on(build_b, :attic, 1)
  run_each(tab, [build_e, small])
  quake = quake_of(first_day())
  (own, other) = (ink_of(small), ink_of(build_e))
  top = crest(other, quake)
  expect tab.texts(css(".key-other")) == ["The other run's ink", "The other run's ink"]
  expect both_colors(tab, top, other[top]).all(is_other_ink)
  expect not both_colors(tab, top, other[top] + 1.8).any(is_other_ink)

  // Before the earthquake, the two pens are nearly still, and one line lies on the other.
  expect both_colors(tab, quake.start - 50, own[quake.start - 50])
    .all(color => is_ink(color) and color.g < 70)
  expect both_colors(tab, crest(own, quake), own[crest(own, quake)]).all(is_ink)

  for choice in [some(build_b), none] {
    compare_with(tab, choice)
    expect not both_colors(tab, top, other[top]).any(is_other_ink)
  }

  expect tab.count(css(".key-other")) == 0
}

// The sheet's color and the close-up's, at a point of the first day's earthquake.
fn both_colors(tab: BrowserTab, sample: Int, mm: F64) -> List<TestColor> {
  [sheet_color(tab, sample, mm), close_up_color(tab, quake_of(first_day()), sample, mm)]
}

test "the other run's ink goes no farther than the stops, and is dotted" {
  set_time_limit(120s)
  tab = report_on(build_d, :attic, 1)
  run_with(tab, build_e)
  (quake, other) = (quake_of(first_day()), ink_of(build_d))
  for side in [1.0, -1.0] {
    held = crest(other.map(mm => side * mm), quake) + 3
    expect other[held] == 25.0 * side and both_colors(tab, held, 24.6 * side).all(is_other_ink)
    expect not both_colors(tab, held, 25.4 * side).any(is_other_ink)
  }

  // Along the line, dark dots and the pale band take turns.
  wide = List.filled_by(100, i => quake.end + i).filter(sample => 8.0 < other[sample].abs() < 24.0)
  greens = wide.map(sample => close_up_color(tab, quake, sample, other[sample]).g)
  expect greens.count(green => green < 150) >= 3 and greens.count(green => green > 220) >= 3
}

test "in a tram's block of ink, the narrower of the ground and the other run shows on the wider" {
  set_time_limit(120s)
  (other, is_ground_narrower) =
    each((build_b, false), (Instrument { ..build_a, levers: [10, 10] }, true))
  tab = report_on(other, :attic, 1)
  run_with(tab, build_e)
  tram = first_day().timetable.events[6]
  middle = (tram.start + tram.end) / 2
  colors = List.filled_by(20, i => sheet_color(tab, middle + 2 * i, 3.0))
  expect (colors.count(is_ground) > 4) == is_ground_narrower
  expect (colors.count(is_other_ink) > 10) != is_ground_narrower
}
