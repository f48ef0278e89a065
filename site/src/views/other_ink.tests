// The other run's ink, on the sheet and in the close-up.
import test_tabs { BrowserTab, TestColor, css }
import ../helpers { compare_with, is_ink, report_on, run_each, run_with }
import ../rules/parts { Instrument }
import ../samples { build_a, build_b, build_d, build_e }
import ./paper_helpers {
  close_up_color, crest, first_day, ink_of, is_ground, quake_of, sheet_color,
}

with test_tabs

// Both the band and its dots are bluer than they're red, and lighter than this run's ink and the
// outlines.
fn is_other_ink(color: TestColor) -> Bool {
  color.b > color.r + 15 and color.g > 100 and color.b > 120
}

// The sheet's color and the close-up's, at a point of the first day's earthquake.
fn both_colors(tab: BrowserTab, sample: Int, mm: F64) -> List<TestColor> {
  [sheet_color(tab, sample, mm), close_up_color(tab, quake_of(first_day()), sample, mm)]
}

test "the other run's ink is at the same scale, behind this one's, and goes with its legend" {
  set_time_limit(120s)
  small = Instrument { ..build_e, levers: [4, 4] }
  tab = report_on(build_b, :attic, 1)
  run_each(tab, [build_e, small])
  quake = quake_of(first_day())
  (own, other) = (ink_of(small), ink_of(build_e))
  top = crest(other, quake)
  expect tab.texts(css(".key-other")) == ["The other run's ink", "The other run's ink"]
  expect both_colors(tab, top, other[top]).all(is_other_ink)
  expect not both_colors(tab, top, other[top] + 1.8).any(is_other_ink)

  // Before the earthquake, the two pens are nearly still, and one line lies on the other.
  expect both_colors(tab, quake.start - 50, own[quake.start - 50])
    .all(color => is_ink(color) and color.g < 70)
  expect both_colors(tab, crest(own, quake), own[crest(own, quake)]).all(is_ink)

  for choice in [some(build_b), none] {
    compare_with(tab, choice)
    expect not both_colors(tab, top, other[top]).any(is_other_ink)
  }

  expect tab.count(css(".key-other")) == 0
}

test "the other run's ink goes no farther than the stops, and is dotted" {
  set_time_limit(120s)
  tab = report_on(build_d, :attic, 1)
  run_with(tab, build_e)
  (quake, other) = (quake_of(first_day()), ink_of(build_d))
  for side in [1.0, -1.0] {
    held = crest(other.map(mm => side * mm), quake) + 3
    expect other[held] == 25.0 * side and both_colors(tab, held, 24.6 * side).all(is_other_ink)
    expect not both_colors(tab, held, 25.4 * side).any(is_other_ink)
  }

  // Along the line, dark dots and the pale band take turns.
  wide = List.filled_by(100, i => quake.end + i).filter(sample => 8.0 < other[sample].abs() < 24.0)
  greens = wide.map(sample => close_up_color(tab, quake, sample, other[sample]).g)
  expect greens.count(green => green < 150) >= 3 and greens.count(green => green > 220) >= 3
}

test "in a tram's block of ink, the narrower of the ground and the other run shows on the wider" {
  set_time_limit(120s)
  (other, is_ground_narrower) =
    each((build_b, false), (Instrument { ..build_a, levers: [10, 10] }, true))
  tab = report_on(other, :attic, 1)
  run_with(tab, build_e)
  tram = first_day().timetable.events[6]
  middle = (tram.start + tram.end) / 2
  colors = List.filled_by(20, i => sheet_color(tab, middle + 2 * i, 3.0))
  expect (colors.count(is_ground) > 4) == is_ground_narrower
  expect (colors.count(is_other_ink) > 10) != is_ground_narrower
}
