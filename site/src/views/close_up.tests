import test_tabs { css }
import ../helpers { is_ink, report_on }
import ../rules/day { Day }
import ../rules/parts { first_try }
import ../rules/pen { record }
import ../rules/places { recipe }
import ../samples { entry_of, good_pen }
import ./paper_helpers {
  close_up_color, crest, first_day, ink_of, is_ground, quake_of, stated_zoom, step_to,
}

with test_tabs

test "the close-up has the earthquake's ink and ground, the background, the line to reach and the stops" {
  set_time_limit(120s)
  tab = report_on(good_pen, :attic, 1)
  day = first_day()
  quake = quake_of(day)
  ink = ink_of(good_pen)
  ink_crest = crest(ink, quake)
  expect is_ink(close_up_color(tab, quake, ink_crest, ink[ink_crest]))
  expect not is_ink(close_up_color(tab, quake, ink_crest, ink[ink_crest] + 0.6))

  // This earthquake's widest swing is downward.
  depth = -(ink[quake.start..quake.end].min() else 0.0)
  expect depth > ink[ink_crest]
  expect tab.has_text(css(".closer"), "The ink reached {depth.to_fixed(1)} mm.")

  ground_crest = crest(day.ground, quake)
  ground_mm = day.ground[ground_crest] / 1000.0 * stated_zoom(tab, 1)
  expect is_ground(close_up_color(tab, quake, ground_crest, ground_mm))

  edge = quake.start - 198
  reds = [0.8, 1.4, 3.0, -3.0, 25.0, -25.0].map(mm => close_up_color(tab, quake, edge, mm).r)
  expect reds == [0xd5, 0xfb, 0x1d, 0x1d, 0xb3, 0xb3]
}

test "the close-up says when the stop cut the ink off, and when nothing could have been caught" {
  entry = entry_of(:regional, :missed, 250)
  expect explain(entry, 252, false)
    == "The ink was cut off by the stop at 25.0 mm. Standing clear of the background took 25.2 mm, which is beyond the stops."
}

test "the close-up of a tram or footsteps has the ink before it, and the line for a false alarm" {
  set_time_limit(120s)
  tab = report_on(first_try, :attic, 2)
  [tram, footsteps, ..] = Day(recipe(:attic), 2).timetable.events else panic("too few events")
  step_to(tab, "Tram at 03:08")
  expect tab.texts(css(".closer .badge")) == ["Caught: false alarm"]
  expect tab.has_text(css(".closer"), "counting as loud took 10.0 mm. Either makes a false alarm.")
  expect tab.texts(css(".key-threshold")) == ["A false alarm from here"]
  expect [10.0, -10.0].all(mm => close_up_color(tab, tram, tram.start - 248, mm).r == 0x1d)

  tab.click("Next event")
  ink = record(first_try, Day(recipe(:attic), 2).ground).map(pose => F64(pose.ink).abs() / 10.0)
  before = ink[footsteps.start - 250..footsteps.start].max() else 0.0
  expect tab.texts(css(".closer .badge")) == ["Correctly ignored"]
  expect tab.has_text(
    css(".closer"),
    "With {before.to_fixed(1)} mm of ink in the 25 minutes before",
  )
  expect tab.has_text(css(".closer"), "loud took {(3.0 * before).to_fixed(1)} mm, which is beyond")
  expect tab.has_text(css(".closer"), "It did neither.") and tab.count(css(".key-threshold")) == 0
  expect close_up_color(tab, footsteps, footsteps.start - 5, before - 0.5).r == 0xa9
  expect close_up_color(tab, footsteps, footsteps.start - 5, before + 1.0).r != 0xa9
  expect close_up_color(tab, footsteps, footsteps.start + 5, before - 0.5).r != 0xa9
}
