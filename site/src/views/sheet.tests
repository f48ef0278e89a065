import test_tabs { css }
import ../helpers { is_ink, report_on }
import ../samples { good_pen }
import ./paper_helpers {
  crest, first_day, ink_of, is_ground, quake_of, sheet_color, sheet_point, stated_zoom, title_of,
}

with test_tabs

test "the sheet has the ink at its true size, under the ground at the size that the legend gives" {
  set_time_limit(120s)
  tab = report_on(good_pen, :attic, 1)
  day = first_day()
  ground_crest = crest(day.ground, quake_of(day))
  ground_mm = day.ground[ground_crest] / 1000.0 * stated_zoom(tab, 0)
  expect is_ground(sheet_color(tab, ground_crest, ground_mm - 0.2))
  expect not is_ground(sheet_color(tab, ground_crest, ground_mm + 1.2))

  tab.click("Overlay the true ground motion")
  expect not is_ground(sheet_color(tab, ground_crest, ground_mm - 0.2))
  ink = ink_of(good_pen)
  ink_crest = crest(ink, quake_of(day))
  expect ink[ink_crest] > 5.0 and is_ink(sheet_color(tab, ink_crest, ink[ink_crest]))
  expect not is_ink(sheet_color(tab, ink_crest, ink[ink_crest] + 1.2))
}

test "an event is chosen by a click on the sheet, or by stepping round the day" {
  set_time_limit(120s)
  tab = report_on(good_pen, :attic, 1)
  listed = first_day().timetable.events
  titles = listed.map(title_of)
  for sample in [listed[7].start + 50, listed[0].start - 100] {
    (x, y) = sheet_point(tab, sample, 0.0)
    tab.point_at(css(".sheet"), x, y)
    tab.pointer_down()
    tab.pointer_up()

    // The second click is in a lull, and changes nothing.
    expect tab.texts(css(".closer h3")) == [titles[7]]
  }

  tab.click("Next event")
  expect tab.texts(css(".closer h3")) == [titles[0]]
  tab.click("Previous event")
  tab.click("Previous event")
  expect tab.texts(css(".closer h3")) == [titles[6]]
}
