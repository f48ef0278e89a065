import test_tabs { BrowserTab, css }
import ../helpers { build_good_pen, go_to, open_workshop, run_day }
import ../rules/day { Day }
import ../rules/places { recipe }

with test_tabs

const ink = (0x1c, 0x21, 0x50)
const blue = (0x18, 0x78, 0xc8)
const green = (0x1d, 0x74, 0x42)

// The chart spans 0.12 to 12 shakes a second, and has 60 pixels for each factor of ten above ×0.3.
fn chart_color(tab: BrowserTab, hertz: F64, times: F64) -> (Int, Int, Int) {
  x = 46.0 + (tab.bounding_box(css(".chart")).width - 48.0) * (hertz / 0.12).log10() / 2.0
  color = tab.color_at(css(".chart"), x, 264.0 - 60.0 * (times / 0.3).log10())
  (color.r, color.g, color.b)
}

// These figures were worked out separately, from the transfer function of 8 kg on 160 N/m with a
// drag of 35 N s/m, levers of ×40 and a link of 1.6 Hz. Those that are as drawn agree with the
// paper, where the earthquake has 9.3 mm for 0.217, and a tram about 0.3 mm for 0.15.
test "the chart and its figures are of the pen that ran, even after its parts are changed" {
  set_time_limit(120s)
  tab = open_workshop()
  build_good_pen(tab)
  run_day(tab)
  expect tab.count(css(".key-bench")) == 0
  tab.click("Stiff")
  expect tab.count(css(".key-bench")) == 1

  expect tab.texts(css(".bands .times"))
    == ["Faint ×3", "Faint ×14", "Magnified ×42", "Magnified ×26", "Faint ×6", "Missed"]
  expect tab.texts(css(".bands .source"))
    == ["by the curve", "by the curve", "as drawn", "by the curve", "as drawn", "as drawn"]
  expect tab.texts(css(".wanted dt")) == ["Regional earthquake"]
  expect chart_color(tab, 0.4, 14.4) == ink and chart_color(tab, 1.8, 27.0) == ink
  expect chart_color(tab, 1.8, 40.0) != ink

  // With 1600 N/m the curve would be down here. It's dashed, so one point might fall in a gap.
  stiffer = [(0.6, 3.03), (0.61, 3.13), (0.62, 3.24)]
  expect stiffer.any(((hertz, times)) => chart_color(tab, hertz, times) == blue)

  // The earthquake, at about 0.9 a second, was drawn near the curve.
  quakes = Day(recipe(:attic), 1).timetable.events.filter(event => event.kind.is_quake)
  expect chart_color(tab, quakes[0].hertz, 44.6) == green
}

// 25 kg on 1600 N/m bounces 1.273 times a second, and with no oil that speed is magnified 1000
// times. Levers of ×5 and a rubber link, which passes 29% of it, make that 1450.
test "the curve goes right up the narrow peak of a weight with no oil" {
  set_time_limit(120s)
  tab = open_workshop()
  tab.resize(1280, 800, pixel_ratio: 2.0)
  for part in ["Anvil", "Rubber", "Remove a lever"] { tab.click(part) }
  run_day(tab)
  expect chart_color(tab, 1.273, 1380.0) == ink and chart_color(tab, 1.273, 1600.0) != ink
}

test "a speed that friction kept off the paper is listed as missed" {
  set_time_limit(120s)
  tab = open_workshop()
  go_to(tab, "Observatory")
  for part in ["Limp", "Add a lever"] { tab.click(part) }
  for lever in 1..=3 { tab.type("Lever {lever}", "10") }
  run_day(tab)
  quakes = tab.texts(css("#report tbody tr", showing: "Distant"))
  expect quakes.size == 2 and quakes.all(row => row.ends_with("Missed"))
  expect tab.texts(css(".wanted .times")) == ["Missed"]
}
