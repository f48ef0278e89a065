import test_tabs { BrowserTab, css, role, wait }
import ../helpers { compare_with, open_workshop, run_day, run_each, run_with }
import ../samples { build_a, build_b, build_c, build_e }

with test_tabs

fn is_close_up_in_view(tab: BrowserTab) -> Bool {
  picture = tab.bounding_box(css(".close-up"))
  tab.bounding_box(css(".closer h3")).y >= 0.0 and picture.y + picture.height <= 640.0
}

test "choosing an event in the list opens its close-up and brings it into view, even again" {
  set_time_limit(120s)
  tab = open_workshop()
  tab.resize(each(360, 1280), 640)
  run_each(tab, [build_b, build_c])
  for _ in 0..2 {
    tab.focus("Footsteps at 22:23")
    expect not is_close_up_in_view(tab)
    tab.click("Tram at 20:39")
    wait(500ms)
    expect tab.texts(css(".closer h3")) == ["Tram at 20:39"] and is_close_up_in_view(tab)
    expect tab.is_focused(css("#closer"))
  }
}

test "anywhere in a row chooses its event, in any order, and the list marks the one that's open" {
  set_time_limit(120s)
  tab = open_workshop()
  run_day(tab)
  tab.click(role(:button, "Ink"))
  row = css("#report tbody tr", showing: "17:21")
  tab.point_at(row, tab.bounding_box(row).width - 20.0, 20.0)
  tab.pointer_down()
  tab.pointer_up()
  expect tab.texts(css(".closer h3")) == ["Tram at 17:21"]
  tab.click("Next event")
  expect tab.name_of(css("#report [aria-current=true]")) == "Footsteps at 19:34"
}

// How many of the list's badges have the colors for success, a warning and danger.
fn badge_colors(tab: BrowserTab) -> List<Int> {
  ["success", "warning", "danger"].map(color => tab.count(css("#report tbody .badge.{color}")))
}

test "a badge has a color for an earthquake that's caught, a false alarm or a miss" {
  set_time_limit(120s)
  tab = open_workshop()
  run_with(tab, build_a)
  expect badge_colors(tab) == [0, 4, 1]
  run_with(tab, build_e)
  compare_with(tab, none)
  expect badge_colors(tab) == [1, 0, 0]
}
