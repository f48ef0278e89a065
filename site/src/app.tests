import test_tabs { BrowserTab, css, wait }
import ./helpers { open_workshop, run_day, scene_color }

with test_tabs

test "the instrument on the table has the link that's fitted" {
  tab = open_workshop()
  rod = scene_color(tab, 596.0, 320.0)
  expect (rod.r, rod.g, rod.b) == (0xc5, 0xce, 0xd4)
  tab.click("Rubber")
  expect scene_color(tab, 596.0, 320.0) != rod
}

fn is_in_view(tab: BrowserTab, selector: Str) -> Bool {
  -1.0 <= tab.bounding_box(css(selector)).y < 400.0
}

test "the page fits its window, and shows the table for a run and the report after it" {
  set_time_limit(120s)
  tab = open_workshop()
  tab.resize(each(360, 1280), 720)
  run_day(tab)
  expect is_in_view(tab, "#report") and not tab.overflows_horizontally(css("html"))
  tab.click("Run the day")
  wait(500ms)
  expect is_in_view(tab, "#table")
}

test "the help gives the rules' numbers" {
  tab = open_workshop()
  tab.click("How it works")
  for words in ["at least 1.0 mm", "reaches 3 times", "25.0 mm to each side"] {
    expect tab.has_text(css("dialog"), words)
  }

  expect tab.has_text(css("dialog"), "both 10.0 mm and 3 times the widest ink in the 25 minutes")
  tab.click("Got it")
  expect tab.count(css("dialog")) == 0
}

test "clicking about at random breaks nothing" {
  set_time_limit(180s)
  open_workshop().run_random_steps(40)
}
