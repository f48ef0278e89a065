import test_tabs { BrowserTab, css, role, wait }
import ./helpers {
  fit_button, is_in_view, open_button, open_workshop, run_day, run_each, scene_color, tab_to,
}
import ./samples { build_b, build_c }

with test_tabs

test "the example in README.md runs as shown" {
  set_time_limit(120s)
  tab = open_workshop()
  run_day(tab)
  expect tab.texts(css("#report h2")) == ["Caught 0 of 1 earthquake, with 4 false alarms"]
  expect tab.texts(css(".advice"))[0].ends_with("Try a softer spring: Soft.")

  for part in ["Cannonball", "Soft", "Olive oil", "Cord"] { tab.click(part) }
  tab.type("Lever 1", "8")
  tab.type("Lever 2", "6")
  run_day(tab)
  expect tab.texts(css("#report h2")) == ["Caught 1 of 1 earthquake, with no false alarms"]
  expect tab.count(css(".goals .earned")) == 3 and tab.count(css("#notebook tbody tr")) == 2
  expect tab.texts(css(".shifts")) == ["Events: 5 better, 0 worse."]
  tab.click("Next: Tram street")
  expect tab.texts(css("[aria-selected=true] .place-name")) == ["Tram street"]
}

test "the instrument on the table has the link that's fitted" {
  tab = open_workshop()
  rod = scene_color(tab, 596.0, 320.0)
  expect (rod.r, rod.g, rod.b) == (0xc5, 0xce, 0xd4)
  tab.click("Rubber")
  expect scene_color(tab, 596.0, 320.0) != rod
}

test "the page fits its window, and shows the table for a run and the report after it" {
  set_time_limit(120s)
  tab = open_workshop()
  tab.resize(each(360, 1280), 720)
  run_day(tab)
  expect is_in_view(tab, "#report") and not tab.overflows_horizontally(css("html"))
  tab.click("Run the day")
  wait(500ms)
  expect is_in_view(tab, "#table")
}

test "the help gives the rules' numbers" {
  tab = open_workshop()
  tab.click("How it works")
  for words in ["at least 1.0 mm", "reaches 3 times", "25.0 mm to each side"] {
    expect tab.has_text(css("dialog"), words)
  }

  expect tab.has_text(css("dialog"), "both 10.0 mm and 3 times the widest ink in the 25 minutes")
  expect tab.has_text(css("dialog"), "It keeps 12 lines")
    and tab.has_text(css("dialog"), "compares the two runs")
  expect tab.has_text(css("dialog"), "Clear earlier attempts leaves just each day's latest line")
  tab.click("Got it")
  expect tab.count(css("dialog")) == 0
}

fn use_keys(tab: BrowserTab, target: Str, keys: [Str]) {
  tab_to(tab, target)
  for key in keys { tab.press(key) }
}

test "the keyboard alone can try the bench, build a pen, run a day, read the paper and go on" {
  set_time_limit(180s)
  tab = open_workshop()
  use_keys(tab, "How it works", ["enter"])
  use_keys(tab, "Got it", ["enter"])
  tab_to(tab, css(".handle"))
  tab.key_down("down")
  expect tab.texts(css(".handle")) == ["Let go"]
  tab.key_up("down")
  use_keys(tab, css(".controls button", text: "Tram"), ["enter"])
  expect tab.texts(css(".captions span")) == ["Tram"]

  use_keys(tab, "Plumb bob", ["right", "right"])
  use_keys(tab, "Stiff", ["left", "left"])
  use_keys(tab, "No oil", ["right", "right"])
  use_keys(tab, "Lever 1", ["end"])
  use_keys(tab, "Add a lever", ["enter"])
  use_keys(tab, "Remove a lever", ["enter"])
  use_keys(tab, "Steel rod", ["left", "left"])
  use_keys(tab, "Run the day", ["enter"])
  use_keys(tab, "Pause", ["enter"])
  expect tab.attribute("Pause", "aria-pressed") == "true"
  use_keys(tab, "Skip to the end", ["enter"])
  expect tab.count(css(".goals .earned")) == 3 and tab.count(css(".key-ground")) == 2

  use_keys(tab, "Overlay the true ground motion", ["space"])
  use_keys(tab, "Next event", ["enter"])
  expect tab.count(css(".key-ground")) == 0 and tab.texts(css(".closer h3")) == ["Tram at 13:28"]
  use_keys(tab, "Next: Tram street", ["enter"])
  use_keys(tab, css("[aria-selected=true]"), ["right"])
  use_keys(tab, role(:button, "Another day"), ["enter"])
  expect tab.has_text(css(".brief"), "polka") and tab.value("Day") != "1"
}

test "the keyboard alone can compare two runs, pick an event, and use the notebook" {
  set_time_limit(180s)
  tab = open_workshop()
  run_each(tab, [build_b, build_c])
  use_keys(tab, "Compare with", ["up"])
  expect tab.count(css(".shifts")) == 0
  tab.press("down")
  expect tab.texts(css(".shifts")) == ["Events: 7 better, 1 worse."]
  use_keys(tab, "Tram at 05:08", ["enter", "tab", "tab", "enter"])
  expect tab.texts(css(".closer h3")) == ["Footsteps at 08:41"]

  use_keys(tab, open_button(1, build_b), ["enter", "tab"])
  expect tab.texts(css(".shifts")) == ["Events: 1 better, 7 worse."]
  expect tab.is_focused("Go to the notebook")
  tab.press("enter")
  expect tab.is_focused(css("#notebook"))
  use_keys(tab, fit_button(1, build_b), ["space", "tab"])
  expect tab.is_checked("Steel rod") and tab.is_focused("Plumb bob")
}

test "clicking about at random breaks nothing" {
  set_time_limit(180s)
  open_workshop().run_random_steps(40)
}

test "clicking about at random in a comparison and a notebook breaks nothing" {
  set_time_limit(180s)
  tab = open_workshop()
  run_each(tab, [build_b, build_c])
  tab.run_random_steps(40)
}
