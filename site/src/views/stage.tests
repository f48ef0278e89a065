import math { tau }
import test_tabs { BrowserTab, css, wait }
import ../helpers { build_good_pen, is_ink, open_workshop, scene_color, tab_to }
import ../rules/day { Day }
import ../rules/pen { record }
import ../rules/places { recipe }
import ../samples { good_pen }

with test_tabs

// The nib rests at a height of 262, and rises by 1.8 for each millimeter.
fn is_nib_at(tab: BrowserTab, millimeters: F64) -> Bool {
  is_ink(scene_color(tab, 762.0, 262.0 - 1.8 * millimeters))
}

test "pulling the weight far down holds the pen at its stop, and no farther" {
  tab = open_workshop()
  tab.click("Gear oil")
  expect is_nib_at(tab, 0.0) and not is_nib_at(tab, 25.0)
  tab.point_at(css(".handle"), 50.0, 50.0)
  tab.pointer_down()
  tab.point_at(css(".handle"), 50.0, 250.0)
  wait(1s)
  expect is_nib_at(tab, 25.0) and not is_nib_at(tab, 28.0) and not is_nib_at(tab, 0.0)
  tab.pointer_up()
  wait(1s)
  expect is_nib_at(tab, 0.0) and not is_nib_at(tab, 25.0)
}

test "an arrow key pulls the weight as far as a stop, until it's let go" {
  (arrow, side) = each(("down", 1.0), ("up", -1.0))
  tab = open_workshop()
  tab.click("Gear oil")
  tab_to(tab, css(".handle"))
  tab.key_down(arrow)
  wait(1s)
  expect is_nib_at(tab, side * 10.0) and not is_nib_at(tab, 0.0)
  for _ in 0..5 { tab.key_repeat(arrow) }
  wait(1s)
  expect is_nib_at(tab, side * 25.0) and not is_nib_at(tab, side * 28.0)
  tab.key_up(arrow)
  wait(1s)
  expect is_nib_at(tab, 0.0) and not is_nib_at(tab, side * 25.0)
}

test "leaving the weight with a key still down lets go of it" {
  tab = open_workshop()
  tab_to(tab, css(".handle"))
  tab.key_down("down")
  expect tab.texts(css(".handle")) == ["Let go"]
  tab.press("tab")
  expect tab.texts(css(".handle")) == ["Pull me"]
}

test "a touch that's interrupted lets go of the weight" {
  tab = open_workshop()
  tab.finger_down(css(".handle"), 50.0, 50.0)
  tab.finger_move(css(".handle"), 50.0, 90.0)
  expect tab.texts(css(".handle")) == ["Let go"]
  tab.cancel_touch()
  expect tab.texts(css(".handle")) == ["Pull me"]
}

test "a shake is named for as long as it lasts" {
  tab = open_workshop()
  tab.click("Tram")
  tab.click("Footsteps")
  wait(3s)
  expect tab.texts(css(".captions span")) == ["Tram", "Footsteps"]
  wait(2s)
  expect tab.texts(css(".captions span")) == ["Tram"]
  wait(2s)
  expect tab.count(css(".captions span")) == 0
}

// The tram is red below its windows, and this is near the middle of the street.
fn is_tram_outside(tab: BrowserTab) -> Bool {
  color = scene_color(tab, 410.0, 172.0)
  (color.r, color.g, color.b) == (0xcf, 0x3f, 0x2c)
}

test "a tram passes the window while it shakes the table" {
  tab = open_workshop()
  expect not is_tram_outside(tab)
  tab.click("Tram")
  wait(3s)
  expect is_tram_outside(tab)
}

test "the drum has the day's ink so far, and with reduced motion it's drawn still in an earthquake" {
  set_time_limit(120s)
  tab = open_workshop()
  build_good_pen(tab)
  tab.set_reduced_motion(true)
  tab.reload()
  wait(500ms)
  tab.click("Run the day")
  wait(11_250ms)
  tab.click("Pause")
  tab.resize(1400, 800, pixel_ratio: 2.0)
  wait(500ms)
  expect tab.texts(css(".clock")) == ["11:15"]
  expect tab.texts(css(".captions span")) == ["Regional earthquake"]

  ink = record(good_pen, Day(recipe(:attic), 1).ground)[..6751].map(pose => Int(pose.ink))
  expect is_nib_at(tab, F64(ink[6750]) / 10.0)

  // The drum has a radius of 104 about x = 822, and climbs by 24 in each turn of 3600 samples.
  lowest = ink.min() else 0
  turns_ago = F64(6750 - (ink.find(lowest) else 0)) / 3600.0
  x = 822.0 + 104.0 * ((-60.0 / 104.0).asin() + tau * turns_ago).sin()
  y = 262.0 - 0.18 * F64(lowest) - 24.0 * turns_ago
  expect lowest < -50
    and is_ink(scene_color(tab, x, y))
    and not is_ink(scene_color(tab, x, y + 2.0))
}
