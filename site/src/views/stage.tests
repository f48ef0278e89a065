import test_tabs { BrowserTab, css, wait }
import ../helpers { is_ink, open_workshop, scene_color }

with test_tabs

// The nib rests at a height of 262, and rises by 1.8 for each millimeter.
fn is_nib_at(tab: BrowserTab, millimeters: F64) -> Bool {
  is_ink(scene_color(tab, 762.0, 262.0 - 1.8 * millimeters))
}

test "pulling the weight far down holds the pen at its stop, and no farther" {
  tab = open_workshop()
  tab.click("Gear oil")
  expect is_nib_at(tab, 0.0) and not is_nib_at(tab, 25.0)
  tab.point_at(css(".handle"), 50.0, 50.0)
  tab.pointer_down()
  tab.point_at(css(".handle"), 50.0, 250.0)
  wait(1s)
  expect is_nib_at(tab, 25.0) and not is_nib_at(tab, 28.0) and not is_nib_at(tab, 0.0)
  tab.pointer_up()
  wait(1s)
  expect is_nib_at(tab, 0.0) and not is_nib_at(tab, 25.0)
}

test "a touch that's interrupted lets go of the weight" {
  tab = open_workshop()
  tab.finger_down(css(".handle"), 50.0, 50.0)
  tab.finger_move(css(".handle"), 50.0, 90.0)
  expect tab.texts(css(".handle")) == ["Let go"]
  tab.cancel_touch()
  expect tab.texts(css(".handle")) == ["Pull me"]
}

test "a shake is named for as long as it lasts" {
  tab = open_workshop()
  tab.click("Tram")
  tab.click("Footsteps")
  wait(3s)
  expect tab.texts(css(".captions span")) == ["Tram", "Footsteps"]
  wait(2s)
  expect tab.texts(css(".captions span")) == ["Tram"]
  wait(2s)
  expect tab.count(css(".captions span")) == 0
}

// The tram is red below its windows, and this is near the middle of the street.
fn is_tram_outside(tab: BrowserTab) -> Bool {
  color = scene_color(tab, 410.0, 172.0)
  (color.r, color.g, color.b) == (0xcf, 0x3f, 0x2c)
}

test "a tram passes the window while it shakes the table" {
  tab = open_workshop()
  expect not is_tram_outside(tab)
  tab.click("Tram")
  wait(3s)
  expect is_tram_outside(tab)
}
