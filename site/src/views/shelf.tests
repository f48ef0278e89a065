import test_tabs { BrowserTab, css, open_blank_tab, wait }
import ../helpers { fitted, open_on_a_phone, open_workshop, scroll_until }

with test_tabs

const first_notes: List<Text> = [
  "1 kg",
  "6.4 bounces a second",
  "Rings on and on",
  "×20 in all",
  "Dulls shakes over 14.0 a second",
]

test "the shelf says what the fitted parts add up to, and keeps them after a reload" {
  set_time_limit(120s)
  tab = open_workshop()
  expect tab.texts(css(".note")) == first_notes
  for part in ["Cannonball", "Firm", "Olive oil", "Cord", "Add a lever"] { tab.click(part) }
  tab.type("Lever 2", "7")
  tab.reload()
  expect tab.texts(css(".note")) == [
    "8 kg",
    "1.3 bounces a second",
    "Settles in a few bounces",
    "×105 in all",
    "Dulls shakes over 1.6 a second",
  ]
  expect tab.is_checked("Cannonball") and not tab.is_checked("Plumb bob")
}

test "there's room for three levers, and the last can't be taken off" {
  tab = open_workshop()
  tab.click("Add a lever")
  expect tab.is_disabled("Add a lever")
  tab.click("Remove a lever")
  tab.click("Remove a lever")
  expect tab.is_disabled("Remove a lever") and tab.texts(css(".lever")) == ["×5"]
}

test "a saved instrument that couldn't be built is replaced by the first one" {
  levers = each("[]", "[99]")
  tab = open_blank_tab()
  tab.store(
    :local,
    "instrument",
    `{"weight":"anvil","spring":"limp","oil":"dry","link":"rod","levers":` + levers + "}",
  )
  tab.visit("/")
  expect tab.texts(css(".note")) == first_notes
}

test "the icons are redrawn for a sharper screen" {
  tab = open_workshop()
  icon = css(".choice:has(:checked) input[name=weight] + canvas")
  expect tab.attribute(icon, "width") == "60"
  tab.resize(1280, 800, pixel_ratio: 2.0)
  wait(500ms)
  expect tab.attribute(icon, "width") == "120"
}

fn levers(tab: BrowserTab) -> List<Text> { tab.texts(css(".lever span")) }
fn scroll(tab: BrowserTab) -> F64 { -tab.bounding_box(css("html")).y }

// Puts a finger this share of the way along the target, and moves it by each step in turn, or as
// far as the phone's right edge. Returns whether the page scrolled on the way, since a swipe there
// and back can leave it just where it was.
fn start_swipe(tab: BrowserTab, target: Str, share: F64, steps: [(F64, F64)]) -> Bool {
  (area, before) = (tab.bounding_box(target), scroll(tab))
  var x = share * area.width, y = area.y + area.height / 2.0, has_scrolled = false
  tab.finger_down(target, x, y - area.y)
  for (right, down) in steps {
    x = min(x + right, 385.0 - area.x)
    y += down
    tab.finger_move(target, x, y - tab.bounding_box(target).y)
    if scroll(tab) != before { has_scrolled = true }
  }

  has_scrolled
}

test "a swipe up from a lever scrolls and leaves it, and a drag sideways sets it" {
  set_time_limit(120s)
  tab = open_on_a_phone()
  for share in [0.5, 0.05, 0.95] {
    _ = scroll_until(tab, "Lever 1", 700.0)
    before = scroll(tab)
    _ = start_swipe(tab, "Lever 1", share, [(0.0, -200.0)])
    tab.finger_up()
    expect scroll(tab) > before and levers(tab) == ["×5", "×4"] and tab.value("Lever 1") == "5"
  }

  tab.reload()
  expect levers(tab) == ["×5", "×4"]
  _ = start_swipe(tab, "Lever 1", 0.3, [(150.0, 0.0)])
  expect levers(tab) == ["×10", "×4"]
  tab.finger_up()
  tab.reload()
  expect levers(tab) == ["×10", "×4"]
}

// Straight, slanting, bent, and there and back. Each step is so far right and so far down.
const swipes: List<List<(F64, F64)>> = [
  [(0.0, -120.0)],
  [(0.0, 120.0)],
  [(60.0, -90.0)],
  [(-60.0, 90.0)],
  [(80.0, -81.0)],
  [(10.0, 0.0), (0.0, -120.0)],
  [(0.0, -40.0), (100.0, 0.0)],
  [(0.0, -80.0), (30.0, 70.0)],
]

test "no swipe that scrolls changes a part, even for a moment, wherever on the shelf it starts" {
  set_time_limit(180s)
  target = each("Lever 1", "Lever 2", "Add a lever", "Remove a lever", "Flatiron", "Wire")
  tab = open_on_a_phone()
  parts = fitted(tab)
  for i, steps in swipes {
    _ = scroll_until(tab, target, 650.0)
    always(
      () => fitted(tab) == parts,
      () => {
        has_scrolled = start_swipe(tab, target, [0.35, 0.5, 0.65][i % 3], steps)
        tab.finger_up()
        expect has_scrolled
      },
    )
  }

  expect tab.stored(:local, "instrument") is none
  expect (tab.value("Lever 1"), tab.value("Lever 2")) == ("5", "4")
}

test "after a swipe, a lever is still set by a tap, the mouse and the keys" {
  set_time_limit(120s)
  tab = open_on_a_phone()
  _ = scroll_until(tab, "Lever 1", 700.0)
  _ = start_swipe(tab, "Lever 1", 0.5, [(0.0, -100.0)])
  tab.finger_up()
  tab.press_in("Lever 1", "right")
  expect levers(tab) == ["×6", "×4"]
  _ = start_swipe(tab, "Lever 1", 0.98, [])
  tab.finger_up()
  expect levers(tab) == ["×10", "×4"] and tab.value("Lever 1") == "10"
  tab.point_at("Lever 1", 205.0, 12.0)
  tab.pointer_down()
  tab.point_at("Lever 1", 2.0, 12.0)
  expect levers(tab) == ["×3", "×4"]
  tab.pointer_up()
}
