import test_tabs { css, open_blank_tab, wait }
import ../helpers { open_workshop }

with test_tabs

const first_notes: List<Text> = [
  "1 kg",
  "6.4 bounces a second",
  "Rings on and on",
  "×20 in all",
  "Dulls shakes over 14.0 a second",
]

test "the shelf says what the fitted parts add up to, and keeps them after a reload" {
  set_time_limit(120s)
  tab = open_workshop()
  expect tab.texts(css(".note")) == first_notes
  for part in ["Cannonball", "Firm", "Olive oil", "Cord", "Add a lever"] { tab.click(part) }
  tab.type("Lever 2", "7")
  tab.reload()
  expect tab.texts(css(".note")) == [
    "8 kg",
    "1.3 bounces a second",
    "Settles in a few bounces",
    "×105 in all",
    "Dulls shakes over 1.6 a second",
  ]
  expect tab.is_checked("Cannonball") and not tab.is_checked("Plumb bob")
}

test "there's room for three levers, and the last can't be taken off" {
  tab = open_workshop()
  tab.click("Add a lever")
  expect tab.is_disabled("Add a lever")
  tab.click("Remove a lever")
  tab.click("Remove a lever")
  expect tab.is_disabled("Remove a lever") and tab.texts(css(".lever")) == ["×5"]
}

test "a saved instrument that couldn't be built is replaced by the first one" {
  levers = each("[]", "[99]")
  tab = open_blank_tab()
  tab.store(
    :local,
    "instrument",
    `{"weight":"anvil","spring":"limp","oil":"dry","link":"rod","levers":` + levers + "}",
  )
  tab.visit("/")
  expect tab.texts(css(".note")) == first_notes
}

test "the icons are redrawn for a sharper screen" {
  tab = open_workshop()
  icon = css(".choice:has(:checked) input[name=weight] + canvas")
  expect tab.attribute(icon, "width") == "60"
  tab.resize(1280, 800, pixel_ratio: 2.0)
  wait(500ms)
  expect tab.attribute(icon, "width") == "120"
}
