import test_tabs { css, wait }
import ../helpers { go_to, open_workshop }

with test_tabs

test "each place has its own brief and its own shakes" {
  tab = open_workshop()
  expect tab.texts(css(".controls button")) == ["Regional earthquake", "Tram", "Footsteps"]
  go_to(tab, "Dance hall")
  expect tab.has_text(css(".brief"), "polka")
  expect tab.texts(css(".controls button")) == ["Local earthquake", "Tram", "Footsteps"]
}

test "leaving for another place or day ends the run, but choosing the same place doesn't" {
  tab = open_workshop()
  tab.click("Run the day")
  go_to(tab, "The attic")
  expect tab.is_visible("Skip to the end")
  go_to(tab, "Lighthouse")
  tab.click("Run the day")
  tab.click("Another day")
  expect tab.is_visible("Run the day") and tab.value("Day") != "1"
}

test "a day that isn't a number from 1 to 9999 isn't taken" {
  tab = open_workshop()
  for typed in ["42", "0", "10000", "soon", ""] {
    tab.type("Day", typed)
    tab.press("enter")
  }

  tab.focus("Another day")
  expect tab.value("Day") == "42"
  tab.reload()
  expect tab.value("Day") == "42"
}
