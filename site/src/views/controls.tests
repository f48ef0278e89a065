import test_tabs { BrowserTab, css, role, wait }
import ../helpers { open_workshop }

with test_tabs

fn clock(tab: BrowserTab) -> Text { tab.texts(role(:timer))[0] }

test "the day passes at an hour a second, or slowly, or not at all" {
  tab = open_workshop()
  tab.click("Run the day")
  wait(2s)
  expect clock(tab) == "02:00"
  tab.click("Pause")
  wait(1s)
  expect clock(tab) == "02:00"
  tab.click("Slow")
  wait(3s)
  expect clock(tab) == "02:30"
}

test "the parts can't be changed during a day, and a new day starts from midnight, unpaused" {
  tab = open_workshop()
  tab.click("Run the day")
  wait(2s)
  expect tab.is_disabled("Anvil") and tab.is_disabled("Lever 1") and tab.count(css(".handle")) == 0
  tab.click("Pause")
  tab.click("Back to the bench")
  expect tab.is_enabled("Anvil") and tab.count(css(".handle")) == 1
  tab.click("Run the day")
  wait(1s)
  expect clock(tab) == "01:00"
}

test "a double click starts the day without skipping it" {
  tab = open_workshop()
  tab.double_click("Run the day")
  expect tab.is_visible("Skip to the end")
}

test "Slow stays chosen for the next day" {
  tab = open_workshop()
  for button in ["Run the day", "Slow", "Back to the bench"] { tab.click(button) }
  wait(2s)
  tab.click("Run the day")
  wait(3s)
  expect tab.attribute("Slow", "aria-pressed") == "true" and clock(tab) == "00:30"
}
