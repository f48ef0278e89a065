import test_tabs { BrowserTab, css, role, wait }
import ../helpers { enter_day, go_to, open_workshop, run_day, tab_to }

with test_tabs

test "each place has its own brief and its own shakes" {
  tab = open_workshop()
  expect tab.texts(css(".controls button")) == ["Regional earthquake", "Tram", "Footsteps"]
  go_to(tab, "Dance hall")
  expect tab.has_text(css(".brief"), "polka")
  expect tab.texts(css(".controls button")) == ["Local earthquake", "Tram", "Footsteps"]
}

test "leaving for another place or day ends the run, but choosing the same place doesn't" {
  tab = open_workshop()
  tab.click("Run the day")
  go_to(tab, "The attic")
  expect tab.is_visible("Skip to the end")
  go_to(tab, "Lighthouse")
  tab.click("Run the day")
  tab.click("Another day")
  expect tab.is_visible("Run the day") and tab.value("Day") != "1"
}

test "a day that isn't a number from 1 to 9999 isn't taken" {
  tab = open_workshop()
  for typed in ["42", "0", "10000", "soon", ""] {
    tab.type("Day", typed)
    tab.press("enter")
  }

  tab.focus("Another day")
  expect tab.value("Day") == "42"
  tab.reload()
  expect tab.value("Day") == "42"
}

const day_help = "A day is a whole number from 1 to 9999."

test "a bad day gets the range, and leaves the day and its report, until a good one is entered" {
  set_time_limit(120s)
  tab = open_workshop()
  enter_day(tab, "42")
  run_day(tab)
  log = tab.texts(css("#report tbody tr"))
  expect log.size == 8 and not tab.is_visible(day_help)
  for typed in ["10000", "0", "1.5", "soon", ""] {
    enter_day(tab, typed)
    expect tab.texts(role(:alert)) == [day_help] and not tab.screen().contains("isn't valid")
    expect tab.value("Day") == "42" and tab.texts(css("#report tbody tr")) == log
  }

  enter_day(tab, "9999")
  expect tab.value("Day") == "9999" and tab.count(css("#report")) == 0
  expect not tab.is_visible(day_help)
}

// What's typed, and the day that it means, if any.
const entries: [(Str, Int?)] = [
  ("9999", 9999),
  ("10000", none),
  ("1", 1),
  ("0", none),
  (" 007 ", 7),
  ("-7", none),
  ("1,000", 1000),
  ("7.0", none),
  ("８", 8),
  ("99999999999999999999", none),
  ("٩", 9),
  (" ", none),
  ("9", 9),
  ("", none),
  ("42", 42),
  ("42nd", none),
  ("soon", none),
]

type Finish = enter | tab | click

test "however an entry is finished, either it's the day or the page says what a day is" {
  set_time_limit(120s)
  finish = each(Finish.all)
  tab = open_workshop()
  var day = 1
  for (typed, meant) in entries {
    tab.type("Day", typed)
    match finish {
      :enter => tab.press("enter")
      :tab => tab.press("tab")
      :click => tab.click(css("h1"))
    }

    day = meant else day
    expect tab.stored(:session, "outing") == `{"place":"attic","day":` + "{day}}"
    expect tab.is_visible(day_help) == (meant is none) and not tab.screen().contains("Day: T")
    if meant is none { expect tab.value("Day") == "{day}" }
  }

  tab.click(role(:button, "Another day"))
  expect not tab.is_visible(day_help) and tab.value("Day") != "42"
}

// They come as the field is left, which may be in the middle of a click on something else.
test "the words about a bad day fit the window, and move nothing" {
  tab = open_workshop()
  tab.resize(each(360, 1280), 720)
  table_top = tab.bounding_box(css("#table")).y - tab.bounding_box(css("h1")).y
  enter_day(tab, "0")
  words = tab.bounding_box(css("[role=alert]", text: day_help))
  expect words.x >= 0.0 and not tab.overflows_horizontally(css("html"))
  expect not words.overlaps(tab.bounding_box("Day"))
  expect tab.bounding_box(css("#table")).y - tab.bounding_box(css("h1")).y == table_top
}

test "a bad day that's left for a button is refused too, however often, and the button works" {
  set_time_limit(120s)
  tab = open_workshop()
  tab.type("Day", "0")
  go_to(tab, "Dance hall")
  expect tab.texts(role(:alert)) == [day_help] and tab.has_text(css(".brief"), "polka")
  tab.type("Day", "0")
  tab.click("Run the day")
  expect tab.texts(role(:alert)) == [day_help] and tab.value("Day") == "1"
  enter_day(tab, "0")
  expect tab.texts(role(:alert)) == [day_help] and tab.is_visible("Skip to the end")

  // The field has the old day again, which is a good one.
  tab.press("enter")
  expect not tab.is_visible(day_help) and tab.is_visible("Skip to the end")
  tab.type("Day", "0")
  tab.click(role(:button, "Another day"))
  expect tab.texts(role(:alert)).is_empty() and tab.value("Day") != "1"
}

test "no tooltip covers the words about a bad day" {
  set_time_limit(120s)
  key = each("enter", "tab")
  tab = open_workshop()
  tab_to(tab, "Day")
  wait(1s)
  expect tab.is_visible(role(:tooltip))
  tab.type("Day", "0")
  tab.press(key)
  wait(1s)
  expect tab.is_visible(day_help) and not tab.is_visible(role(:tooltip))
}
