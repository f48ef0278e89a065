import test_tabs { BrowserTab, css, role, wait }
import ../helpers {
  best_stars, close_up_words, compared_with, enter_day, fit_button, fitted, go_to, is_in_view,
  open_line, open_workshop, run_day, run_each, run_with, tab_to,
}
import ../rules/parts { Instrument }
import ../samples {
  build_a, build_b, build_c, build_d, build_e, firm_iron, five_builds, saved_line, soft_iron,
}

with test_tabs

const how_to_fill = "Nothing here yet. Run a day to its end, and it gets a line."

// Each line's day, parts, earthquakes, false alarms and lit stars, and whether it's Best.
fn lines(tab: BrowserTab) -> List<Text> {
  List.filled_by(tab.count(css("#notebook tbody tr")), i => {
    row = "#notebook tbody tr:nth-child({i + 1})"
    cells = tab.texts(css("{row} > :nth-child(-n + 3)")) + ["{tab.count(css("{row} .earned"))}★"]
    (cells + tab.texts(css("{row} .badge"))).join(" | ")
  })
}

fn days(tab: BrowserTab) -> List<Int> {
  tab.texts(css("#notebook tbody b")).filter_map(words => words[4..words.size - 1].to_int())
}

const line_a = "Day 1: Plumb bob, Stiff, No oil, levers 5 and 4, Steel rod | 0 of 1 | 4 | 0★"
const line_b = "Day 1: Plumb bob, Soft, No oil, levers 8 and 6, Steel rod | 1 of 1 | 7 | 2★"
const line_c = "Day 1: Plumb bob, Soft, No oil, levers 8 and 6, Cord | 0 of 1 | 0 | 0★"
const line_d = "Day 1: Cannonball, Soft, No oil, levers 8 and 6, Cord | 0 of 1 | 0 | 0★"
const line_e = "Day 1: Cannonball, Soft, Olive oil, levers 8 and 6, Cord | 1 of 1 | 0 | 3★"
const three_levers = Instrument { ..build_e, levers: [4, 4, 3] }

test "a day gets a line when it's played to its end, and none if it's abandoned" {
  set_time_limit(120s)
  tab = open_workshop()
  tab.click("Run the day")
  tab.click("Back to the bench")
  tab.click("Run the day")
  go_to(tab, "Tram street")
  expect tab.is_visible(how_to_fill)
  go_to(tab, "The attic")
  expect tab.is_visible(how_to_fill) and lines(tab).is_empty()
  tab.click("Run the day")
  wait(25s)
  expect lines(tab) == [line_a] and not tab.is_visible(how_to_fill)
}

test "the latest line is first, a repeat moves to the top, and each place keeps its own" {
  set_time_limit(180s)
  tab = open_workshop()
  run_each(tab, [build_a, build_b, build_c])
  expect lines(tab) == [line_c, "{line_b} | Best", line_a]
  run_each(tab, [build_d, build_e, three_levers])
  newer_e = "Day 1: Cannonball, Soft, Olive oil, levers 4, 4 and 3, Cord | 1 of 1 | 0 | 3★ | Best"
  expect lines(tab) == [newer_e, line_d, line_c, line_b, line_a]

  run_with(tab, build_b)
  tab.reload()
  expect lines(tab) == [line_b, newer_e, line_d, line_c, line_a] and tab.count(css("#report")) == 0
  go_to(tab, "Tram street")
  expect lines(tab).is_empty() and tab.is_visible(how_to_fill)
}

test "a thirteenth line pushes out the lowest that isn't then Best" {
  set_time_limit(240s)
  tab = open_workshop()
  run_with(tab, build_e)
  for day in 1..=12 {
    enter_day(tab, "{day}")
    run_with(tab, build_a)
  }

  expect days(tab) == List.filled_by(12, i => 12 - i)
  expect lines(tab)[11] == "{line_e} | Best" and lines(tab)[..11].all(line => line.ends_with("0★"))
  enter_day(tab, "2")
  run_with(tab, build_e)
  tab.reload()
  expect days(tab) == [2] + List.filled_by(11, i => 12 - i)
  expect lines(tab)[0] == "{line_e.replace("Day 1", "Day 2")} | Best"
  expect lines(tab)[1..].all(line => line.ends_with("0★"))
}

test "two tabs share one notebook, whether they run in turn or at once" {
  set_time_limit(180s)
  (first, second) = (open_workshop(), open_workshop())
  run_day(first)
  enter_day(second, "2")
  run_day(second)
  for tab in [first, second] {
    expect days(tab) == [2, 1]
    tab.reload()
    expect days(tab) == [2, 1]
  }

  enter_day(first, "3")
  enter_day(second, "4")
  for tab in [first, second] { tab.click("Run the day") }
  wait(25s)
  expect days(first) == days(second) and days(first).sorted() == [1, 2, 3, 4]
}

test "a damaged line costs no others, and stars from before the notebook have no line" {
  set_time_limit(120s)
  tab = open_workshop()
  tab.store_file("awards/attic-3", `{"place":"attic","stars":3}`.bytes)
  tab.store_file("notebook/sound", saved_line(1).bytes)
  other = saved_line(2)
  damaged = [
    other[..40],
    other.replace(`"stars":2`, `"stars":4`),
    other.replace(`"day":2`, `"day":0`),
    other.replace(`"caught":1`, `"caught":2`),
    other.replace("[8,6]", "[]"),
  ]
  for i, text in damaged { tab.store_file("notebook/damaged-{i}", text.bytes) }
  tab.reload()
  run_day(tab)
  expect lines(tab) == [line_a, "{line_b} | Best"]
  expect best_stars(tab) == "3 of 3 stars"
}

test "new lines go above one that's dated far in the future" {
  set_time_limit(120s)
  tab = open_workshop()

  // The second is the last moment of the year 9999.
  written = Moment.from_ms(each(4_000_000_000_000, 253_402_300_799_999))
  tab.store_file("notebook/future", saved_line(1, written).bytes)
  run_each(tab, [build_c, build_a])
  tab.reload()
  expect lines(tab) == [line_a, line_c, "{line_b} | Best"]
}

test "Open shows a line's report on its own day, and Fit these parts fits them and leaves it" {
  set_time_limit(180s)
  tab = open_workshop()
  run_each(tab, [build_a, build_b, build_c, build_d, three_levers])
  enter_day(tab, "2")
  run_day(tab)
  before = lines(tab)
  tab.reload()
  open_line(tab, 1, build_b)
  expect tab.value("Day") == "1" and tab.count(css(".goals .earned")) == 2
  expect tab.texts(css(".run-name"))
    == ["Day 1: Plumb bob, Soft, No oil, levers 8 and 6, Steel rod"]
  expect tab.has_text(css(".advice"), "The tram at 20:39")
  expect fitted(tab) == ["Cannonball", "Soft", "Olive oil", "×4", "×4", "×3", "Cord"]
  expect best_stars(tab) == "3 of 3 stars"
  expect lines(tab) == before and before.size == 6

  advice = tab.texts(css(".advice"))
  tab.click(fit_button(1, build_b))
  expect fitted(tab) == ["Plumb bob", "Soft", "No oil", "×8", "×6", "Steel rod"]
  expect tab.texts(css(".advice")) == advice and lines(tab) == before

  // Another day's line leaves the day and the report too.
  tab.click(fit_button(2, three_levers))
  expect tab.value("Day") == "1" and tab.texts(css(".advice")) == advice
  enter_day(tab, "2")
  expect tab.count(css("#report")) == 0
}

test "an opened report is word for word the one that was played, even in place of another" {
  set_time_limit(120s)
  tab = open_workshop()
  go_to(tab, "The fault")
  run_with(tab, build_b)
  played = tab.texts(css("#report"))
  enter_day(tab, "7")
  run_with(tab, build_e)
  tab.click("Next event")
  tab.click(fit_button(1, build_b))
  expect tab.texts(css("#report")) != played
  open_line(tab, 1, build_b)
  expect tab.texts(css("#report")) == played
}

test "Open awards no stars, and counts as choosing a good day" {
  set_time_limit(120s)
  tab = open_workshop()
  tab.store_file("notebook/sound", saved_line(1).bytes)
  enter_day(tab, "0")
  expect tab.count(role(:alert)) == 1
  open_line(tab, 1, build_b)
  expect tab.count(css(".goals .earned")) == 2 and tab.texts(role(:alert)).is_empty()
  expect best_stars(tab) == "0 of 3 stars"
}

test "a line's buttons are off while a day plays" {
  set_time_limit(120s)
  tab = open_workshop()
  run_day(tab)
  tab.click("Run the day")
  expect tab.texts(css("#notebook button:disabled")) == [clear, "Open", "Fit these parts"]
  tab.click("Back to the bench")
  expect tab.texts(css("#notebook button:enabled")) == ["Open", "Fit these parts"]
}

// The notebook is at the foot of the page, so it can't come as far up the window as the rest can.
test "the notebook fits any window, and its buttons bring what they change into view" {
  set_time_limit(120s)
  tab = open_workshop()
  tab.resize(each(360, 700, 941, 1100, 1280), 720)
  run_with(tab, three_levers)
  tab.click("Go to the notebook")
  expect is_in_view(tab, "#notebook", within: 700.0) and tab.is_focused(css("#notebook"))
  expect not tab.overflows_horizontally(css("html, #notebook, #notebook div"))
  open_line(tab, 1, three_levers)
  expect is_in_view(tab, "#report", within: 700.0) and tab.is_focused(css("#report"))
  tab.click(fit_button(1, three_levers))
  expect is_in_view(tab, "#parts", within: 700.0) and tab.is_focused(css("#parts"))
}

const clear = "Clear earlier attempts"

fn status(tab: BrowserTab) -> Text { tab.texts(css("#notebook header [role=status]")).join("") }
fn names(tab: BrowserTab) -> List<Text> { tab.texts(css("#notebook .parts")) }
fn name(day: Int, instrument: Instrument) -> Text { "Day {day}: {instrument.describe()}" }

fn run_on(tab: BrowserTab, day: Int, instrument: Instrument) {
  enter_day(tab, "{day}")
  run_with(tab, instrument)
}

test "there's nothing to clear from an empty notebook, or one with a line a day" {
  set_time_limit(120s)
  tab = open_workshop()
  expect tab.is_disabled(clear)
  for day in 1..=2 { run_on(tab, day, build_a) }
  expect days(tab) == [2, 1] and tab.is_disabled(clear) and status(tab) == ""
}

test "clearing five tries leaves the last, and its report with nothing to compare with" {
  set_time_limit(180s)
  tab = open_workshop()
  run_each(tab, five_builds)
  expect close_up_words(tab)
    .starts_with("The other run drew 25.0 mm: Missed. This run's ink reached 11.2 mm.")
  tab.click(clear)
  expect status(tab) == "Removed 4 lines."
  expect lines(tab) == ["{line_e} | Best"] and tab.is_disabled(clear)
  expect tab.count(css(".goals .earned")) == 3
  expect tab.has_text(css(".compare"), "Nothing to compare with")
  expect close_up_words(tab).starts_with("The ink reached 11.2 mm.")
  tab.reload()
  expect lines(tab) == ["{line_e} | Best"] and status(tab) == ""
}

test "clearing leaves each day's latest line, in order, and its words outlast a change of day" {
  set_time_limit(180s)
  tab = open_workshop()
  for (day, instrument) in [(1, build_a), (2, build_a), (1, build_c), (2, build_e), (3, build_a)] {
    run_on(tab, day, instrument)
  }

  tab.click(clear)
  expect status(tab) == "Removed 2 lines." and tab.value("Day") == "3"
  expect names(tab) == [name(3, build_a), name(2, build_e), name(1, build_c)]
  open_line(tab, 1, build_c)
  expect status(tab) == "Removed 2 lines." and tab.value("Day") == "1"
}

test "clearing by keyboard leaves the report of a line that goes, and a new run brings it back" {
  set_time_limit(180s)
  tab = open_workshop()
  run_each(tab, [build_a, build_c])
  open_line(tab, 1, build_a)
  tab.click("Tram at 20:39")
  report = tab.texts(css("#report"))
  tab_to(tab, clear)
  tab.press(each("enter", "space"))
  expect status(tab) == "Removed 1 line." and tab.is_focused(css("#notebook"))
  expect tab.texts(css("#report")) == report and tab.texts(css(".closer h3")) == ["Tram at 20:39"]
  expect compared_with(tab) == build_c.describe()
  expect lines(tab) == [line_c]
  expect fitted(tab) == ["Plumb bob", "Soft", "No oil", "×8", "×6", "Cord"]
  run_with(tab, build_a)
  expect status(tab) == "" and lines(tab) == [line_a, line_c]
}

test "clearing leaves other places alone, and is off while a day plays" {
  set_time_limit(180s)
  tab = open_workshop()
  run_each(tab, [build_a, build_c])
  go_to(tab, "The fault")
  run_each(tab, [soft_iron, firm_iron])
  tab.click(clear)
  expect status(tab) == "Removed 1 line." and names(tab) == [name(1, firm_iron)]
  go_to(tab, "The attic")
  expect status(tab) == "" and lines(tab) == [line_c, line_a]
  tab.click("Run the day")
  expect tab.is_disabled(clear)
  tab.click("Back to the bench")
  expect tab.is_enabled(clear)
  tab.click(clear)
  expect status(tab) == "Removed 1 line."
  tab.click("Run the day")
  expect status(tab) == ""
  tab.click("Back to the bench")
  expect status(tab) == ""
}

test "lines that were pushed out of a full notebook don't come back when it's cleared" {
  set_time_limit(240s)
  tab = open_workshop()
  corded = Instrument { ..build_a, link: :cord }
  for instrument in [build_a, corded] {
    for day in 1..=7 { run_on(tab, day, instrument) }
  }

  latest = List.filled_by(7, i => name(7 - i, corded))
  expect names(tab) == latest + List.filled_by(5, i => name(7 - i, build_a))
  tab.click(clear)
  expect status(tab) == "Removed 5 lines." and names(tab) == latest
  tab.reload()
  expect names(tab) == latest
}

test "clearing keeps a Best line that a worse try has followed, until another line is Best" {
  set_time_limit(180s)
  tab = open_workshop()
  run_each(tab, [build_a, build_b, build_c])
  tab.click(clear)
  expect status(tab) == "Removed 1 line." and lines(tab) == [line_c, "{line_b} | Best"]
  expect tab.is_disabled(clear)
  run_on(tab, 2, build_e)
  tab.click(clear)
  expect status(tab) == "Removed 1 line." and names(tab) == [name(2, build_e), name(1, build_c)]
}

test "a line that one tab clears is gone from the other, and its next run doesn't bring it back" {
  set_time_limit(180s)
  (first, second) = (open_workshop(), open_workshop())
  run_each(first, [build_a, build_c])
  expect compared_with(first) == build_a.describe()
  second.click(clear)
  wait(500ms)
  expect status(second) == "Removed 1 line." and status(first) == ""
  for tab in [first, second] { expect lines(tab) == [line_c] and tab.is_disabled(clear) }
  expect first.texts(css(".run-name")) == [name(1, build_c)]
  expect first.has_text(css(".compare"), "Nothing to compare with")
  run_on(first, 2, build_a)
  for tab in [first, second] { expect names(tab) == [name(2, build_a), name(1, build_c)] }
}

test "a day that's playing in one tab while another clears still gets its line" {
  set_time_limit(180s)
  (first, second) = (open_workshop(), open_workshop())
  run_each(first, [build_a, build_d, build_c])
  first.click(fit_button(1, build_a))
  first.click("Run the day")
  second.click(clear)
  first.click("Skip to the end")
  wait(500ms)
  expect status(second) == "Removed 2 lines."
  for tab in [first, second] {
    tab.reload()
    expect lines(tab) == [line_a, line_c]
  }
}

test "lines that overlapping saves left behind are cleared too, but not counted" {
  set_time_limit(120s)
  tab = open_workshop()
  for day in 1..=13 {
    tab.store_file("notebook/{day}", saved_line(day, Moment.from_seconds(day)).bytes)
  }

  retry = saved_line(13, Moment.from_seconds(14)).replace("[8,6]", "[7]")
  tab.store_file("notebook/retry", retry.bytes)
  wait(500ms)
  expect days(tab) == [13] + List.filled_by(11, i => 13 - i)
  tab.click(clear)
  expect status(tab) == "Removed 1 line."
  tab.reload()
  expect days(tab) == List.filled_by(11, i => 13 - i)
}
