import test_tabs { BrowserTab, css, role, wait }
import ../helpers {
  close_up_words, compare_with, compared_with, enter_day, go_to, open_line, open_workshop, run_day,
  run_each, run_with,
}
import ../rules/parts { Instrument }
import ../samples {
  build_a, build_b, build_c, build_d, build_e, firm_iron, five_builds, saved_line, soft_iron,
}

with test_tabs

const nothing_yet = "Nothing to compare with yet. Change a part, and run this day again."

fn summary(tab: BrowserTab) -> List<Text> { tab.texts(css(".differences li, .shifts")) }
fn rows(tab: BrowserTab) -> List<Text> { tab.texts(css("#report tbody tr")) }

fn row_at(tab: BrowserTab, time: Str) -> Text {
  rows(tab).filter(row => row.starts_with(time)).join("\n")
}

fn choices(tab: BrowserTab) -> List<Text> {
  List.filled_by(
    tab.count(css("#compare-with option")),
    i => tab.name_of(css("#compare-with option:nth-child({i + 1})")),
  )
}

test "a report starts on the latest other run, and gives its figures beside its own" {
  set_time_limit(120s)
  tab = open_workshop()
  run_with(tab, build_a)
  expect tab.is_visible(nothing_yet) and tab.count(css("#compare-with")) == 0
  run_each(tab, [build_b, build_c])
  expect choices(tab) == ["Nothing", build_b.describe(), build_a.describe()]
  expect compared_with(tab) == build_b.describe() and not tab.is_visible(nothing_yet)
  expect summary(tab) == ["Link: Steel rod → Cord", "Events: 7 better, 1 worse."]
  expect tab.texts(css(".closer h3")) == ["Regional earthquake at 10:21"]
  expect close_up_words(tab)
    .starts_with("The other run drew 4.4 mm: Caught. This run's ink reached 2.8 mm.")
  expect rows(tab).size == 8
  expect row_at(tab, "10:21")
    == "10:21 Regional earthquake 0.217 mm 2.8 mm Missed 4.4 mm Caught Worse"
  expect row_at(tab, "20:39")
    == "20:39 Tram 0.158 mm 0.5 mm Correctly ignored 7.7 mm Caught: false alarm Better"
}

test "choosing a comparison changes neither this run's findings nor the close-up's event" {
  set_time_limit(120s)
  tab = open_workshop()
  run_each(tab, [build_a, build_b, build_c])
  tab.click("Tram at 20:39")
  own = css(".summary, .totals, .closer .heading, .bands, #report tbody tr > :nth-child(-n + 5)")
  findings = tab.texts(own)
  expect close_up_words(tab).starts_with("The other run drew 7.7 mm: Caught: false alarm. ")
  compare_with(tab, build_a)
  expect close_up_words(tab).starts_with("The other run drew 10.1 mm: ")
    and tab.texts(own) == findings
  compare_with(tab, none)
  expect tab.texts(own) == findings and tab.texts(css(".closer h3")) == ["Tram at 20:39"]
  expect summary(tab).is_empty() and close_up_words(tab).starts_with("The ink reached 0.5 mm.")
  expect row_at(tab, "20:39") == "20:39 Tram 0.158 mm 0.5 mm Correctly ignored"
}

test "each run is judged against its own background, and is never compared with itself" {
  set_time_limit(180s)
  tab = open_workshop()
  run_each(tab, five_builds)
  expect summary(tab) == ["Damper: No oil → Olive oil", "Events: 1 better, 0 worse."]
  expect row_at(tab, "10:21").ends_with(" 11.2 mm Caught 25.0 mm Missed Better")
  expect row_at(tab, "13:28").ends_with(" 0.4 mm Correctly ignored 25.0 mm Correctly ignored")
  compare_with(tab, build_a)
  expect summary(tab) == [
    "Weight: Plumb bob → Cannonball",
    "Spring: Stiff → Soft",
    "Damper: No oil → Olive oil",
    "Levers: ×20 → ×48",
    "Link: Steel rod → Cord",
    "Events: 5 better, 0 worse.",
  ]

  run_with(tab, Instrument { ..build_e, levers: [4, 4, 3] })
  expect choices(tab)[1..] == [build_d, build_c, build_b, build_a].map(other => other.describe())
  expect summary(tab) == ["Damper: No oil → Olive oil", "Events: 1 better, 0 worse."]
  enter_day(tab, "2")
  run_day(tab)
  expect tab.is_visible(nothing_yet)
}

test "an earthquake off the stops beats one at a stop, from either run's side" {
  set_time_limit(120s)
  tab = open_workshop()
  run_with(tab, build_a)
  go_to(tab, "The fault")
  run_with(tab, soft_iron)
  expect tab.is_visible(nothing_yet)
  run_with(tab, firm_iron)
  expect summary(tab) == ["Spring: Soft → Firm", "Events: 1 better, 0 worse."]
  expect row_at(tab, "11:51").ends_with(" 17.8 mm Caught 25.0 mm Caught Better")
  open_line(tab, 1, soft_iron)
  expect summary(tab) == ["Spring: Firm → Soft", "Events: 0 better, 1 worse."]
  expect row_at(tab, "11:51").ends_with(" 25.0 mm Caught 17.8 mm Caught Worse")
  expect close_up_words(tab).starts_with(
    "The other run drew 17.8 mm: Caught. This run's ink was cut off by the stop at 25.0 mm."
  )
}

test "another tab's runs join the choices, and leave the one that's chosen" {
  set_time_limit(180s)
  tab = open_workshop()
  run_each(tab, [build_a, build_b, build_c])
  compare_with(tab, build_a)
  before = (summary(tab), rows(tab))
  other_tab = open_workshop()
  run_with(other_tab, build_d)
  expect choices(tab)[1..] == [build_d, build_b, build_a].map(other => other.describe())
  expect compared_with(tab) == build_a.describe() and (summary(tab), rows(tab)) == before
  run_with(other_tab, Instrument { ..build_a, levers: [4, 5] })
  expect compared_with(tab).contains("levers 4 and 5") and (summary(tab), rows(tab)) == before
}

test "the list can be sorted by what's better, and keeps every event when that column goes" {
  set_time_limit(120s)
  tab = open_workshop()
  run_each(tab, [build_b, build_c])
  by_time = rows(tab)
  tab.click(role(:button, "This run"))
  expect rows(tab)[7].ends_with("Worse") and rows(tab).sorted() == by_time
  compare_with(tab, none)
  expect rows(tab).map(row => row.first_bytes(5)).sorted() == by_time.map(row => row.first_bytes(5))
}

test "a comparison fits any window, with nothing to scroll sideways" {
  set_time_limit(120s)
  tab = open_workshop()
  run_each(tab, [build_a, Instrument { ..build_a, levers: [10, 10, 10] }])
  for width in [320, 360, 700, 860, 941, 1100, 1232, 1240, 1280, 1600] {
    tab.resize(width, 720)
    wait(250ms)
    expect not tab.overflows_horizontally(css("html, .compare, .in-pane"))
  }
}

test "a comparison ends when another tab pushes its line out, and the report stays" {
  set_time_limit(120s)
  tab = open_workshop()
  run_each(tab, [build_a, build_b, build_c])
  compare_with(tab, build_a)
  for day in 2..=11 {
    written = Moment.from_seconds(4_000_000_000 + day)
    tab.store_file("notebook/{day}", saved_line(day, written, stars: 0).bytes)
  }

  wait(500ms)
  expect choices(tab) == ["Nothing", build_b.describe()] and compared_with(tab) == "Nothing"
  expect summary(tab).is_empty() and row_at(tab, "10:21").ends_with(" 2.8 mm Missed")
}

test "clearing leaves a comparison with a line that stays, though its place in the choices moves" {
  set_time_limit(180s)
  tab = open_workshop()
  run_each(tab, [build_a, build_b, build_c, build_d])
  compare_with(tab, build_b)
  before = (summary(tab), rows(tab))
  tab.click("Clear earlier attempts")
  expect choices(tab) == ["Nothing", build_b.describe()]
    and compared_with(tab) == build_b.describe()
  expect (summary(tab), rows(tab)) == before
}

test "a comparison ends when its line is cleared, and stays ended when another tab runs it again" {
  set_time_limit(180s)
  tab = open_workshop()
  run_each(tab, [build_b, build_c, build_d])
  tab.click("Tram at 20:39")
  expect compared_with(tab) == build_c.describe()
  tab.click("Clear earlier attempts")
  expect choices(tab) == ["Nothing", build_b.describe()] and compared_with(tab) == "Nothing"
  expect summary(tab).is_empty() and tab.texts(css(".closer h3")) == ["Tram at 20:39"]
  run_with(open_workshop(), build_c)
  expect choices(tab) == ["Nothing", build_c.describe(), build_b.describe()]
  expect compared_with(tab) == "Nothing" and summary(tab).is_empty()
}

test "the words about clearing stay in view, though the report above them shrinks" {
  set_time_limit(180s)
  tab = open_workshop()
  tab.resize(each(320, 1280), 720)
  for day in 2..=11 {
    tab.store_file("notebook/{day}", saved_line(day, stars: 0).bytes)
  }

  run_each(tab, [build_a, build_c])
  tab.click("Go to the notebook")

  // On a phone, that brings the next button under the pointer.
  wait(2s)
  tab.click("Clear earlier attempts")
  wait(500ms)
  expect 0.0 <= tab.bounding_box(css("span", text: "Removed 1 line.")).y < 700.0
  expect not tab.overflows_horizontally(css("html, #notebook, #notebook div"))
}

test "a new report starts afresh, but choosing a comparison leaves the overlay as it is" {
  set_time_limit(120s)
  overlay = "Overlay the true ground motion"
  tab = open_workshop()
  run_with(tab, build_a)
  tab.click(overlay)
  run_with(tab, build_b)
  expect tab.is_checked(overlay)
  tab.click(overlay)
  compare_with(tab, none)
  tab.click("Next event")
  expect not tab.is_checked(overlay) and tab.texts(css(".closer h3")) == ["Footsteps at 22:23"]
  open_line(tab, 1, build_b)
  expect tab.is_checked(overlay) and tab.texts(css(".closer h3")) == ["Tram at 20:39"]
  expect compared_with(tab) == build_a.describe()
  expect summary(tab) == ["Spring: Stiff → Soft", "Levers: ×20 → ×48", "Events: 1 better, 3 worse."]
}
