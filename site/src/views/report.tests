import test_tabs { BrowserTab, css, role, wait }
import ../helpers {
  best_stars, build_good_pen, go_to, is_in_view, open_workshop, report_on, run_day, tab_to,
}
import ../rules/day { Day }
import ../rules/parts { Instrument, first_try }
import ../rules/pen { record }
import ../rules/places { recipe, winner }
import ../samples { firm_iron, good_pen }

with test_tabs

// The log's rows and the background, worked out from the bare ink, without the page's own judging.
fn expected_log(instrument: Instrument, day: Day) -> (List<Text>, Int) {
  swings = record(instrument, day.ground).map(pose => Int(pose.ink).abs())
  var between = copy swings
  for event in day.timetable.events { between[event.start..event.end].fill(10) }
  background = between.max() else 0
  rows = day.timetable.events.map(event => {
    ink = swings[event.start..event.end].max() else 0
    microns = day.ground[event.start..event.end].map(it => it.abs()).max() else 0.0
    before = swings[event.start - 250..event.start].max() else 0
    verdict = match (ink >= 3 * background, event.kind is :tram | :footsteps) {
      (true, false) => "Caught"
      (true, true) => "Caught: false alarm"
      (false, false) => "Missed"
      (false, true) if ink >= 100 and ink >= 3 * before => "Caught: false alarm"
      (false, true) => "Correctly ignored"
    }

    time = "{(event.start / 600).zero_pad(2)}:{(event.start % 600 / 10).zero_pad(2)}"
    sizes = "{(microns / 1000.0).to_fixed(3)} mm {(F64(ink) / 10.0).to_fixed(1)} mm"
    "{time} {event.kind.label} {sizes} {verdict}"
  })

  (rows, background)
}

// How many stars are lit on each place's tab.
fn all_best_stars(tab: BrowserTab) -> List<Int> {
  List.filled_by(6, i => tab.count(css("[role=tab]:nth-of-type({i + 1}) .earned")))
}

test "the first day plays to its end by itself, and records only the trams" {
  set_time_limit(120s)
  tab = open_workshop()
  tab.click("Run the day")
  wait(23s)
  expect tab.count(css("#report")) == 0
  wait(2s)
  expect tab.texts(css("#report h2")) == ["Caught 0 of 1 earthquake, with 4 false alarms"]
  expect tab.texts(css(".totals")) == ["4 caught, 1 missed, 3 correctly ignored."]
  expect tab.texts(css("#report tbody tr")) == expected_log(first_try, Day(recipe(:attic), 1)).0
  expect tab.texts(css(".closer .badge")) == ["Missed"]
  expect tab.texts(css(".advice")) == [
    "The regional earthquake at 10:21 drew 0.4 mm, too little to be caught. The weight rides along with it, when it should be left behind. Try a softer spring: Soft.",
  ]
  expect tab.count(css(".goals .earned")) == 0 and best_stars(tab) == "0 of 3 stars"
}

test "loud trams are listed as false alarms, under words that say why" {
  set_time_limit(120s)
  tab = open_workshop()
  tab.type("Day", "2")
  run_day(tab)
  expect tab.texts(css("#report h2")) == ["Caught 0 of 1 earthquake, with 4 false alarms"]
  expect tab.texts(css(".totals")) == ["4 caught, 1 missed, 3 correctly ignored."]
  expect tab.texts(css("#report tbody tr")) == expected_log(first_try, Day(recipe(:attic), 2)).0
  expect tab.has_text(css("#report"), "both 10.0 mm and 3 times the widest ink in the 25 minutes")
}

test "a good pen earns three stars, which outlast a worse run and a reload" {
  set_time_limit(120s)
  tab = open_workshop()
  build_good_pen(tab)
  run_day(tab)
  expect tab.texts(css("#report h2")) == ["Caught 1 of 1 earthquake, with no false alarms"]
  expect tab.count(css(".goals .earned")) == 3

  tab.click("Steel rod")
  expect tab.texts(css("#report tbody tr")) == expected_log(good_pen, Day(recipe(:attic), 1)).0
  run_day(tab)
  expect tab.texts(css(".goals li"))
    == ["★ Catch every earthquake", "☆ Raise no false alarm", "★ Keep the pen off its stops"]
  expect tab.texts(css(".closer .badge")) == ["Caught: false alarm"]
  tab.reload()
  expect best_stars(tab) == "3 of 3 stars"
  go_to(tab, "Tram street")
  expect best_stars(tab) == "0 of 3 stars"
}

test "the log is of the chosen place and day, and goes when either changes" {
  set_time_limit(120s)
  tab = open_workshop()
  go_to(tab, "Lighthouse")
  for part in ["Anvil", "Soft"] { tab.click(part) }
  tab.type("Day", "77")
  run_day(tab)
  swaying = Instrument { ..first_try, weight: :anvil, spring: :soft }
  (rows, background) = expected_log(swaying, Day(recipe(:lighthouse), 77))
  expect tab.texts(css("#report tbody tr")) == rows and rows.size == 9 and background > 20
  expect tab.has_text(
    css("#report"),
    "scribble stayed within {(F64(background) / 10.0).to_fixed(1)} mm",
  )
  expect tab.has_text(css("#report"), "that, {(F64(background) * 0.3).to_fixed(1)} mm")

  tab.click(role(:button, "Verdict"))
  expect tab.texts(css("#report tbody tr")).sorted() == rows
  tab.click("Another day")
  expect tab.count(css("#report")) == 0
}

test "the hint is for the chosen place and the pen that ran, and doing as it says wins" {
  set_time_limit(120s)
  tab = open_workshop()
  go_to(tab, "Dance hall")
  for part in ["Cannonball", "Lamp oil", "Cord"] { tab.click(part) }
  tab.type("Lever 1", "7")
  tab.type("Lever 2", "6")
  run_day(tab)
  hint = tab.texts(css(".advice"))
  expect hint[0].contains("raised a false alarm") and hint[0].ends_with("a softer spring: Firm.")
  tab.click("Firm")
  expect tab.texts(css(".advice")) == hint
  run_day(tab)
  expect tab.has_text(css(".advice"), "A clean record") and best_stars(tab) == "3 of 3 stars"
}

test "every place can be won on the page, and lights only its own stars" {
  set_time_limit(120s)
  place = each(Place.all)
  tab = report_on(winner(place), place, 1)
  expect tab.texts(css("#report tbody tr")) == expected_log(winner(place), Day(recipe(place), 1)).0
  expect tab.has_text(css(".advice"), "A clean record")
  expect all_best_stars(tab) == Place.all.map(other => if other == place { 3 } else { 0 })
}

test "a pen that catches every earthquake, but draws the trams and hits its stop, earns one star" {
  set_time_limit(120s)
  tab = report_on(Instrument { ..winner(:fault), levers: [8, 8, 3], link: :wire }, :fault, 1)
  expect tab.texts(css(".goals li"))
    == ["★ Catch every earthquake", "☆ Raise no false alarm", "☆ Keep the pen off its stops"]
  expect tab.texts(css("#report tbody tr")).any(row => row.ends_with(" 25.0 mm Caught"))
  expect best_stars(tab) == "1 of 3 stars"
}

test "stars that were saved earlier are read, and a better day raises only its own place's" {
  set_time_limit(120s)
  tab = open_workshop()
  tab.store(:local, "progress", `{"best":[["attic",1],["dance_hall",1],["fault",3]]}`)
  tab.reload()
  expect all_best_stars(tab) == [1, 0, 1, 0, 0, 3]

  go_to(tab, "Dance hall")
  for part in ["Cannonball", "Lamp oil", "Cord"] { tab.click(part) }
  tab.type("Lever 1", "7")
  tab.type("Lever 2", "6")
  run_day(tab)
  expect tab.count(css(".goals .earned")) == 2
  tab.reload()
  expect all_best_stars(tab) == [1, 0, 2, 0, 0, 3]
}

test "stars outlast a save by a tab that hadn't heard of them, and damage to another place's" {
  set_time_limit(120s)
  tab = report_on(winner(:attic), :attic, 1)
  tab.store(
    :local,
    "progress",
    each(`{"best":[["fault",2]]}`, `{"best":[["attic",3],["fault",4]]}`),
  )
  tab.reload()
  expect best_stars(tab) == "3 of 3 stars"
}

test "another tab's awards are added to this one's, and a damaged award costs no others" {
  set_time_limit(120s)
  tab = report_on(winner(:attic), :attic, 1)
  tab.store_file("awards/attic-1", `{"place":"attic","stars":1}`.bytes)
  tab.store_file("awards/tramway-2", `{"place":"tramway","stars":2}`.bytes)
  tab.store_file("awards/fault-3", `{"place":"fault","stars":4}`.bytes)
  tab.reload()
  expect all_best_stars(tab) == [3, 2, 0, 0, 0, 0]
}

test "a day that's left for another place earns nothing in either" {
  set_time_limit(120s)
  tab = open_workshop()
  build_good_pen(tab)
  tab.click("Run the day")
  wait(23s)
  go_to(tab, "Tram street")
  wait(2s)
  expect tab.count(css("#report")) == 0 and all_best_stars(tab) == [0, 0, 0, 0, 0, 0]
}

test "a day that's abandoned earns nothing" {
  tab = open_workshop()
  build_good_pen(tab)
  tab.click("Run the day")
  tab.click("Back to the bench")
  expect tab.count(css("#report")) == 0 and best_stars(tab) == "0 of 3 stars"
}

test "two tabs that run at once each keep their own parts, and the better score stands" {
  set_time_limit(120s)
  first = open_workshop()
  second = open_workshop()
  first.click("Run the day")
  build_good_pen(second)
  run_day(second)
  first.click("Skip to the end")
  expect first.texts(css("#report h2")) == ["Caught 0 of 1 earthquake, with 4 false alarms"]
  expect best_stars(first) == "3 of 3 stars" and best_stars(second) == "3 of 3 stars"
}

test "on a phone, a loss leads back to the parts, and a win on to the next place" {
  set_time_limit(120s)
  tab = open_workshop()
  tab.resize(390, 600)
  run_day(tab)
  tab.click("Back to the parts")
  expect tab.bounding_box(css("#parts")).y.abs() < 1.0
  expect not tab.is_visible("Next: Tram street")
  build_good_pen(tab)
  run_day(tab)
  tab.click("Next: Tram street")
  expect tab.has_text(css(".brief"), "number 12") and tab.count(css("#report")) == 0
  expect tab.bounding_box(css(".brief")).y > 0.0
}

test "a report names its own day and parts, whatever is fitted afterward" {
  set_time_limit(120s)
  tab = report_on(good_pen, :attic, 42)
  tab.click("Anvil")
  expect tab.texts(css(".run-name"))
    == ["Day 42: Cannonball, Soft, Olive oil, levers 10 and 4, Cord"]
}

test "neither the end of a day nor Back to the parts moves the focus" {
  set_time_limit(120s)
  tab = open_workshop()
  run_day(tab)
  expect is_in_view(tab, "#report", within: 13.0) and tab.is_focused("Run the day")
  expect not tab.is_visible("Back to the parts")
  tab.resize(390, 800)
  tab_to(tab, "Back to the parts")
  tab.press("enter")
  expect is_in_view(tab, "#parts", within: 1.0) and tab.is_focused("Back to the parts")
}

test "a win in the last place leads nowhere" {
  set_time_limit(120s)
  tab = report_on(firm_iron, :fault, 1)
  expect tab.texts(css("#report h2")) == ["Caught 4 of 4 earthquakes, with no false alarms"]
  expect tab.count(css(".goals .earned")) == 3 and tab.count(css(".findings button")) == 0
}
