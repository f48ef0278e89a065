// The event that the close-up opens on, and that the sheet outlines.
import test_tabs { BrowserTab, css }
import ../helpers { report_on }
import ../rules/day { Day, DayNumber }
import ../rules/parts { Instrument }
import ../rules/places { Place, recipe }
import ../samples { build_b, firm_iron, pen_of, soft_iron }
import ./background_time { expect_the_background }
import ./paper_helpers { first_day, quake_of, sheet_color, title_of }

with test_tabs

// The events of a day that the sheet has outlined. The outline fills the pixel just under the lower
// stop, where ink at the stop covers less than half.
fn outlined(tab: BrowserTab, day: Day) -> List<Text> {
  day.timetable.events
    .filter(event => sheet_color(tab, (event.start + event.end) / 2, -25.5).g < 130)
    .map(title_of)
}

fn expect_the_advices_event(tab: BrowserTab, day: Day) {
  [advice] = tab.texts(css(".advice")) else panic("there's no advice")
  [title] = tab.texts(css(".closer h3")) else panic("there's no close-up")
  expect if advice.starts_with("A clean record.") {
    title == title_of(quake_of(day))
  } else {
    advice.starts_with("The {title.lower_ascii()} ")
  }

  expect outlined(tab, day) == [title]
}

test "the close-up opens on the loudest false alarm, which the hint names, and can go on from it" {
  set_time_limit(120s)
  tab = report_on(build_b, :attic, 1)
  expect tab.has_text(css(".advice"), "The tram at 20:39 drew 7.7 mm")
  expect tab.texts(css(".closer h3")) == ["Tram at 20:39"]
  expect tab.has_text(css(".closer"), "The ink reached 7.7 mm.")
  expect outlined(tab, first_day()) == ["Tram at 20:39"]
  tab.click("Next event")
  expect tab.texts(css(".closer h3")) == ["Footsteps at 22:23"]
  expect outlined(tab, first_day()) == ["Footsteps at 22:23"]
}

test "the close-up opens on the faintest miss, which the hint names" {
  set_time_limit(120s)
  tab = report_on(pen_of(:cannonball, :firm, :medium, [7, 5], :cord), :dance_hall, 1)
  misses = tab.texts(css("#report tbody tr", showing: "Missed"))
  expect misses.size == 2
  expect misses[0].starts_with("08:47") and misses[0].ends_with(" 2.7 mm Missed")
  expect tab.has_text(css(".advice"), "The local earthquake at 12:51 drew 2.5 mm")
  expect tab.texts(css(".closer h3")) == ["Local earthquake at 12:51"]
  expect outlined(tab, Day(recipe(:dance_hall), 1)) == ["Local earthquake at 12:51"]
}

test "the close-up opens on a swing at the stop, or on a clean record's first earthquake" {
  set_time_limit(120s)
  (instrument, advice, title) = each(
    (soft_iron, "at 11:51 drove the pen into its stop", "Regional earthquake at 11:51"),
    (firm_iron, "A clean record", "Local earthquake at 00:49"),
  )
  tab = report_on(instrument, :fault, 1)
  expect tab.has_text(css(".advice"), advice) and tab.texts(css(".closer h3")) == [title]
  expect outlined(tab, Day(recipe(:fault), 1)) == [title]
}

test "whatever is built, the paper opens on the advice's event, and shows where the background was" (
  instrument: Instrument,
  place: Place,
  number: DayNumber,
) {
  set_time_limit(120s)
  tab = report_on(instrument, place, number)
  day = Day(recipe(place), number)
  expect_the_advices_event(tab, day)
  expect_the_background(tab, instrument, day)
}
