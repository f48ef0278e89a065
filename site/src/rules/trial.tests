import ../samples { good_pen, ringing_cannonball, ringing_iron }
import ./events { clock_time }
import ./parts { first_try }
import ./places { Place, recipe }
import ./score { Tally, stars, tally }
import ./verdicts { Entry }

fn logbook_of(instrument: Instrument, place: Place, day: Int) -> Logbook {
  Trial(instrument, Day(recipe(place), day)).logbook
}

fn false_alarm_times(logbook: Logbook) -> List<Text> {
  logbook.entries
    .filter(entry => entry.is_false_alarm())
    .map(entry => clock_time(entry.event.start))
}

fn entry_at(logbook: Logbook, time: Str) -> Entry {
  logbook.entries.first_where(entry => clock_time(entry.event.start) == time)
    else panic("no event starts then")
}

fn is_about(ink: Int, mm: F64) -> Bool { (F64(ink) / 10.0).is_near(mm, 0.04 * mm) }

test "loud trams are false alarms, even on a day when the weight rings on after one" {
  logbook = logbook_of(first_try, :attic, 2)
  expect false_alarm_times(logbook) == ["03:08", "12:26", "14:40", "16:08"]
  expect tally(logbook.entries) == Tally { false_alarms: 4, missed: 1, ignored: 3 }
  footsteps = entry_at(logbook, "06:14")
  expect footsteps.verdict == :ignored and is_about(footsteps.swing, 10.9)
}

test "on such a day, a tram under 10 mm is still ignored, and an earthquake over it is missed" {
  logbook = logbook_of(first_try, :attic, 9999)
  expect false_alarm_times(logbook) == ["02:26", "11:41", "13:13"]
  tram = entry_at(logbook, "16:12")
  expect tram.verdict == :ignored and is_about(tram.swing, 8.2)
  quakes = logbook.entries.filter(entry => entry.event.kind.is_quake)
  expect quakes[0].verdict == :missed and is_about(quakes[0].swing, 14.0)
}

test "a swell that fills the paper all day raises no false alarm" {
  swaying = Instrument {
    weight: :anvil,
    spring: :limp,
    oil: :medium,
    levers: [8, 8],
    link: :rubber,
  }

  entries = logbook_of(swaying, :lighthouse, 1).entries
  expect entries.all(entry => 115 <= entry.swing <= 220)
  expect tally(entries) == Tally { missed: 3, ignored: 6 }
}

test "a light weight in thick oil draws a tram at its full size" {
  oily = Instrument { weight: :plumb_bob, spring: :limp, oil: :thick, levers: [10, 10], link: :rod }
  logbook = logbook_of(oily, :tramway, 1)
  expect 110 <= entry_at(logbook, "00:43").swing <= 128
  expect tally(logbook.entries).missed == 2
}

test "a heavy weight in olive oil draws the attic's earthquake at 9.2 mm, for three stars" {
  logbook = logbook_of(good_pen, :attic, 1)
  expect is_about(logbook.entries.filter(entry => entry.event.kind.is_quake)[0].swing, 9.2)
  expect stars(logbook) == 3
}

test "a tram that passes while the pen is swinging to the stop is ignored, on a day with no stars" {
  logbook = logbook_of(ringing_cannonball, :tramway, 12)
  tram = entry_at(logbook, "04:19")
  expect (tram.event.kind, tram.swing, tram.verdict) == (:tram, 250, :ignored)
  expect stars(logbook) == 0
}

test "an earthquake's own ringing is background for the whole day" {
  logbook = logbook_of(ringing_iron, :fault, 10)
  expect logbook.background == 250 and entry_at(logbook, "11:45").swing == 69
  expect tally(logbook.entries).missed == 4
}
