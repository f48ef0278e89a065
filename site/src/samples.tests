// Values that the tests of several files use. helpers.tests has the steps that drive the page.
import json
import ./rules/events { Event, Kind, samples_per_hour }
import ./rules/notebook { Line }
import ./rules/parts { Instrument, Levers, Link, Oil, Spring, Weight }
import ./rules/pen { Swing }
import ./rules/run { Run }
import ./rules/score { Stars }
import ./rules/verdicts { Entry, Verdict }

pub fn pen_of(weight: Weight, spring: Spring, oil: Oil, levers: Levers, link: Link) -> Instrument {
  Instrument { weight, spring, oil, levers, link }
}

// Each of these is nearer to winning the attic, and the last one does.
pub const build_a = pen_of(:plumb_bob, :stiff, :dry, [5, 4], :rod)
pub const build_b = pen_of(:plumb_bob, :soft, :dry, [8, 6], :rod)
pub const build_c = pen_of(:plumb_bob, :soft, :dry, [8, 6], :cord)
pub const build_d = pen_of(:cannonball, :soft, :dry, [8, 6], :cord)
pub const build_e = pen_of(:cannonball, :soft, :medium, [8, 6], :cord)
pub const five_builds: List<Instrument> = [build_a, build_b, build_c, build_d, build_e]

// This wins the attic too. `build_good_pen` fits it from the shelf.
pub const good_pen = pen_of(:cannonball, :soft, :medium, [10, 4], :cord)

// At the fault on day 1, the firm one wins, and the soft one hits its stop in the big earthquake.
pub const firm_iron = pen_of(:flatiron, :firm, :medium, [8, 8], :cord)
pub const soft_iron = pen_of(:flatiron, :soft, :medium, [8, 8], :cord)

// These ring to the stop between events: one at Tram street on day 12, and one at the fault on
// day 10.
pub const ringing_cannonball = pen_of(:cannonball, :limp, :dry, [7, 8], :cord)
pub const ringing_iron = pen_of(:flatiron, :soft, :dry, [6, 7], :cord)

// An event for a test to which its speed and size don't matter.
pub fn event_of(kind: Kind, start: Int, end: Int) -> Event {
  Event { kind, start, end, hertz: 1.0, microns: 1.0 }
}

// An entry that has just the verdict and swing that it's given, with no ink behind it.
pub fn entry_of(kind: Kind, verdict: Verdict, swing: Swing = 50, hour: Int = 0) -> Entry {
  start = hour * samples_per_hour
  Entry { event: event_of(kind, start, start + 1), swing, lead_in: 0, verdict }
}

// A line of the attic's notebook, as it's saved. By default it has build B's figures for day 1.
pub fn saved_line(day: Int, written: Moment = Moment.epoch(), stars: Stars = 2) -> Text {
  run = Run { place: :attic, day, instrument: build_b }
  json.encode(Line { run, written, caught: 1, quakes: 1, false_alarms: 7, stars })
}
