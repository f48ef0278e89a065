import ./events { Event, Kind }
import ./pen { Swing }
import ./verdicts { Entry, Verdict }

fn entry(hour: Int, kind: Kind, verdict: Verdict, swing: Swing) -> Entry {
  event = Event { kind, start: 600 * hour, end: 600 * hour + 1, hertz: 1.0, microns: 1.0 }
  Entry { event, swing, lead_in: 0, verdict }
}

fn worst(entries: [Entry]) -> Text? {
  logbook = Logbook { background: 15, entries }
  worst_fault(logbook).map(fault => fault.describe(logbook))
}

test "each worse fault takes the place of the last" {
  var entries: List<Entry> = [entry(1, :local, :caught, 249), entry(2, :tram, :ignored, 44)]
  expect worst(entries) is none
  entries.push(entry(3, :regional, :caught, 250))
  expect worst(entries) == "The regional earthquake at 03:00 drove the pen into its stop."
  entries.push(entry(4, :tram, :caught, 45))
  expect worst(entries) == "The tram at 04:00 drew 4.5 mm, and raised a false alarm."
  entries.push(entry(5, :footsteps, :caught, 46))
  expect worst(entries) == "The footsteps at 05:00 drew 4.6 mm, and raised a false alarm."
  entries.push(entry(6, :local, :missed, 30))
  expect worst(entries)
    == "The local earthquake at 06:00 drew 3.0 mm, and didn't stand clear of 1.5 mm of background scribble."
  entries.push(entry(7, :distant, :missed, 29))
  expect worst(entries) == "The distant earthquake at 07:00 drew 2.9 mm, too little to be caught."
}

test "of events that tie, the advice and the close-up both take the earlier" {
  (kind, verdict, swing) = each(
    (Kind.local, Verdict.missed, 25),
    (Kind.tram, Verdict.caught, 50),
    (Kind.local, Verdict.caught, 250),
  )
  entries: List<Entry> = [
    entry(1, :regional, :caught, 100),
    entry(2, kind, verdict, swing),
    entry(3, kind, verdict, swing),
  ]
  expect worst(entries)?.contains(" at 02:00 ") == true
  expect most_telling(Logbook { background: 15, entries }) == 1
}
