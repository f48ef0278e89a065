import ../samples { entry_of }
import ./events { Kind }
import ./verdicts { Entry, Verdict }

fn worst(entries: [Entry]) -> Text? {
  logbook = Logbook { background: 15, entries }
  worst_fault(logbook).map(fault => fault.describe(logbook))
}

test "each worse fault takes the place of the last" {
  var entries: List<Entry> = [
    entry_of(:local, :caught, 249, hour: 1),
    entry_of(:tram, :ignored, 44, hour: 2),
  ]
  expect worst(entries) is none
  entries.push(entry_of(:regional, :caught, 250, hour: 3))
  expect worst(entries) == "The regional earthquake at 03:00 drove the pen into its stop."
  entries.push(entry_of(:tram, :caught, 45, hour: 4))
  expect worst(entries) == "The tram at 04:00 drew 4.5 mm, and raised a false alarm."
  entries.push(entry_of(:footsteps, :caught, 46, hour: 5))
  expect worst(entries) == "The footsteps at 05:00 drew 4.6 mm, and raised a false alarm."
  entries.push(entry_of(:local, :missed, 30, hour: 6))
  expect worst(entries)
    == "The local earthquake at 06:00 drew 3.0 mm, and didn't stand clear of 1.5 mm of background scribble."
  entries.push(entry_of(:distant, :missed, 29, hour: 7))
  expect worst(entries) == "The distant earthquake at 07:00 drew 2.9 mm, too little to be caught."
}

test "of events that tie, the advice and the close-up both take the earlier" {
  (kind, verdict, swing) = each(
    (Kind.local, Verdict.missed, 25),
    (Kind.tram, Verdict.caught, 50),
    (Kind.local, Verdict.caught, 250),
  )
  entries: List<Entry> = [
    entry_of(:regional, :caught, 100, hour: 1),
    entry_of(kind, verdict, swing, hour: 2),
    entry_of(kind, verdict, swing, hour: 3),
  ]
  expect worst(entries)?.contains(" at 02:00 ") == true
  expect most_telling(Logbook { background: 15, entries }) == 1
}
