import ./events { Kind }
import ./pen { Swing }
import ./verdicts { Verdict }

fn entry(kind: Kind, verdict: Verdict, swing: Swing = 50) -> Entry {
  event = Event { kind, start: 0, end: 1, hertz: 1.0, microns: 1.0 }
  Entry { event, swing, lead_in: 0, verdict }
}

fn goals_met(entries: List<Entry>) -> List<Goal> {
  Goal.all.filter(goal => is_met(goal, Logbook { background: 10, entries }))
}

test "each kind of slip costs its own star" {
  quake = entry(:local, :caught)
  expect goals_met([quake, entry(:tram, :ignored)]) == [:every_quake, :nothing_else, :off_the_stops]
  expect goals_met([quake, entry(:distant, :missed)]) == [:nothing_else, :off_the_stops]
  expect goals_met([quake, entry(:tram, :caught)]) == [:every_quake, :off_the_stops]
  expect goals_met([entry(:local, :caught, swing: 250)]) == [:every_quake, :nothing_else]
}

test "a fault that's repeated costs no more, and all three kinds leave no star" {
  var entries: List<Entry> = [entry(:local, :caught, swing: 249)], earned = List<Int>()
  for slip in [
    entry(:distant, :missed),
    entry(:tram, :caught),
    entry(:local, :caught, swing: 250),
  ] {
    entries.extend([slip, slip])
    earned.push(stars(Logbook { background: 10, entries }))
  }

  expect earned == [2, 1, 0]
}

test "there are no stars without an earthquake" {
  expect goals_met([entry(:local, :missed), entry(:tram, :ignored)]).is_empty()
  expect goals_met([entry(:local, :missed), entry(:tram, :caught)]).is_empty()
  expect goals_met([]).is_empty()
}

test "the tally keeps false alarms apart from earthquakes" {
  entries = [entry(:local, :caught)]
    + List.filled(2, entry(:tram, :caught))
    + List.filled(3, entry(:distant, :missed))
    + List.filled(4, entry(:footsteps, :ignored))
  expect tally(entries) == Tally { quakes_caught: 1, false_alarms: 2, missed: 3, ignored: 4 }
}
