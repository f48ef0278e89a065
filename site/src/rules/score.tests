import ../samples { entry_of }

fn goals_met(entries: List<Entry>) -> List<Goal> {
  Goal.all.filter(goal => is_met(goal, Logbook { background: 10, entries }))
}

test "each kind of slip costs its own star" {
  quake = entry_of(:local, :caught)
  expect goals_met([quake, entry_of(:tram, :ignored)])
    == [:every_quake, :nothing_else, :off_the_stops]
  expect goals_met([quake, entry_of(:distant, :missed)]) == [:nothing_else, :off_the_stops]
  expect goals_met([quake, entry_of(:tram, :caught)]) == [:every_quake, :off_the_stops]
  expect goals_met([entry_of(:local, :caught, swing: 250)]) == [:every_quake, :nothing_else]
}

test "a fault that's repeated costs no more, and all three kinds leave no star" {
  var entries: List<Entry> = [entry_of(:local, :caught, swing: 249)], earned = List<Int>()
  for slip in [
    entry_of(:distant, :missed),
    entry_of(:tram, :caught),
    entry_of(:local, :caught, swing: 250),
  ] {
    entries.extend([slip, slip])
    earned.push(stars(Logbook { background: 10, entries }))
  }

  expect earned == [2, 1, 0]
}

test "there are no stars without an earthquake" {
  expect goals_met([entry_of(:local, :missed), entry_of(:tram, :ignored)]).is_empty()
  expect goals_met([entry_of(:local, :missed), entry_of(:tram, :caught)]).is_empty()
  expect goals_met([]).is_empty()
}

test "the tally keeps false alarms apart from earthquakes" {
  entries = [entry_of(:local, :caught)]
    + List.filled(2, entry_of(:tram, :caught))
    + List.filled(3, entry_of(:distant, :missed))
    + List.filled(4, entry_of(:footsteps, :ignored))
  expect tally(entries) == Tally { quakes_caught: 1, false_alarms: 2, missed: 3, ignored: 4 }
}
