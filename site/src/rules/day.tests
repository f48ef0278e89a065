const busy = Recipe(Unrest { hum: 4.0, swell: 6.0 }, [
  Batch { kind: :distant, microns: 100.0 },
  Batch { kind: :local, microns: 150.0 },
  Batch { kind: :tram, count: 4, microns: 200.0 },
  Batch { kind: :footsteps, count: 3, microns: 120.0 },
])

test "a seed always gives the same day, and another seed gives another" {
  expect Day(busy, 7) == Day(busy, 7)
  expect Day(busy, 7).timetable != Day(busy, 8).timetable
}

test "a day has all of its recipe, with a lull round each event" (seed: Int) {
  planned = plan(busy.batches, seed).events
  expect Kind.all.map(kind => planned.count(event => event.kind == kind)) == [1, 0, 1, 3, 4]
  expect planned[0].start >= 250 and planned[8].end <= 14_150
  for i in 1..planned.size { expect planned[i].start - planned[i - 1].end >= 250 }
}

test "the ground shakes during each event, and only trembles between them" {
  day = Day(busy, each(1..4))
  for sample, microns in day.ground {
    expect microns.abs() <= 10.0 or day.timetable.events.any(event => event.covers(sample))
  }

  for event in day.timetable.events {
    widest = day.ground[event.start..event.end].map(microns => microns.abs()).max() else 0.0
    expect 0.65 * event.microns < widest <= event.microns + 10.0
  }
}
