import /slow/fingerprint { certificate }
import ./parts { first_try }
import ./score { is_met, stars, tally }
import ./trial { Trial }

// How many there are of each kind: distant, regional, local, footsteps and tram.
fn promised(place: Place) -> List<Int> {
  match place {
    :attic => [0, 1, 0, 3, 4]
    :tramway => [2, 0, 0, 2, 6]
    :dance_hall => [0, 0, 2, 8, 1]
    :lighthouse => [0, 0, 3, 4, 2]
    :observatory => [2, 0, 0, 4, 2]
    :fault => [0, 1, 3, 3, 3]
  }
}

test "a day has the earthquakes of its brief, and only unrest for 25 minutes before each event" (
  number: Int,
) {
  set_time_limit(120s)
  for place in Place.all {
    day = Day(recipe(place), number)
    planned = day.timetable.events
    expect Kind.all.map(kind => planned.count(event => event.kind == kind)) == promised(place)
    for event in planned {
      quiet = List.filled_by(250, i => unrest(place).at(event.start - 250 + i))
      expect day.ground[event.start - 250..event.start] == quiet
    }
  }
}

test "every place can be won, on any of its first twelve days" {
  set_time_limit(120s)
  place = each(Place.all)
  expect stars(Trial(winner(place), Day(recipe(place), each(1..=12))).logbook) == 3
}

type LaterDay = Int where 13 <= it <= 9999

test "and on any later day" (place: Place, number: LaterDay) {
  set_time_limit(120s)
  expect stars(Trial(winner(place), Day(recipe(place), number)).logbook) == 3
}

// Of all the days, these have the faintest earthquake, the nearest thing to a false alarm, and the
// widest swing.
table closest_calls(place: Place) -> List<Int> {
  :attic       => [4705, 62, 2519]
  :tramway     => [696, 57, 293]
  :dance_hall  => [3007, 86, 532, 209]
  :lighthouse  => [4647, 1356, 903]
  :observatory => [6048, 958, 4461]
  :fault       => [302, 62, 9048]
}

test "and on the days that its winner comes closest to losing" {
  set_time_limit(120s)
  place = each(Place.all)
  expect stars(Trial(winner(place), Day(recipe(place), each(closest_calls(place)))).logbook) == 3
}

const every_day: [u8] = embed "../../../slow/every_day.txt"

test "the winners have been tried on every day since the physics, the judging or a place changed" {
  set_time_limit(120s)
  is_up_to_date = every_day.contains(certificate(each(Place.all)))
  expect is_up_to_date  // If not: stet run slow/every_day.stet --release > slow/every_day.txt
}

test "no place's winner wins everywhere" {
  instrument = winner(each(Place.all))
  expect Place.all.any(place => stars(Trial(instrument, Day(recipe(place), 1)).logbook) < 3)
}

test "the instrument that's on the bench at first records only the trams" {
  entries = Trial(first_try, Day(recipe(:attic), 1)).logbook.entries
  expect entries.all(entry => (entry.verdict == :caught) == (entry.event.kind == :tram))
}

test "a pen that strikes its stop between two samples doesn't keep the star for that" {
  lively = build(:cannonball, :firm, :thin, [9, 4, 7], :wire)
  logbook = Trial(lively, Day(recipe(:tramway), 1)).logbook
  expect is_met(:every_quake, logbook)
  expect not is_met(:off_the_stops, logbook)
}
