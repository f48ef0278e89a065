import ./day { Day }
import ./parts { first_try }
import ./score { stars, tally }
import ./trial { Trial }

test "every place can be won, on any of its first twelve days" {
  set_time_limit(120s)
  place = each(Place.all)
  expect stars(Trial(winner(place), Day(recipe(place), each(1..=12))).logbook) == 3
}

type LaterDay = Int where 13 <= it <= 9999

test "and on any later day" (place: Place, number: LaterDay) {
  set_time_limit(120s)
  expect stars(Trial(winner(place), Day(recipe(place), number)).logbook) == 3
}

test "no place's winner wins everywhere" {
  instrument = winner(each(Place.all))
  expect Place.all.any(place => stars(Trial(instrument, Day(recipe(place), 1)).logbook) < 3)
}

test "the instrument that's on the bench at first records only the trams" {
  entries = Trial(first_try, Day(recipe(:attic), 1)).logbook.entries
  expect entries.all(entry => (entry.verdict == :caught) == (entry.event.kind == :tram))
}
