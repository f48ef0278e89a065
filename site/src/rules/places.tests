import ./day { Day }
import ./parts { Instrument, Levers, Link, Oil, Spring, Weight, first_try }
import ./score { stars, tally }
import ./trial { Trial }

fn build(weight: Weight, spring: Spring, oil: Oil, levers: Levers, link: Link) -> Instrument {
  Instrument { weight, spring, oil, levers, link }
}

// A search through the parts found these.
fn winner(place: Place) -> Instrument {
  match place {
    :attic => build(:cannonball, :soft, :medium, [8, 6], :cord)
    :tramway => build(:anvil, :limp, :medium, [8, 8], :rubber)
    :dance_hall => build(:cannonball, :firm, :medium, [8, 6], :cord)
    :lighthouse => build(:anvil, :stiff, :thick, [10, 9], :cord)
    :observatory => build(:anvil, :soft, :thin, [6, 6, 5], :rubber)
    :fault => build(:flatiron, :firm, :medium, [8, 8], :cord)
  }
}

test "every place can be won, on any of its first twelve days" {
  set_time_limit(120s)
  place = each(Place.all)
  expect stars(Trial(winner(place), Day(recipe(place), each(1..=12))).logbook) == 3
}

test "no place's winner wins everywhere" {
  instrument = winner(each(Place.all))
  expect Place.all.any(place => stars(Trial(instrument, Day(recipe(place), 1)).logbook) < 3)
}

test "the instrument that's on the bench at first records only the trams" {
  entries = Trial(first_try, Day(recipe(:attic), 1)).logbook.entries
  expect entries.all(entry => (entry.verdict == :caught) == (entry.event.kind == :tram))
}
