// The six places where a pen is wanted. Each has a different lesson in it.
import ./day { Batch, Day, Recipe, has_lulls }
import ./events { Kind }
import ./ground { Unrest }
import ./parts { Instrument, Levers, Link, Oil, Spring, Weight }

pub table Place | label: Str {
  attic         | "The attic"
  tramway       | "Tram street"
  dance_hall    | "Dance hall"
  lighthouse    | "Lighthouse"
  observatory   | "Observatory"
  fault         | "The fault"
}

pub table brief(place: Place) -> Str {
  :attic       => "An earthquake is due from over the hills today. Build a pen that draws it, and not the trams."
  :tramway     => "The number 12 runs right under the window. Somewhere in its rattle are two slow, far earthquakes."
  :dance_hall  => "They're learning the polka upstairs. Two small local earthquakes shake nearly as fast as the dancers."
  :lighthouse  => "The sea heaves this rock slowly all day. Shut that out, and catch three quick tremors."
  :observatory => "Two earthquakes on the far side of the world will move this table by less than a hair's width."
  :fault       => "A big one is coming, among some little ones. Get them all on paper without hitting the stops."
}

pub fn recipe(place: Place) -> Recipe {
  claim never panics

  Recipe(unrest(place), batches(place))
}

// Whatever its number, a day has quiet round each event, and an earthquake to win stars with.
pub proof fn every_day_is_playable(place: Place, number: Int) {
  claim has_lulls(Day(recipe(place), number).timetable.events)
  claim any event in Day(recipe(place), number).timetable.events { event.kind.is_quake }
}

table unrest(place: Place) -> Unrest {
  :lighthouse  => Unrest { hum: 4.0, swell: 420.0 }
  :observatory => Unrest { hum: 1.5, swell: 1.5 }
  else         => Unrest { hum: 6.0, swell: 5.0 }
}

fn batches(place: Place) -> List<Batch> {
  match place {
    :attic => [batch(1, :regional, 220.0), batch(4, :tram, 150.0), batch(3, :footsteps, 70.0)]
    :tramway => [batch(2, :distant, 170.0), batch(6, :tram, 380.0), batch(2, :footsteps, 110.0)]
    :dance_hall => [batch(2, :local, 90.0), batch(1, :tram, 150.0), batch(8, :footsteps, 170.0)]
    :lighthouse => [batch(3, :local, 130.0), batch(2, :tram, 130.0), batch(4, :footsteps, 90.0)]
    :observatory => [batch(2, :distant, 26.0), batch(2, :tram, 110.0), batch(4, :footsteps, 70.0)]
    :fault => [
      batch(1, :regional, 1100.0),
      batch(3, :local, 140.0),
      batch(3, :tram, 140.0),
      batch(3, :footsteps, 60.0),
    ]
  }
}

fn batch(count: Int, kind: Kind, microns: F64) -> Batch { Batch { kind, count, microns } }

// An instrument that wins here on any day, which the hints lead toward. A search through the parts
// found these, and slow/every_day.stet tries them on every day.
pub fn winner(place: Place) -> Instrument {
  match place {
    :attic => build(:cannonball, :soft, :medium, [8, 6], :cord)
    :tramway => build(:anvil, :limp, :medium, [8, 8], :rubber)
    :dance_hall => build(:cannonball, :firm, :medium, [8, 7], :cord)
    :lighthouse => build(:anvil, :stiff, :thick, [10, 9], :cord)
    :observatory => build(:anvil, :soft, :thin, [6, 6, 5], :rubber)
    :fault => build(:flatiron, :firm, :medium, [8, 8], :cord)
  }
}

fn build(weight: Weight, spring: Spring, oil: Oil, levers: Levers, link: Link) -> Instrument {
  Instrument { weight, spring, oil, levers, link }
}
