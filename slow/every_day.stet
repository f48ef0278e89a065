// Checks that each place's winner earns three stars on all 9,999 days. It takes over a minute.
// The gate checks that what it printed is up to date, so run it like this, and commit the result:
//
//     stet run slow/every_day.stet --release > slow/every_day.txt
import parallel
import ../site/src/rules/day { Day }
import ../site/src/rules/places { Place, recipe, winner }
import ../site/src/rules/score { stars }
import ../site/src/rules/trial { Trial }
import ./fingerprint { certificate, last_day }

fn main() -> u8 {
  numbers = List.filled_by(last_day, i => i + 1)
  for place in Place.all {
    lost = parallel.filter(
      numbers,
      number => stars(Trial(winner(place), Day(recipe(place), number)).logbook) < 3,
    )
    if lost.first() is some(first) {
      Log.line("{place.label}: {lost.size} days are lost, starting with day {first}")
      return 1
    }

    Console.print(certificate(place))
  }

  0
}
