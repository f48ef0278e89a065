// Checks that each place's winner earns three stars on all 9,999 days. It takes over a minute.
import parallel
import ../site/src/rules/day { Day }
import ../site/src/rules/places { Place, recipe, winner }
import ../site/src/rules/score { stars }
import ../site/src/rules/trial { Trial }

fn main() -> u8 {
  numbers = List.filled_by(9999, i => i + 1)
  for place in Place.all {
    lost = parallel.filter(
      numbers,
      number => stars(Trial(winner(place), Day(recipe(place), number)).logbook) < 3,
    )
    if lost.first() is some(first) {
      Console.print("{place.label}: {lost.size} days are lost, starting with day {first}")
      return 1
    }

    Console.print("{place.label}: every day is won")
  }

  0
}
