// Trying each winner on every day is too slow for the gate. So every_day.stet leaves a fingerprint
// of what it tried in every_day.txt, and a test fails as soon as that's out of date.
import crc
import ../site/src/rules/day { Day, plan }
import ../site/src/rules/places { Place, recipe, winner }
import ../site/src/rules/score { stars }
import ../site/src/rules/trial { Trial }

pub const last_day = 9999

// The line that every_day.txt has for a place whose winner never loses.
pub fn certificate(place: Place) -> Text {
  "{place.label}: all {last_day} days are won, with fingerprint {fingerprint(place).hex(8)}"
}

// It covers every day's timetable, and the winner's whole run on the first twelve days.
fn fingerprint(place: Place) -> u32 {
  var digest: u32 = 0
  for number in 1..=last_day {
    for event in plan(recipe(place).batches, number).events {
      mix(edit digest, [
        Int(event.kind),
        event.start,
        event.end,
        fine(event.hertz),
        fine(event.microns),
      ])
    }
  }

  for number in 1..=12 {
    trial = Trial(winner(place), Day(recipe(place), number))
    logbook = trial.logbook
    for pose in trial.poses { mix(edit digest, [fine(pose.drive), pose.ink]) }
    for entry in logbook.entries {
      mix(edit digest, [Int(entry.verdict), entry.swing, logbook.threshold_for(entry)])
    }

    mix(edit digest, [stars(logbook)])
  }

  digest
}

// A figure is taken to a thousandth, so that a float's last digits don't matter.
fn fine(figure: F64) -> Int { (1000.0 * figure).round().to_int_clamped() }

fn mix(edit digest: u32, figures: [Int]) {
  for figure in figures { digest = crc.crc32(digest, "{figure} ") }
}
