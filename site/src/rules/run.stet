// A run is some parts, in a place, on a day. Those three decide all that's on its paper.
import json { Json }
import ./changes { parts_apart, steps_toward }
import ./day { Day, DayNumber }
import ./parts { Instrument }
import ./places { Place, recipe }
import ./trial { Trial }

pub data Run { place: Place, day: DayNumber, instrument: Instrument }
pub Run is Json

// Levers of equal leverage count as the same.
pub fn Run.is_same(self, other: Run) -> Bool {
  claim result
    == (@place == other.place
      and @day == other.day
      and parts_apart(@instrument, other.instrument) == 0)

  @place == other.place
    and @day == other.day
    and steps_toward(@instrument, other.instrument).is_empty()
}

// A run, with what it recorded.
pub type Recording { pub readonly run: Run, pub readonly trial: Frozen<Trial> }
  // However a run is come by, its ink and verdicts are those of its own parts, place and day.
  claim identical(@trial, Frozen.of(Trial(@run.instrument, Day(recipe(@run.place), @run.day))))

pub fn Recording.new(run: Run) -> Recording {
  claim result.run == run

  Recording { run, trial: Frozen.of(Trial(run.instrument, Day(recipe(run.place), run.day))) }
}
