// A run is some parts, in a place, on a day. Those three decide all that's on its paper.
import json { Json }
import ./day { Day, DayNumber }
import ./parts { Instrument }
import ./places { Place, recipe }
import ./trial { Trial }

pub data Run { place: Place, day: DayNumber, instrument: Instrument }
pub Run is Json

// A run, with what it recorded.
pub type Recording { pub readonly run: Run, pub readonly trial: Frozen<Trial> }
  // However a run is come by, its ink and verdicts are those of its own parts, place and day.
  claim identical(@trial, Frozen.of(Trial(@run.instrument, Day(recipe(@run.place), @run.day))))

pub fn Recording.new(run: Run) -> Recording {
  claim result.run == run

  Recording { run, trial: Frozen.of(Trial(run.instrument, Day(recipe(run.place), run.day))) }
}
