// A seeded day of shaking.
import random
import ./events { Event, Kind, Timetable, samples_per_day }
import ./ground { Unrest, shake }
import ./pen { samples_per_second }

// So many events of one kind, each of about this size.
pub data Batch { kind: Kind, count: Int = 1, microns: F64 }

// What a day is made of. The seed chooses the order and the times, and varies each event a little.
pub data Recipe { unrest: Unrest, batches: List<Batch> }

pub data Day { timetable: Timetable, ground: List<F64> } where ground.size == samples_per_day

// There's a lull round every event, in which the pen shows its background scribble.
const least_lull = 5 * samples_per_second / 2

pub fn Day.new(recipe: Recipe, seed: Int) -> Day {
  timetable = plan(recipe.batches, seed)
  ground = List.filled_by(samples_per_day, sample => {
    recipe.unrest.at(sample) + timetable.events.sum(event => shake(event, sample))
  })

  Day { timetable, ground }
}

fn plan(batches: [Batch], seed: Int) -> Timetable {
  var rng = random.new(seed)
  var queue = batches.flat_map(batch => List.filled(batch.count, batch))
  rng.shuffle(edit queue)

  // The day's spare time is cut at random points, and each event is put off by one of them.
  spare = samples_per_day - least_lull - queue.sum(batch => batch.length() + least_lull)
  var delays = List<Int>()
  for _ in queue { delays.push(rng.below(spare)) }
  delays.sort()

  var timetable = Timetable(), earliest = least_lull
  for i, batch in queue {
    typical = batch.event_at(earliest + delays[i])
    hertz = typical.hertz * vary(edit rng)
    microns = typical.microns * vary(edit rng)
    if not timetable.add(Event { ..typical, hertz, microns }) { panic("two events overlap") }
    earliest += batch.length() + least_lull
  }

  timetable
}

// A factor within 8% of 1.
fn vary(edit rng: random.Rng) -> F64 { 0.92 + 0.16 * rng.float() }

fn Batch.length(self) -> Int { @kind.seconds * samples_per_second }

// A typical event of this batch.
pub fn Batch.event_at(self, start: Int) -> Event {
  Event { kind: @kind, start, end: start + @length(), hertz: @kind.hertz, microns: @microns }
}
