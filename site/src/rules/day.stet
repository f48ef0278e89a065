// A seeded day of shaking.
import random
import ./events { Event, Kind, Timetable, samples_per_day }
import ./ground { Unrest, shake }
import ./pen { samples_per_second }

pub const last_day = 9999

// A day's number is its seed.
pub type DayNumber = Int where 1 <= it <= last_day

// So many events of one kind, each of about this size.
pub data Batch { kind: Kind, count: Int = 1, microns: F64 }

// What a day is made of. The seed chooses the order and the times, and varies each event a little.
pub type Recipe { pub readonly unrest: Unrest, pub readonly batches: List<Batch> }
  // A place can't ask for more than a day has room for.
  claim fits_in_a_day(@batches)

pub fn Recipe.new(unrest: Unrest, take batches: List<Batch>) -> Recipe {
  proved require fits_in_a_day(batches)

  Recipe { unrest, batches }
}

pub data Day { timetable: Timetable, ground: List<F64> } where ground.size == samples_per_day

// There's a lull round every event, in which the pen shows its background scribble.
const least_lull = 5 * samples_per_second / 2

pub spec fn fits_in_a_day(batches: [Batch]) -> Bool {
  (every batch in batches { batch.count >= 0 })
    and least_lull + batches.sum(batch => batch.count * batch.slot()) < samples_per_day
}

// Each event has 25 minutes of the day on either side, at ten samples each, with no other in them.
// So the ink "just before" a tram is never another event's.
pub spec fn has_lulls(events: [Event]) -> Bool {
  (every event in events { 250 <= event.start and event.end + 250 <= 14_400 })
    and every later in 0..events.size {
      every earlier in 0..later { events[earlier].end + 250 <= events[later].start }
    }
}

pub spec fn has_all_of(batches: [Batch], events: [Event]) -> Bool {
  every kind: Kind {
    events.count(event => event.kind == kind)
      == batches.sum(batch => if batch.kind == kind { batch.count } else { 0 })
  }
}

pub fn Day.new(recipe: Recipe, seed: Int) -> Day {
  claim never panics
  claim has_lulls(result.timetable.events)
  claim has_all_of(recipe.batches, result.timetable.events)

  timetable = plan(recipe.batches, seed)
  ground = List.filled_by(samples_per_day, sample => {
    recipe.unrest.at(sample) + timetable.events.sum(event => shake(event, sample))
  })

  Day { timetable, ground }
}

pub fn plan(batches: [Batch], seed: Int) -> Timetable {
  proved require fits_in_a_day(batches)
  claim never panics
  claim has_lulls(result.events)
  claim has_all_of(batches, result.events)

  var rng = random.new(seed)
  var queue = one_for_each_event(batches)
  rng.shuffle(edit queue)

  // The day's spare time is cut at random points, and each event is put off by one of them.
  spare = samples_per_day - least_lull - queue.sum(batch => batch.slot())
  var delays = List<Int>()
  for _ in queue { delays.push(rng.below(spare)) }
  delays.sort()

  var timetable = Timetable(), earliest = least_lull
  for i, batch in queue {
    invariant earliest == least_lull + queue[..i].sum(done => done.slot())
    invariant has_lulls(timetable.events)
    invariant every event in timetable.events {
      i > 0 and event.end + least_lull <= earliest + delays[i - 1]
    }

    invariant every kind: Kind {
      timetable.events.count(event => event.kind == kind)
        == queue[..i].count(done => done.kind == kind)
    }

    // What's been placed so far is part of the whole, so this event ends within the day.
    prove queue[..i + 1].sum(done => done.slot()) <= queue.sum(done => done.slot())
    typical = batch.event_at(earliest + delays[i])
    hertz = typical.hertz * vary(edit rng)
    microns = typical.microns * vary(edit rng)
    if not timetable.add(Event { ..typical, hertz, microns }) { panic("two events overlap") }
    earliest += batch.slot()
  }

  timetable
}

fn one_for_each_event(batches: [Batch]) -> List<Batch> {
  proved require every batch in batches { batch.count >= 0 }
  claim never panics
  claim result.sum(batch => batch.slot()) == batches.sum(batch => batch.count * batch.slot())
  claim every kind: Kind {
    result.count(batch => batch.kind == kind)
      == batches.sum(batch => if batch.kind == kind { batch.count } else { 0 })
  }

  var queue = List<Batch>()
  for batch in batches { queue.grow_by(batch.count, batch) }
  queue
}

// A factor within 8% of 1.
fn vary(edit rng: random.Rng) -> F64 { 0.92 + 0.16 * rng.float() }

fn Batch.length(self) -> Int { @kind.seconds * samples_per_second }

// The time that one event takes up, with the lull after it.
fn Batch.slot(self) -> Int { @length() + least_lull }

// A typical event of this batch.
pub fn Batch.event_at(self, start: Int) -> Event {
  Event { kind: @kind, start, end: start + @length(), hertz: @kind.hertz, microns: @microns }
}
