// What's happening on the table now.
import ./moves
import ./rules/bench { Bench }
import ./rules/day { Batch }
import ./rules/events { samples_per_day }
import ./rules/pen { samples_per_second }
import ./rules/places
import ./rules/run { Recording, Run }
import ./rules/score { stars }
import ./rules/snapshot { Snapshot }
import ./workshop

// `rate` is how many of the table's seconds pass in each real one.
pub table Speed | label: Str | rate: F64 {
  paused        | "Pause"    | 0.0
  slow          | "Slow"     | 1.0
  fast          | "Fast"     | 6.0
}

pub var bench = Bench()

// The drive at which the weight is being held, if it is.
pub var hand: F64? = none

// A day is worked out in full before it's played, so its speed can't change what's recorded.
pub var playing: Recording? = none
pub var speed = Speed.fast
var sample = 0

// The run whose report is showing, which was played to its end or opened from the notebook.
pub var finished: Recording? = none
pub var reports_shown = 0

pub live is_running = @playing is not none
pub live recipe = places.recipe(workshop.outing.place)

pub live now: Snapshot = if @playing is some(recording) {
  recording.trial.snapshot(@sample)
} else {
  @bench.snapshot()
}

pub fn prod(batch: Batch) { @bench.prod(batch.event_at(0)) }
pub fn hold_weight(drive: F64) { @hand = drive }
pub fn let_go() { @hand = none }

pub fn set_speed(chosen: Speed) { @speed = chosen }

pub fn start_day() {
  outing = workshop.outing
  @playing =
    Recording(Run { place: outing.place, day: outing.day, instrument: workshop.instrument })
  @finished = none
  @sample = 0
  @hand = none
  if @speed == :paused { @speed = :fast }
  moves.to_the_playing_day()
}

pub fn finish_day() {
  recording = @playing else return
  workshop.award(recording.run.place, stars(recording.trial.logbook))
  workshop.write_down(recording)
  return_to_bench()
  show_report(recording)
  moves.to_a_new_report()
}

pub fn open_report(run: Run) {
  workshop.choose_day(run.day)
  show_report(Recording(run))
  moves.to_an_opened_report()
}

fn show_report(take recording: Recording) {
  @finished = recording
  @reports_shown += 1
}

pub fn return_to_bench() {
  @playing = none
  @bench = Bench()
}

task clear_the_table {
  restart on workshop.outing

  // Opening a report changes the day to its own, and mustn't clear it.
  outing = workshop.outing
  if @finished?.run is some(run) and (run.place, run.day) != (outing.place, outing.day) {
    @finished = none
  }

  return_to_bench()
}

task keep_time {
  var last_frame = await Window.next_frame()
  var samples_due = 0.0
  loop {
    frame = await Window.next_frame()

    // A hidden tab gets no frames, so a long gap counts as a short one.
    seconds = (frame - last_frame).clamp(0.0, 250.0) / 1000.0
    last_frame = frame
    rate = if @is_running { @speed.rate } else { 1.0 }
    samples_due += rate * seconds * F64(samples_per_second)
    samples = samples_due.floor()
    samples_due -= samples
    advance(samples.to_int_clamped(0))
  }
}

fn advance(samples: Size) {
  if not @is_running {
    @bench.advance(samples, workshop.instrument, @recipe.unrest, @hand)
  } else if @sample + samples < samples_per_day {
    @sample += samples
  } else {
    finish_day()
  }
}
