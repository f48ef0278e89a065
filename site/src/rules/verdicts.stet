// Reading the paper. Only the ink is looked at, and never the true motion of the ground.
import ./events { Event, samples_per_hour }
import ./pen { Ink, Swing, ink_per_mm }

// A mark stands clearly above the background when it's at least this many times as wide.
pub const clear_factor = 3

// Even a pen at rest draws a line of some width, so the background is never less than this.
pub const least_background = ink_per_mm

// A weight that rings on after one tram can widen the background enough to hide them all. So a tram
// or footsteps whose ink is this wide is also judged against just the minutes before it.
pub const least_loud = 10 * ink_per_mm
pub const minutes_before = 25

// The sample at which those minutes begin.
pub fn start_of_lead_in(event: Event) -> Int {
  max(event.start - minutes_before * samples_per_hour / 60, 0)
}

pub type Verdict = caught | missed | ignored

// `swing` is the pen's widest during the event, and `lead_in` its widest in the minutes before.
pub data Entry { event: Event, swing: Swing, lead_in: Swing, verdict: Verdict }

// What came of an event. A tram or a footstep that was caught could be taken for an earthquake, so
// it's a false alarm.
pub table Outcome | label: Str {
  quake_caught    | "Caught"
  false_alarm     | "Caught: false alarm"
  missed          | "Missed"
  ignored         | "Correctly ignored"
}

pub fn Entry.outcome(self) -> Outcome {
  claim (result, result.label) == match @verdict {
    :caught if @event.kind is :tram | :footsteps => (Outcome.false_alarm, "Caught: false alarm")
    :caught => (Outcome.quake_caught, "Caught")
    :missed => (Outcome.missed, "Missed")
    :ignored => (Outcome.ignored, "Correctly ignored")
  }

  match @verdict {
    :caught => if @event.kind.is_quake { :quake_caught } else { :false_alarm }
    :missed => :missed
    :ignored => :ignored
  }
}

pub fn Entry.is_false_alarm(self) -> Bool {
  claim result == (@verdict == :caught and @event.kind is :tram | :footsteps)

  @outcome() == :false_alarm
}

// `background_at` is the sample at which the background was widest, unless it's only the least.
pub data Logbook { background: Swing, background_at: Int? = none, entries: List<Entry> }

// The least swing that stands clear of the background.
pub fn Logbook.threshold(self) -> Int {
  claim result == 3 * @background

  clear_factor * @background
}

// The least swing that makes a tram or footsteps a false alarm, whatever the background is.
pub fn loud_threshold(lead_in: Swing) -> Int {
  claim result == max(100, 3 * lead_in)

  max(least_loud, clear_factor * lead_in)
}

// The least swing at which this event would have been caught.
pub fn Logbook.threshold_for(self, entry: Entry) -> Int {
  if entry.event.kind.is_quake { return @threshold() }
  min(@threshold(), loud_threshold(entry.lead_in))
}

spec fn is_lull(events: [Event], sample: Int) -> Bool {
  every event in events { sample < event.start or event.end <= sample }
}

// It draws 10 mm, and three times the ink in the 25 minutes before. A minute has ten samples.
spec fn is_loud(trace: [Ink], event: Event) -> Bool {
  any peak in event.start..event.end {
    trace[peak].abs() >= 100 and every sample in max(event.start - 250, 0)..event.start {
      trace[peak].abs() >= 3 * trace[sample].abs()
    }
  }
}

// No ink from `start` up to `end` is wider, and some is as wide. An empty stretch has a width of 0.
spec fn is_widest(trace: [Ink], start: Int, end: Int, width: Int) -> Bool {
  if start == end { return width == 0 }
  (every sample in start..end { trace[sample].abs() <= width })
    and any sample in start..end { trace[sample].abs() == width }
}

pub fn judge(trace: [Ink], events: [Event]) -> Logbook {
  require events.all(event => event.end <= trace.size)

  // Every event is listed exactly once, in its order.
  claim result.entries.size == events.size
  claim every i in 0..events.size { identical(result.entries[i].event, events[i]) }

  // Its figures are its own widest ink, and the widest in the 25 minutes before it.
  claim every entry in result.entries {
    is_widest(trace, entry.event.start, entry.event.end, entry.swing)
  }

  claim every entry in result.entries {
    is_widest(trace, max(entry.event.start - 250, 0), entry.event.start, entry.lead_in)
  }

  // Nobody loses a star for a stop that the pen didn't touch, nor keeps it when the pen did.
  claim every entry in result.entries {
    (entry.swing < 250)
      == every sample in entry.event.start..entry.event.end { -250 < trace[sample] < 250 }
  }

  // It's caught just when its ink reaches three times the background, or it's a loud tram or
  // footsteps.
  claim every entry in result.entries {
    (entry.verdict == :caught)
      == ((not entry.event.kind.is_quake and is_loud(trace, entry.event))
        or any sample in entry.event.start..entry.event.end {
          trace[sample].abs() >= 3 * result.background
        })
  }

  // The line that an event is shown against never belies its verdict.
  claim every entry in result.entries {
    (entry.verdict == :caught) == (entry.swing >= result.threshold_for(entry))
  }

  // The background is the widest ink between events, or 1 mm if that's more.
  claim is_background(trace, events, result.background)

  // It has a time just when it's over 1 mm. No event is under way then, and the ink is that wide.
  claim (result.background_at is none) == (result.background == 10)
  claim if result.background_at is some(at) {
    0 <= at < trace.size and is_lull(events, at) and trace[at].abs() == result.background
  }

  // Nobody is sent to that time when ink as wide came between events earlier.
  claim if result.background_at is some(at) {
    every sample in 0..at {
      if is_lull(events, sample) { trace[sample].abs() < trace[at].abs() }
    }
  }

  // An earthquake is never said to be correctly ignored, nor a tram or a footstep to be missed.
  claim every entry in result.entries {
    entry.verdict != if entry.event.kind.is_quake { Verdict.ignored } else { Verdict.missed }
  }

  // Nothing is caught by a mark that's too small to see, or that any scribble between events
  // rivals, apart from a loud tram or footsteps.
  claim every entry in result.entries {
    if entry.verdict == :caught and (entry.event.kind.is_quake or not is_loud(trace, entry.event)) {
      any peak in entry.event.start..entry.event.end {
        trace[peak].abs() >= 30 and every sample in 0..trace.size {
          if is_lull(events, sample) { trace[peak].abs() > 2 * trace[sample].abs() }
        }
      }
    }
  }

  (background, background_at) = background_of(trace, events)
  entries = events.map(event => read_entry(trace, event, background))
  Logbook { background, background_at, entries }
}

fn read_entry(trace: [Ink], event: Event, background: Swing) -> Entry {
  swing = widest_swing(trace, event.start, event.end)
  lead_in = widest_swing(trace, start_of_lead_in(event), event.start)
  stands_clear = swing >= clear_factor * background
  verdict = verdict_for(event.kind.is_quake, stands_clear, swing >= loud_threshold(lead_in))
  Entry { event, swing, lead_in, verdict }
}

table verdict_for(is_quake: Bool, stands_clear: Bool, is_loud_mark: Bool) -> Verdict {
  _     | true  | _     => :caught
  true  | false | _     => :missed
  false | false | true  => :caught
  false | false | false => :ignored
}

fn widest_swing(trace: [Ink], start: Int, end: Int) -> Swing {
  require 0 <= start and end <= trace.size
  claim every sample in start..end { trace[sample].abs() <= result }
  claim result == 0 or any sample in start..end { trace[sample].abs() == result }

  var widest: Swing = 0
  for sample in start..end { widest = max(widest, trace[sample].abs()) }
  widest
}

spec fn is_background(trace: [Ink], events: [Event], width: Int) -> Bool {
  width >= 10
    and (every sample in 0..trace.size {
      if is_lull(events, sample) { trace[sample].abs() <= width }
    })
    and (width == 10
      or any sample in 0..trace.size { is_lull(events, sample) and trace[sample].abs() == width })
}

// The background's width, and the first sample that has it.
fn background_of(trace: [Ink], events: [Event]) -> (Swing, Int?) {
  claim is_background(trace, events, result.0)

  var widest: Swing = least_background
  var widest_at: Int? = none
  for sample, ink in trace {
    invariant if widest_at is some(at) {
      every earlier in 0..at {
        if is_lull(events, earlier) { trace[earlier].abs() < widest }
      }
    }

    if ink.abs() > widest and not events.any(event => event.covers(sample)) {
      widest = ink.abs()
      widest_at = sample
    }
  }

  (widest, widest_at)
}
