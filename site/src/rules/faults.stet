// The worst thing on a day's paper.
import ./events { clock_time }
import ./pen { millimeters, stop }
import ./response { magnification }
import ./trial { Trial }
import ./verdicts { Entry, Logbook, clear_factor, least_background }

// A missed earthquake is `buried` if it would have been caught on clean paper, and `faint` if not.
pub type Trouble = faint | buried | false_alarm | cut_off

// `index` is the event's place in the logbook.
pub data Fault { trouble: Trouble, index: Int }

// The event really has this trouble, and no other event has a worse one.
spec fn is_worst(fault: Fault, entries: [Entry]) -> Bool {
  blamed = entries[fault.index]
  match fault.trouble {
    :faint | :buried => blamed.verdict == :missed
      and (fault.trouble == :faint) == (blamed.swing < 30)
      and every other in entries {
        if other.verdict == :missed { blamed.swing <= other.swing }
      }
    :false_alarm => blamed.is_false_alarm() and every other in entries {
      other.verdict != :missed and if other.is_false_alarm() { other.swing <= blamed.swing }
    }
    :cut_off => blamed.swing == 250
      and every other in entries { other.verdict != :missed and not other.is_false_alarm() }
  }
}

// That's the faintest miss, or else the loudest false alarm, or else a swing at the stop.
pub fn worst_fault(logbook: Logbook) -> Fault? {
  claim (result is none) == every entry in logbook.entries {
    entry.verdict != :missed and not entry.is_false_alarm() and entry.swing < 250
  }

  claim if result is some(fault) {
    0 <= fault.index < logbook.entries.size and is_worst(fault, logbook.entries)
  }

  entries = logbook.entries
  indexes = List.filled_by(entries.size, i => i)
  misses = indexes.filter(i => entries[i].verdict == :missed)
  if misses.min_by(i => entries[i].swing) is some(index) {
    is_faint = entries[index].swing < clear_factor * least_background
    return Fault { trouble: if is_faint { :faint } else { :buried }, index }
  }

  false_alarms = indexes.filter(i => entries[i].is_false_alarm())
  if false_alarms.max_by(i => entries[i].swing) is some(index) {
    return Fault { trouble: :false_alarm, index }
  }

  Fault { trouble: :cut_off, index: try entries.find_where(entry => entry.swing == stop) }
}

// The index of the event to look at first.
pub fn most_telling(logbook: Logbook) -> Int {
  // It's the one that the advice blames.
  claim if worst_fault(logbook) is some(fault) { result == fault.index }

  // On a clean record, it's the first earthquake.
  claim if worst_fault(logbook) is none
      and logbook.entries.any(entry => entry.event.kind.is_quake) {
    logbook.entries[result].event.kind.is_quake
      and every earlier in 0..result { not logbook.entries[earlier].event.kind.is_quake }
  }

  // Nobody is shown an event that went well, on a day when another didn't.
  claim if logbook.entries.any(went_wrong) { went_wrong(logbook.entries[result]) }

  if worst_fault(logbook) is some(fault) { return fault.index }
  logbook.entries.find_where(entry => entry.event.kind.is_quake) else 0
}

spec fn went_wrong(entry: Entry) -> Bool {
  entry.verdict == :missed or entry.is_false_alarm() or entry.swing == 250
}

// Less is better. The second figure settles a tie, as when two pens are both still, or at the stop.
pub type Severity = (F64, F64)

// How bad this fault is in any trial of the same day.
pub fn Fault.severity(self, trial: Trial) -> Severity {
  entry = trial.logbook.entries[@index]
  times = magnification(trial.instrument, entry.event.hertz)
  match @trouble {
    :faint => (-F64(entry.swing), -times)
    :buried => {
      all_ink = trial.poses.sum(pose => F64(pose.ink.abs()))
      (-F64(entry.swing) / F64(trial.logbook.background), all_ink)
    }
    :false_alarm | :cut_off => (F64(entry.swing), times)
  }
}

// Whether the ink that made this fault is no wider after a change. A faint mark has no such ink.
pub fn Fault.is_quieter(self, before: Logbook, after: Logbook) -> Bool {
  match @trouble {
    :faint => false
    :buried => after.background <= before.background
    :false_alarm | :cut_off => after.entries[@index].swing <= before.entries[@index].swing
  }
}

pub fn Fault.describe(self, logbook: Logbook) -> Text {
  entry = logbook.entries[@index]
  event = "The {entry.event.kind.label.lower_ascii()} at {clock_time(entry.event.start)}"
  drew = "{event} drew {millimeters(entry.swing)}"
  match @trouble {
    :faint => "{drew}, too little to be caught."
    :buried =>
      "{drew}, and didn't stand clear of {millimeters(logbook.background)} of background scribble."
    :false_alarm => "{drew}, and raised a false alarm."
    :cut_off => "{event} drove the pen into its stop."
  }
}
