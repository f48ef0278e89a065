// The totals and stars for a day's logbook.
import ./events { Event }
import ./pen { Ink, stop }
import ./verdicts { Entry, Logbook, judge }

pub data Tally { quakes_caught: Int = 0, false_alarms: Int = 0, missed: Int = 0, ignored: Int = 0 }

pub fn tally(entries: [Entry]) -> Tally {
  // No event is counted twice, or left out.
  claim result.quakes_caught + result.false_alarms + result.missed + result.ignored == entries.size
  claim result.missed == entries.count(entry => entry.verdict == :missed)
  claim result.false_alarms == entries.count(entry => entry.is_false_alarm())
  claim result.quakes_caught
    == entries.count(entry => entry.verdict == :caught and entry.event.kind.is_quake)

  var totals = Tally {}
  for entry in entries {
    match entry.outcome() {
      :quake_caught => totals.quakes_caught += 1
      :false_alarm => totals.false_alarms += 1
      :missed => totals.missed += 1
      :ignored => totals.ignored += 1
    }
  }

  totals
}

// Each goal is worth a star, once at least one earthquake has been caught.
pub table Goal  | label: Str {
  every_quake   | "Catch every earthquake"
  nothing_else  | "Raise no false alarm"
  off_the_stops | "Keep the pen off its stops"
}

pub type Stars = Int where 0 <= it <= 3

// What the goals ask for. The claims below hold the code to these.
spec fn has_a_quake(logbook: Logbook) -> Bool {
  any entry in logbook.entries { entry.event.kind.is_quake and entry.verdict == :caught }
}

spec fn has_no_miss(logbook: Logbook) -> Bool {
  every entry in logbook.entries { entry.verdict != :missed }
}

spec fn has_no_false_alarm(logbook: Logbook) -> Bool {
  every entry in logbook.entries {
    if entry.event.kind is :tram | :footsteps { entry.verdict != :caught }
  }
}

spec fn is_off_the_stops(logbook: Logbook) -> Bool {
  every entry in logbook.entries { entry.swing < 250 }
}

pub fn is_met(goal: Goal, logbook: Logbook) -> Bool {
  claim result
    == (has_a_quake(logbook) and match goal {
      :every_quake => has_no_miss(logbook)
      :nothing_else => has_no_false_alarm(logbook)
      :off_the_stops => is_off_the_stops(logbook)
    })

  entries = logbook.entries
  has_quake = entries.any(entry => entry.outcome() == :quake_caught)
  has_quake and match goal {
    :every_quake => entries.all(entry => entry.outcome() != :missed)
    :nothing_else => entries.all(entry => entry.outcome() != :false_alarm)
    :off_the_stops => entries.all(entry => entry.swing < stop)
  }
}

pub fn stars(logbook: Logbook) -> Stars {
  // Each kind of fault costs one star, however often it comes. A pen that's too dead to catch an
  // earthquake earns nothing for ignoring the trams.
  spec faults = Int(not has_no_miss(logbook))
    + Int(not has_no_false_alarm(logbook))
    + Int(not is_off_the_stops(logbook))
  claim result == if has_a_quake(logbook) { 3 - faults } else { 0 }

  // The stars that are kept are the ones that the report ticks.
  claim result
    == Int(is_met(:every_quake, logbook))
      + Int(is_met(:nothing_else, logbook))
      + Int(is_met(:off_the_stops, logbook))

  // Nobody is told that a record is perfect when it has a fault, nor denied that when it hasn't.
  spec totals = tally(logbook.entries)
  claim (result == 3)
    == (totals.quakes_caught > 0
      and totals.missed == 0
      and totals.false_alarms == 0
      and every entry in logbook.entries { entry.swing < 250 })

  Goal.all.count(goal => is_met(goal, logbook))
}

// Only events' swings are scored, but a pen can't keep its star by hitting the stop between them.
pub proof fn stops_count_all_day(trace: [Ink], events: [Event]) {
  require events.all(event => event.end <= trace.size)
  claim if judge(trace, events) returns logbook {
    is_met(:off_the_stops, logbook)
      == (has_a_quake(logbook) and every sample in 0..trace.size { -250 < trace[sample] < 250 })
  }
}

// A tram can pass as ignored while the pen is swinging widely, but never beside a caught earthquake
// that's no wider. So one that's ignored at the stop means a day with no stars.
pub proof fn ignored_ink_is_narrower(trace: [Ink], events: [Event]) {
  require events.all(event => event.end <= trace.size)
  claim if judge(trace, events) returns logbook {
    every quake in logbook.entries {
      every other in logbook.entries {
        if quake.event.kind.is_quake and quake.verdict == :caught and other.verdict == :ignored {
          other.swing < quake.swing
        }
      }
    }
  }
}
