// The things that shake the table, and when in the day they do it.
import ./pen { samples_per_second }

// The table plays each hour in six seconds.
pub const samples_per_hour = 6 * samples_per_second
pub const samples_per_day = 24 * samples_per_hour

pub type Sample = Int where 0 <= it <= samples_per_day

// `hertz` is a typical one's speed of shaking, and `seconds` is how long it lasts on the table.
pub table Kind | label: Str            | is_quake: Bool | hertz: F64 | seconds: Int {
  distant      | "Distant earthquake"  | true           | 0.4        | 16
  regional     | "Regional earthquake" | true           | 0.9        | 11
  local        | "Local earthquake"    | true           | 1.8        | 7
  footsteps    | "Footsteps"           | false          | 4.0        | 4
  tram         | "Tram"                | false          | 7.0        | 6
}

// Every verdict turns on this.
claim every kind: Kind { kind.is_quake == (kind is :distant | :regional | :local) }

// A player is never told that something is an earthquake, and then scored as if it weren't.
claim every kind: Kind { kind.is_quake == kind.label.ends_with(" earthquake") }

// It lasts from `start` up to `end`, and moves the ground by `microns` at the most.
pub data Event { kind: Kind, start: Sample, end: Sample, hertz: F64, microns: F64 }
  where start < end

pub fn Event.covers(self, sample: Int) -> Bool { @start <= sample < @end }

// How far through the event a sample is, from 0 to 1.
pub fn Event.progress(self, sample: Int) -> F64 { F64(sample - @start) / F64(@end - @start) }

pub type Timetable { pub readonly events: List<Event> }
  // Events never overlap, so a tram's ink can't be put down to an earthquake.
  claim every later in 0..@events.size {
    every earlier in 0..later { @events[earlier].end <= @events[later].start }
  }

pub fn Timetable.new() -> Timetable { Timetable { events: [] } }

// Adds an event at the end of the day so far. Returns false if it starts too early for that.
pub fn Timetable.add(edit self, event: Event) -> Bool {
  claim result == every other in old @events { other.end <= event.start }
  claim identical(@events, if result { old @events + [event] } else { old @events })

  if @events.any(other => other.end > event.start) { return false }
  @events.push(event)
  true
}

// The time of day, such as "09:05".
pub fn clock_time(sample: Int) -> Text {
  minutes = sample * 60 / samples_per_hour
  "{(minutes / 60).zero_pad(2)}:{(minutes % 60).zero_pad(2)}"
}
