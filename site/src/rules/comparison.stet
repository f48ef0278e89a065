// One run laid over another, of the same place and day.
import ./changes { parts_apart, steps_toward }
import ./parts { Instrument }
import ./pen { stop }
import ./run { Recording, Run }
import ./verdicts { Entry }

// How this run did with an event, against the other.
pub table Shift | label: Str {
  better        | "Better"
  worse         | "Worse"
  neither       | ""
}

// One event, as this run and the other drew it.
pub data Pair { own: Entry, other: Entry, shift: Shift }

pub type Comparison { pub readonly other: Recording, pub readonly pairs: List<Pair> }

pub fn Comparison.new(own: Recording, instrument: Instrument) -> Comparison {
  claim result.other.run == Run { ..own.run, instrument }

  // Every event is listed exactly once, as each run judged it by itself.
  spec own_entries = own.trial.logbook.entries
  spec other_entries = result.other.trial.logbook.entries
  claim result.pairs.size == own_entries.size and result.pairs.size == other_entries.size
  claim every i, pair in result.pairs {
    identical(pair.own, own_entries[i]) and identical(pair.other, other_entries[i])
  }

  // No event is set beside a different one.
  claim every pair in result.pairs { identical(pair.own.event, pair.other.event) }

  claim every pair in result.pairs {
    (pair.shift == :better) == beats(pair.own, pair.other)
      and (pair.shift == :worse) == beats(pair.other, pair.own)
  }

  // Nobody is told that a miss or a false alarm is better, or that a faultless event is worse.
  claim every pair in result.pairs {
    if pair.own.verdict == :missed or pair.own.is_false_alarm() { pair.shift != :better }
  }

  claim every pair in result.pairs {
    if pair.own.verdict != :missed and not pair.own.is_false_alarm() and pair.own.swing < 250 {
      pair.shift != :worse
    }
  }

  other = Recording(Run { ..own.run, instrument })
  entries = own.trial.logbook.entries
  pairs = List.filled_by(entries.size, i => pair_of(entries[i], other.trial.logbook.entries[i]))
  Comparison { other, pairs }
}

spec fn beats(one: Entry, other: Entry) -> Bool {
  if one.event.kind is :tram | :footsteps {
    return one.verdict == :ignored and other.verdict == :caught
  }

  one.verdict == :caught and (other.verdict == :missed or (one.swing < 250 and other.swing == 250))
}

fn pair_of(own: Entry, other: Entry) -> Pair {
  gain = merit(own) - merit(other)
  Pair { own, other, shift: if gain > 0 { :better } else if gain < 0 { :worse } else { :neither } }
}

fn merit(entry: Entry) -> Int {
  match entry.outcome() {
    :missed | :false_alarm => 0
    :quake_caught if entry.swing == stop => 1
    :quake_caught | :ignored => 2
  }
}

pub fn Comparison.describe(self) -> Text {
  better = @pairs.count(pair => pair.shift == :better)
  worse = @pairs.count(pair => pair.shift == :worse)
  "Events: {better} better, {worse} worse."
}

// Each part that differs, such as "Link: Steel rod → Cord", in the shelf's order.
pub fn differences(from: Instrument, to: Instrument) -> List<Text> {
  claim result.size == parts_apart(from, to)

  steps_toward(from, to).map(change => match change {
    :weight(_) => "Weight: {from.weight.label} → {to.weight.label}"
    :spring(_) => "Spring: {from.spring.label} → {to.spring.label}"
    :oil(_) => "Damper: {from.oil.label} → {to.oil.label}"
    :levers(_) => "Levers: ×{from.leverage()} → ×{to.leverage()}"
    :link(_) => "Link: {from.link.label} → {to.link.label}"
  })
}
