// What to try next, going by the worst thing on the paper. Each hint fits one more part of the
// place's winner, so hints can't go in circles. Which part is found by trying each on the same day.
import ./changes { Change, is_step_toward, parts_apart, steps_toward }
import ./events { Kind }
import ./faults { Fault, Severity, worst_fault }
import ./parts { Instrument }
import ./places { Place, winner }
import ./score { stars }
import ./trial { Trial }
import ./verdicts { Logbook }

// `does_help` says whether the change eases the fault by itself, and `is_quieter` whether it keeps
// down the ink that was in the way. `stars` and `severity` are what the day would come to after it.
data Hint {
  fault: Fault,
  change: Change,
  does_help: Bool,
  is_quieter: Bool,
  stars: Int,
  severity: Severity,
}

// Advice is `stumped` when the place's winner itself has a fault. That happens on no day at
// present, but only tests say so, and a player's report mustn't depend on it.
type Advice = clean | hint(Hint) | stumped(Fault)

fn advise(trial: Trial, place: Place) -> Advice {
  claim never panics
  spec worst = worst_fault(trial.logbook)
  claim match result {
    :clean => worst is none
    :hint(hint) =>
      worst == hint.fault and is_step_toward(hint.change, trial.instrument, winner(place))
    :stumped(unsolved) => worst == unsolved and parts_apart(trial.instrument, winner(place)) == 0
  }

  fault = worst_fault(trial.logbook) else return :clean
  hints = steps_toward(trial.instrument, winner(place)).map(change => try_out(trial, fault, change))
  best = hints.min_by(hint => hint.rank(trial)) else return :stumped(fault)
  :hint(best)
}

fn try_out(trial: Trial, fault: Fault, change: Change) -> Hint {
  next = trial.rerun(change.applied_to(trial.instrument))
  (severity, earned) = (fault.severity(next), stars(next.logbook))
  does_help = earned == 3 or severity < fault.severity(trial)
  is_quieter = fault.is_quieter(trial.logbook, next.logbook)
  Hint { fault, change, does_help, is_quieter, stars: earned, severity }
}

// The least is best: one that wins, or else helps for a reason that can be given, or else helps.
fn Hint.rank(self, trial: Trial) -> (Bool, Bool, Bool, Int, Severity) {
  (@stars < 3, @reason(trial) is none, not @does_help, -@stars, @severity)
}

// The words at the top of the report.
pub fn advice_for(trial: Trial, place: Place) -> Text {
  claim never panics

  wording(advise(trial, place), trial)
}

fn wording(advice: Advice, trial: Trial) -> Text {
  match advice {
    :clean => "A clean record. See whether it holds up on another day, or in another place."
    :hint(hint) => hint.describe(trial)
    :stumped(fault) =>
      "{fault.describe(trial.logbook)} These parts suit this place, so try another day."
  }
}

fn Hint.describe(self, trial: Trial) -> Text {
  var sentences: List<Text> = [@fault.describe(trial.logbook)]
  if @reason(trial) is some(reason) { sentences.push(reason) }
  opening = if @does_help { "Try" } else { "As a first step, try" }
  sentences.push("{opening} {@change.describe(trial.instrument)}.")
  sentences.join(" ")
}

// A part is only blamed if changing it helps. Each reason is listed with all else that has to be
// true before it's given, so that neither the paper, the shelf nor the next run belies it.
fn Hint.reason(self, trial: Trial) -> Str? {
  // Nobody is told that rattles made scribble that an earthquake left, or that came before any
  // event.
  claim if result is some(reason) and reason.contains("rattles") and @fault.trouble == :buried {
    is_scribble_after_a_rattle(trial.logbook)
  }

  // Nobody reads on the shelf that the weight doesn't bounce, and in the hint that it does.
  claim if result is some(reason)
      and (reason.contains("swings too freely") or reason.contains("goes on swinging")) {
    trial.instrument.settling().label is not "Settles at once" | "Creeps through the oil"
  }

  if not @does_help { return none }
  match (@fault.trouble, @change.way_from(trial.instrument)) {
    // These blame a part for drawing too little of an earthquake.
    (:faint | :buried, :heavier | :softer) if not @is_quieter =>
      "The weight rides along with it, when it should be left behind."
    (:faint | :buried, :lighter | :stiffer) if not @is_quieter =>
      "A weight that bounced faster would swing wider with it."
    (:faint | :buried, :firmer_link) => "The link is so soft that it soaks up an earthquake too."
    (:faint, :thinner) => "The oil drags the weight along with it."
    (:faint, :more_leverage) => "The levers don't enlarge it enough."
    (:faint, :less_leverage) =>
      "The levers magnify the nib's friction too, and that holds the weight still."

    // These blame one for drawing too much.
    (:buried, :thicker) if @is_quieter and does_bounce(trial.instrument) =>
      "The weight goes on swinging between events."
    (:false_alarm | :cut_off, :thicker) if @is_quieter and does_bounce(trial.instrument) =>
      "The weight swings too freely."
    (_, :heavier | :softer) if @is_quieter and is_from_rattles(@fault, trial.logbook) =>
      "A weight that bounced more slowly would be stirred less by quick rattles."
    (_, :softer_link) if @is_quieter and is_from_rattles(@fault, trial.logbook) =>
      "Quick rattles are getting through to the pen."
    (:buried, :lighter | :stiffer) if @is_quieter =>
      "A weight that bounced faster would pick up less slow swaying."
    (:cut_off, :lighter | :stiffer) if @is_quieter =>
      "A weight that bounced faster would ride along with more of it."
    (:cut_off, :softer_link) if @is_quieter => "The link passes too much of it to the pen."
    (_, :less_leverage) if @is_quieter => "Everything is drawn larger than it needs to be."
    else => none
  }
}

// This goes by what the shelf says of the damping.
fn does_bounce(instrument: Instrument) -> Bool { instrument.settling() is :rings | :bounces }

// Whether a tram or footsteps made the ink that's in the way.
fn is_from_rattles(fault: Fault, logbook: Logbook) -> Bool {
  match fault.trouble {
    :false_alarm => true
    :buried => last_before_background(logbook) is some(:tram | :footsteps)
    :faint | :cut_off => false
  }
}

fn last_before_background(logbook: Logbook) -> Kind? {
  at = try logbook.background_at
  earlier = logbook.entries.filter(entry => entry.event.end <= at)
  earlier.max_by(entry => entry.event.end)?.event.kind
}

// The last event before the background's time is a tram or footsteps.
spec fn is_scribble_after_a_rattle(logbook: Logbook) -> Bool {
  at = logbook.background_at else return false
  any last in logbook.entries {
    last.event.kind is :tram | :footsteps
      and last.event.end <= at
      and every other in logbook.entries {
        other.event.end <= last.event.end or at < other.event.end
      }
  }
}
