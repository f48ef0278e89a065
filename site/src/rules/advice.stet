// What to try next, going by the worst thing on the paper. Each hint fits one more part of the
// place's winner, so hints can't go in circles. Which part is found by trying each on the same day.
import ./changes { Change, Way, is_step_toward, parts_apart, steps_toward }
import ./faults { Fault, Severity, Trouble, worst_fault }
import ./places { Place, winner }
import ./score { stars }
import ./trial { Trial }

// `does_help` says whether the change eases the fault by itself. `stars` and `severity` are what
// the day would come to after it.
data Hint { fault: Fault, change: Change, does_help: Bool, stars: Int, severity: Severity }

// Advice is `stumped` when the place's winner itself has a fault. That happens on no day at
// present, but only tests say so, and a player's report mustn't depend on it.
type Advice = clean | hint(Hint) | stumped(Fault)

fn advise(trial: Trial, place: Place) -> Advice {
  claim never panics
  spec worst = worst_fault(trial.logbook)
  claim match result {
    :clean => worst is none
    :hint(hint) =>
      worst == hint.fault and is_step_toward(hint.change, trial.instrument, winner(place))
    :stumped(unsolved) => worst == unsolved and parts_apart(trial.instrument, winner(place)) == 0
  }

  fault = worst_fault(trial.logbook) else return :clean
  hints = steps_toward(trial.instrument, winner(place)).map(change => try_out(trial, fault, change))
  best = hints.min_by(hint => hint.rank(trial)) else return :stumped(fault)
  :hint(best)
}

fn try_out(trial: Trial, fault: Fault, change: Change) -> Hint {
  next = trial.rerun(change.applied_to(trial.instrument))
  (severity, earned) = (fault.severity(next), stars(next.logbook))
  does_help = earned == 3 or severity < fault.severity(trial)
  Hint { fault, change, does_help, stars: earned, severity }
}

// The least is best: one that wins, or else helps for a reason that can be given, or else helps.
fn Hint.rank(self, trial: Trial) -> (Bool, Bool, Bool, Int, Severity) {
  (@stars < 3, @cause(trial) is none, not @does_help, -@stars, @severity)
}

// The words at the top of the report.
pub fn advice_for(trial: Trial, place: Place) -> Text {
  claim never panics

  wording(advise(trial, place), trial)
}

fn wording(advice: Advice, trial: Trial) -> Text {
  match advice {
    :clean => "A clean record. See whether it holds up on another day, or in another place."
    :hint(hint) => hint.describe(trial)
    :stumped(fault) =>
      "{fault.describe(trial.logbook)} These parts suit this place, so try another day."
  }
}

fn Hint.describe(self, trial: Trial) -> Text {
  var sentences: List<Text> = [@fault.describe(trial.logbook)]
  if @cause(trial) is some(cause) { sentences.push(cause) }
  opening = if @does_help { "Try" } else { "As a first step, try" }
  sentences.push("{opening} {@change.describe(trial.instrument)}.")
  sentences.join(" ")
}

// A part is only blamed if changing it helps.
fn Hint.cause(self, trial: Trial) -> Str? {
  if @does_help { cause_of(@fault.trouble, @change.way_from(trial.instrument)) } else { none }
}

table cause_of(trouble: Trouble, cure: Way) -> Str? {
  :faint                  | :heavier or :softer  => "The weight rides along with it, when it should be left behind."
  :faint                  | :lighter or :stiffer => "A weight that bounced faster would swing wider with it."
  :faint                  | :thinner             => "The oil drags the weight along with it."
  :faint                  | :more_leverage       => "The levers don't enlarge it enough."
  :faint                  | :less_leverage       => "The levers magnify the nib's friction too, and that holds the weight still."
  :faint or :buried       | :firmer_link         => "The link is so soft that it soaks up an earthquake too."
  :faint                  | _                    => none
  :buried                 | :thicker             => "The weight goes on swinging between events."
  :buried                 | :lighter or :stiffer => "A weight that bounced faster would pick up less slow swaying."
  :buried or :false_alarm | :heavier or :softer  => "A weight that bounced more slowly would be stirred less by quick rattles."
  :cut_off                | :lighter or :stiffer => "A weight that bounced faster would ride along with more of it."
  :cut_off                | :softer_link         => "The link passes too much of it to the pen."
  _                       | :softer_link         => "Quick rattles are getting through to the pen."
  _                       | :thicker             => "The weight swings too freely."
  _                       | :less_leverage       => "Everything is drawn larger than it needs to be."
  _                       | _                    => none
}
