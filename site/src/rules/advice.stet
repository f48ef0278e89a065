// What to try next, going by the worst thing on the paper. Each hint fits one more part of the
// place's winner, so hints can't go in circles. Which part is found by trying each on the same day.
import ./changes { Change, Way, is_step_toward, steps_toward }
import ./faults { Fault, Severity, Trouble, worst_fault }
import ./places { Place, winner }
import ./score { stars }
import ./trial { Trial }

// `does_help` says whether the change eases the fault by itself. `stars` and `severity` are what
// the day would come to after it.
pub data Hint { fault: Fault, change: Change, does_help: Bool, stars: Int, severity: Severity }

// There's no hint for a clean record.
pub fn advise(trial: Trial, place: Place) -> Hint? {
  claim (result is none) == (worst_fault(trial.logbook) is none)
  claim if result is some(hint) { is_step_toward(hint.change, trial.instrument, winner(place)) }

  fault = try worst_fault(trial.logbook)
  hints = steps_toward(trial.instrument, winner(place)).map(change => try_out(trial, fault, change))
  hints.min_by(hint => hint.rank(trial)) else panic("the place's winner lost this day")
}

fn try_out(trial: Trial, fault: Fault, change: Change) -> Hint {
  next = trial.rerun(change.applied_to(trial.instrument))
  (severity, earned) = (fault.severity(next), stars(next.logbook))
  does_help = earned == 3 or severity < fault.severity(trial)
  Hint { fault, change, does_help, stars: earned, severity }
}

// The least is best: one that wins, or else helps for a reason that can be given, or else helps.
fn Hint.rank(self, trial: Trial) -> (Bool, Bool, Bool, Int, Severity) {
  (@stars < 3, @cause(trial) is none, not @does_help, -@stars, @severity)
}

pub fn wording(advice: Hint?, trial: Trial) -> Text {
  hint = advice
    else return "A clean record. See whether it holds up on another day, or in another place."
  var sentences: List<Text> = [hint.fault.describe(trial.logbook)]
  if hint.cause(trial) is some(cause) { sentences.push(cause) }
  opening = if hint.does_help { "Try" } else { "As a first step, try" }
  sentences.push("{opening} {hint.change.describe(trial.instrument)}.")
  sentences.join(" ")
}

// A part is only blamed if changing it helps.
fn Hint.cause(self, trial: Trial) -> Str? {
  if @does_help { cause_of(@fault.trouble, @change.way_from(trial.instrument)) } else { none }
}

table cause_of(trouble: Trouble, cure: Way) -> Str? {
  :faint                  | :heavier or :softer  => "The weight rides along with it, when it should be left behind."
  :faint                  | :lighter or :stiffer => "A weight that bounced faster would swing wider with it."
  :faint                  | :thinner             => "The oil drags the weight along with it."
  :faint                  | :more_leverage       => "The levers don't enlarge it enough."
  :faint                  | :less_leverage       => "The levers magnify the nib's friction too, and that holds the weight still."
  :faint or :buried       | :firmer_link         => "The link is so soft that it soaks up an earthquake too."
  :faint                  | _                    => none
  :buried                 | :thicker             => "The weight goes on swinging between events."
  :buried                 | :lighter or :stiffer => "A weight that bounced faster would pick up less slow swaying."
  :buried or :false_alarm | :heavier or :softer  => "A weight that bounced more slowly would be stirred less by quick rattles."
  :cut_off                | :lighter or :stiffer => "A weight that bounced faster would ride along with more of it."
  :cut_off                | :softer_link         => "The link passes too much of it to the pen."
  _                       | :softer_link         => "Quick rattles are getting through to the pen."
  _                       | :thicker             => "The weight swings too freely."
  _                       | :less_leverage       => "Everything is drawn larger than it needs to be."
  _                       | _                    => none
}
