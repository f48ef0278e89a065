// What to try next, going by the worst thing on the paper.
import ./pen { stop }
import ./response { share_felt, share_lost, share_passed }
import ./trial { Trial }
import ./verdicts { Entry, clear_factor, least_background }

pub type Advice =
  | calm_the_weight
  | shut_out_the_background
  | beat_friction
  | slow_the_bounce
  | thin_the_oil
  | firm_the_link
  | soften_the_link
  | more_leverage
  | less_leverage
  | favor_the_small_ones
  | move_on

pub table wording(advice: Advice) -> Str {
  :calm_the_weight         => "The weight goes on bouncing after the shaking ends, and that scribble buries an earthquake. Calm it with thicker oil."
  :shut_out_the_background => "Slow swaying between events buries an earthquake. A lighter weight or a stiffer spring would ride along with it."
  :beat_friction           => "The levers magnify the nib's friction too, and it's holding the weight still. Try a heavier weight, or less leverage."
  :slow_the_bounce         => "The weight rides along with the earthquake, when it should be left behind. Slow its bounce with a heavier weight or a softer spring."
  :thin_the_oil            => "The oil is so thick that it drags the weight along with the earthquake. Try a thinner one."
  :firm_the_link           => "The link is so soft that it soaks up an earthquake too. Try a firmer one."
  :soften_the_link         => "Quick rattles are getting through to the pen. A softer link would soak them up."
  :more_leverage           => "An earthquake reaches the pen, but it's drawn too small. Try more leverage."
  :less_leverage           => "Everything is drawn larger than it needs to be. Try less leverage."
  :favor_the_small_ones    => "One earthquake hits the stop while another barely shows. Bring the weight's bounce nearer to the small one's speed."
  :move_on                 => "A clean record. See whether it holds up on another day, or in another place."
}

pub fn advise(trial: Trial) -> Advice {
  entries = trial.logbook.entries
  quakes = entries.filter(entry => entry.event.kind.is_quake)
  faintest = quakes.min_by(entry => entry.swing) else return :move_on
  if faintest.verdict == :missed { return for_a_miss(trial, faintest) }

  false_alarms = entries.filter(entry => entry.is_false_alarm())
  if false_alarms.max_by(entry => entry.swing) is some(loudest) {
    is_rival = 2 * loudest.swing > faintest.swing
    return if is_rival and trial.instrument.link != :rubber {
      :soften_the_link
    } else {
      :less_leverage
    }
  }

  if quakes.all(entry => entry.swing < stop) { return :move_on }
  has_room = faintest.swing >= 2 * clear_factor * least_background
  if has_room { :less_leverage } else { :favor_the_small_ones }
}

fn for_a_miss(trial: Trial, quake: Entry) -> Advice {
  instrument = trial.instrument
  hertz = quake.event.hertz

  if share_felt(instrument, hertz) < 0.4 {
    return if instrument.damping() > 1.0 { :thin_the_oil } else { :slow_the_bounce }
  }

  // On clean paper this mark would have been caught, so the background is to blame.
  if quake.swing >= clear_factor * least_background {
    if instrument.damping() < 0.2 { return :calm_the_weight }
    return if quake.swing == stop { :less_leverage } else { :shut_out_the_background }
  }

  if share_passed(instrument, hertz) < 0.3 { return :firm_the_link }
  if share_lost(instrument, quake.event) > 0.6 { :beat_friction } else { :more_leverage }
}
