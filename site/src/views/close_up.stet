// One event of the paper, enlarged, with the figures that it was judged by.
import icons { Icon }
import ../draw/close_up { close_up_zoom, draw_close_up }
import ../moves { Landmark }
import ../rules/comparison { Comparison }
import ../rules/events { clock_time }
import ../rules/pen { millimeters, stop }
import ../rules/trial { Trial }
import ../rules/verdicts { Entry, Logbook, loud_threshold, minutes_before }
import ./outcome_badge { OutcomeBadge }
import ./picture { Picture }

// `chosen` is the index of the event.
pub view CloseUp(
  trial: Frozen<Trial>,
  comparison: Comparison?,
  edit chosen: Int,
  shows_ground: Bool,
) {
  live count = trial.logbook.entries.size
  live entry = trial.logbook.entries[@chosen]
  live is_quake = @entry.event.kind.is_quake
  live title = "{@entry.event.kind.label} at {clock_time(@entry.event.start)}"

  fn step(by: Int) { @chosen = (@chosen + by).floor_mod(@count) }

  <section id={Landmark.closer.name} class="closer" aria-label="Close-up: {@title}" tabindex="-1">
    <div class="heading">
      <div class="row"><h3>{@title}</h3><OutcomeBadge outcome={@entry.outcome()}/></div>
      <div class="row">
        <button class="small" aria-label="Previous event" on.click={step(-1)}>
          <Icon name={icons.chevron_left}/>
        </button>
        <button class="small" aria-label="Next event" on.click={step(1)}>
          <Icon name={icons.chevron_right}/>
        </button>
      </div>
    </div>
    <p class="explanation" aria-live="polite">
      if comparison is some(compared) { "{recall(compared.pairs[@chosen].other)} " }
      {explain(@entry, trial.logbook.threshold(), comparison is not none)}
      if locate_background(trial.logbook) is some(words) { " {words}" }
    </p>
    <Picture
      class="close-up"
      role="img"
      aria-label="A close look at the ink: {@title}"
      subject={(@chosen, copy comparison?.other.run, shows_ground)}
      on.paint={draw_close_up(value, trial, comparison?.other.trial, @entry, shows_ground)}
    />
    <ul class="legend">
      <li class="key-ink">"Ink"</li>
      if comparison is not none { <li class="key-other">"The other run's ink"</li> }
      if shows_ground {
        <li class="key-ground">"The ground, enlarged ×{close_up_zoom(trial, @entry.event)}"</li>
      }
      <li class="key-background">"Background scribble"</li>
      if not @is_quake {
        <li class="key-lead-in">"The {minutes_before} minutes before"</li>
      }
      if trial.logbook.threshold_for(@entry) <= stop {
        <li class="key-threshold">
          if @is_quake { "Clearly above it" } else { "A false alarm from here" }
        </li>
      }
      <li class="key-stop">"The pen's stops"</li>
    </ul>
  </section>
}

fn recall(other: Entry) -> Text {
  "The other run drew {millimeters(other.swing)}: {other.outcome().label}."
}

fn explain(entry: Entry, threshold: Size, is_comparing: Bool) -> Text {
  ink = if is_comparing { "This run's ink" } else { "The ink" }
  reach = if entry.swing == stop { "was cut off by the stop at" } else { "reached" }
  words = "{ink} {reach} {millimeters(entry.swing)}. Standing clear of the background took {to_reach(threshold)}."
  if entry.event.kind.is_quake { return words }
  ending = if entry.is_false_alarm() { "Either makes a false alarm." } else { "It did neither." }
  "{words} With {millimeters(entry.lead_in)} of ink in the {minutes_before} minutes before, counting as loud took {to_reach(loud_threshold(entry.lead_in))}. {ending}"
}

fn locate_background(logbook: Logbook) -> Text? {
  time = clock_time(try logbook.background_at)
  "The day's background was widest at {time}, at {millimeters(logbook.background)}."
}

fn to_reach(threshold: Size) -> Text {
  "{millimeters(threshold)}{if threshold > stop { ", which is beyond the stops" } else { "" }}"
}
