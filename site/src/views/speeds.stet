// Which speeds of shaking the instrument magnified, and which it missed.
import ../draw/chart { draw_chart }
import ../rules/response { bands, describe }
import ../rules/trial { Trial }
import ../workshop
import ./picture { Picture }

pub view Speeds(trial: Frozen<Trial>) {
  <section>
    <h3>"What it magnified, and what it missed"</h3>
    <p class="explanation">
      "You want the curve high over the day's earthquakes, in green, and low elsewhere. "
      "Change a part to see it move."
    </p>
    <Picture
      class="chart"
      role="img"
      aria-label="A chart of magnification against the speed of shaking"
      subject={workshop.instrument}
      on.paint={draw_chart(value, trial, workshop.instrument)}
    />
    <ul class="legend">
      <li class="key-ink">"Steady shaking, without friction or stops"</li>
      <li class="key-dot">"Each event, as it was really drawn"</li>
      if workshop.instrument != trial.instrument {
        <li class="key-bench">"With the parts that are fitted now"</li>
      }
    </ul>
    <dl class="bands">
      for band in bands(trial.logbook.entries) {
        <div class.wanted={band.is_wanted()}>
          <dt>{band.name}</dt>
          <dd class="times">{describe(band.times(trial))}</dd>
          <dd class="source">
            if band.entries.is_empty() { "by the curve" } else { "as drawn" }
          </dd>
        </div>
      }
    </dl>
  </section>
}
