// The whole day's paper, unrolled, with the true motion of the ground laid over it.
import ../draw/sheet { draw_sheet, entry_at }
import ../draw/strip { ground_zoom }
import ../rules/comparison { Comparison }
import ../rules/events { clock_time }
import ../rules/trial { Trial }
import ./picture { Picture }

// `chosen` is the index of the event that's outlined.
pub view Sheet(
  trial: Frozen<Trial>,
  comparison: Comparison?,
  edit chosen: Int,
  edit shows_ground: Bool,
) {
  fn choose(event: PointerEvent) {
    @chosen =
      entry_at(trial.logbook.entries, (event.x, event.y), event.width, event.height) else return
  }

  <section>
    <div class="heading">
      <h3>"The paper, unrolled"</h3>
      <label>
        <input type="checkbox" role="switch" checked={edit @shows_ground}/>
        "Overlay the true ground motion"
      </label>
    </div>
    <div role="presentation" on.click={choose(event)}>
      <Picture
        class="sheet"
        role="img"
        aria-label="The day's ink, in four lines of six hours"
        subject={(@chosen, copy comparison?.other.run, @shows_ground)}
        on.paint={draw_sheet(value, trial, comparison?.other.trial, @chosen, @shows_ground)}
      />
    </div>
    <ul class="legend">
      <li class="key-ink">"Your pen's ink"</li>
      if comparison is not none { <li class="key-other">"The other run's ink"</li> }
      if @shows_ground {
        <li class="key-ground">"The ground, enlarged ×{ground_zoom(trial.ground)}"</li>
      }
      if trial.logbook.background_at is some(sample) {
        <li class="key-widest">"Where the background was widest, at {clock_time(sample)}"</li>
      }
    </ul>
  </section>
}
