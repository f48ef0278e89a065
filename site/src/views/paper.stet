// The day's paper, with the true motion of the ground laid over it.
import ../draw/sheet { draw_sheet, entry_at }
import ../draw/strip { ground_zoom }
import ../rules/trial { Trial }
import ./picture { Picture }

// `chosen` is the index of the event that's being looked at.
pub view Paper(trial: Frozen<Trial>, edit chosen: Int) {
  var shows_ground = true

  fn choose(event: PointerEvent) {
    @chosen =
      entry_at(trial.logbook.entries, (event.x, event.y), event.width, event.height) else return
  }

  <section>
    <div class="heading">
      <h3>"The paper, unrolled"</h3>
      <label>
        <input type="checkbox" role="switch" checked={edit @shows_ground}/>
        "Overlay the true ground motion"
      </label>
    </div>
    <div role="presentation" on.click={choose(event)}>
      <Picture
        class="sheet"
        role="img"
        aria-label="The day's ink, in four lines of six hours"
        subject={(@chosen, @shows_ground)}
        on.paint={draw_sheet(value, trial, @chosen, @shows_ground)}
      />
    </div>
    <ul class="legend">
      <li class="key-ink">"Your pen's ink"</li>
      if @shows_ground {
        <li class="key-ground">"The ground, enlarged ×{ground_zoom(trial.ground)}"</li>
      }
    </ul>
  </section>
}
