// The picture of the workshop, in which the weight can be pulled.
import ../draw/brush { Brush }
import ../draw/linkage { drive_for_pull, rest_y, weight_x }
import ../draw/scene { Scene, draw_scene, scene_height, scene_width }
import ../game
import ../workshop
import ./picture { Picture }

const handle_width = 130.0

pub view Stage() {
  var is_steady = Window.matches_media("(prefers-reduced-motion: reduce)")

  // Another tab may change the parts, but a day goes on with those that it started with.
  live instrument = game.playing?.instrument else workshop.instrument
  live shown = Scene {
    place: workshop.outing.place,
    instrument: @instrument,
    now: game.now,
    is_running: game.is_running,
    is_steady: @is_steady,
  }

  fn paint(brush: Brush) {
    if game.playing is some(trial) {
      draw_scene(brush, @shown, trial.poses[..game.now.sample + 1])
    } else {
      draw_scene(brush, @shown, game.bench.poses)
    }
  }

  <div class="stage">
    <Picture
      class="scene"
      role="img"
      aria-label="The seismograph on its table"
      subject={@shown}
      on.paint={paint(value)}
    />
    if not game.is_running { <Handle/> }
    <p class="captions">
      for passing in game.now.passing key passing.kind {
        <span class.quake={passing.kind.is_quake}>{passing.kind.label}</span>
      }
    </p>
  </div>
}

// It lies over the weight, so that a finger can pull that and still scroll the page elsewhere.
view Handle() {
  var grabbed_at = 0.0

  fn grab(event: PointerEvent) {
    if event.button != 0 { return }
    @grabbed_at = event.y
    game.hold_weight(0.0)
  }

  fn pull(event: PointerEvent) {
    if game.hand is none { return }
    distance = (event.y - @grabbed_at) * handle_width / event.width
    game.hold_weight(drive_for_pull(workshop.instrument, distance))
  }

  <div
    class="handle"
    style.left="{100.0 * weight_x / scene_width}%"
    style.top="{100.0 * rest_y / scene_height}%"
    style.width="{100.0 * handle_width / scene_width}%"
    on.pointerdown={grab(event)}
    on.pointermove={pull(event)}
    on.pointerup={game.let_go()}
    on.pointercancel={game.let_go()}
  >
    <span>
      if game.hand is none { "Pull me" } else { "Let go" }
    </span>
  </div>
}
