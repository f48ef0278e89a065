// The picture of the workshop, in which the weight can be pulled.
import ../draw/brush { Brush }
import ../draw/linkage { drive_for_pull, farthest_drive, rest_y, weight_x }
import ../draw/scene { Scene, draw_scene, scene_height, scene_width }
import ../game
import ../workshop
import ./picture { Picture }

const handle_width = 130.0

// How far each press or repeat of a key pulls the weight, in millimeters at the pen.
table drive_for_key(name: Str) -> F64? {
  "ArrowDown" => 10.0
  "ArrowUp"   => -10.0
  else        => none
}

pub view Stage() {
  var is_steady = Window.matches_media("(prefers-reduced-motion: reduce)")

  // Another tab may change the parts, but a day goes on with those that it started with.
  live instrument = game.playing?.run.instrument else workshop.instrument
  live shown = Scene {
    place: workshop.outing.place,
    instrument: @instrument,
    now: game.now,
    is_running: game.is_running,
    is_steady: @is_steady,
  }

  fn paint(brush: Brush) {
    if game.playing is some(recording) {
      draw_scene(brush, @shown, recording.trial.poses[..game.now.sample + 1])
    } else {
      draw_scene(brush, @shown, game.bench.poses)
    }
  }

  <div class="stage">
    <Picture
      class="scene"
      role="img"
      aria-label="The seismograph on its table"
      subject={@shown}
      on.paint={paint(value)}
    />
    if not game.is_running { <Handle/> }
    <p class="captions">
      for passing in game.now.passing key passing.kind {
        <span class.quake={passing.kind.is_quake}>{passing.kind.label}</span>
      }
    </p>
  </div>
}

// It lies over the weight, so that a finger can pull that and still scroll the page elsewhere.
view Handle() {
  var grabbed_at = 0.0

  fn grab(event: PointerEvent) {
    if event.button != 0 { return }
    @grabbed_at = event.y
    game.hold_weight(0.0)
  }

  fn pull(event: PointerEvent) {
    if game.hand is none { return }
    distance = (event.y - @grabbed_at) * handle_width / event.width
    game.hold_weight(drive_for_pull(workshop.instrument, distance))
  }

  fn pull_by_key(event: KeyEvent) {
    drive = drive_for_key(event.key) else return
    event.prevent_default()
    game.hold_weight(((game.hand else 0.0) + drive).clamp(-farthest_drive, farthest_drive))
  }

  <div
    class="handle"
    role="slider"
    tabindex="0"
    aria-label="Pull the weight"
    aria-orientation="vertical"
    aria-valuemin={-farthest_drive}
    aria-valuemax={farthest_drive}
    aria-valuenow={-(game.hand else 0.0).round()}
    on.keydown={pull_by_key(event)}
    on.keyup={if drive_for_key(event.key) is not none { game.let_go() }}
    on.blur={game.let_go()}
    style.left="{100.0 * weight_x / scene_width}%"
    style.top="{100.0 * rest_y / scene_height}%"
    style.width="{100.0 * handle_width / scene_width}%"
    on.pointerdown={grab(event)}
    on.pointermove={pull(event)}
    on.pointerup={game.let_go()}
    on.pointercancel={game.let_go()}
  >
    <span>
      if game.hand is none {
        "Pull me" <small class="keys">" with the arrow keys"</small>
      } else {
        "Let go"
      }
    </span>
  </div>
}
