// The buttons that shake the table.
import icons { Icon }
import ../game { Speed }
import ../rules/events { clock_time, samples_per_day }

pub view RunButton() {
  fn press() {
    if game.is_running { game.finish_day() } else { game.start_day() }
  }

  // The second click of a double click would skip the day that the first had just begun.
  // second_taps.stet lets it through, since the same button is still under the pointer.
  <button class="primary run" on.click={if event.click_count < 2 { press() }}>
    if game.is_running {
      <Icon name={icons.skip_forward}/>"Skip to the end"
    } else {
      <Icon name={icons.play}/>"Run the day"
    }
  </button>
}

pub view Controls() {
  <div class="controls">
    if game.is_running { <Playback/> } else { <Prods/> }
  </div>
}

view Prods() {
  <div class="row" role="group" aria-label="Try a shake">
    <span class="muted">"Try a shake"</span>
    for batch in game.recipe.batches key batch.kind {
      <button class="small" on.click={game.prod(batch)}>{batch.kind.label}</button>
    }
  </div>
}

view Playback() {
  <span class="clock" role="timer">{clock_time(game.now.sample)}</span>
  <progress aria-label="The day so far" max={samples_per_day} value={game.now.sample}></progress>
  <div class="segmented" role="group" aria-label="Speed">
    for speed in Speed.all {
      <button class="small" aria-pressed={speed == game.speed} on.click={game.set_speed(speed)}>
        {speed.label}
      </button>
    }
  </div>
  <button class="small" on.click={game.return_to_bench()}>"Back to the bench"</button>
}
