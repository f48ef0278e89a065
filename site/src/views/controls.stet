// The buttons under the table.
import ../game

pub view Controls() {
  <div class="controls">
    <div class="row" role="group" aria-label="Try a shake">
      <span class="muted">"Try a shake"</span>
      for batch in game.recipe.batches key batch.kind {
        <button class="small" on.click={game.prod(batch)}>{batch.kind.label}</button>
      }
    </div>
  </div>
}
