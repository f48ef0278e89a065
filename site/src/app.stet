import ./draw/scene { draw_scene }
import ./rules/parts { first_try }
import ./views/picture { Picture }

view Page() {
  <main class="dark">
    <h1>"Build an Earthquake Pen"</h1>
    <Picture
      class="scene"
      role="img"
      aria-label="The workshop"
      subject={first_try}
      on.paint={draw_scene(value, first_try)}
    />
  </main>
}
