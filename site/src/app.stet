import ./draw/scene { draw_scene }
import ./views/picture { Picture }
import ./views/shelf { Shelf }
import ./workshop

view Page() {
  <div class="page dark">
    <header class="masthead">
      <h1>"Build an Earthquake Pen"</h1>
    </header>
    <main class="workshop">
      <Picture
        class="scene"
        role="img"
        aria-label="The workshop"
        subject={workshop.instrument}
        on.paint={draw_scene(value, workshop.instrument)}
      />
      <aside class="sidebar"><Shelf/></aside>
    </main>
  </div>
}
