import ./views/controls { Controls, RunButton }
import ./views/shelf { Shelf }
import ./views/stage { Stage }

view Page() {
  <div class="page dark">
    <header class="masthead">
      <h1>"Build an Earthquake Pen"</h1>
    </header>
    <main class="workshop">
      <section aria-label="The workshop">
        <Stage/>
        <Controls/>
      </section>
      <aside class="sidebar"><Shelf/><RunButton/></aside>
    </main>
  </div>
}
