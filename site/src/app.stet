import widgets/tabs
import widgets/tooltips
import ./game
import ./moves { Landmark }
import ./second_taps { ignore_second_taps }
import ./views/controls { Controls, RunButton }
import ./views/help { Help }
import ./views/notebook { NotebookPanel }
import ./views/outing { Brief, PlaceTabs }
import ./views/report { Report }
import ./views/shelf { Shelf }
import ./views/stage { Stage }

view Page() {
  <div class="page dark" on.mount={ignore_second_taps()}>
    <header id={Landmark.top.name} class="masthead">
      <h1>"Build an Earthquake Pen"</h1>
      <Help/>
    </header>
    <main class="workshop">
      <div class="bench">
        <PlaceTabs/>
        <tabs.Panel id="places">
          <Brief/>
          <div id={Landmark.table.name}><Stage/><Controls/></div>
        </tabs.Panel>
      </div>
      <aside id={Landmark.parts.name} class="sidebar" aria-label="The shelf" tabindex="-1">
        <Shelf/><RunButton/>
      </aside>
      <div class="records">
        if game.finished is some(recording) {
          <Report key={game.reports_shown} recording={recording}/>
        }
        <NotebookPanel/>
      </div>
    </main>
    <tooltips.Tooltips/>
  </div>
}
