import widgets/tabs
import widgets/tooltips
import ./game
import ./second_taps { ignore_second_taps }
import ./views/controls { Controls, RunButton }
import ./views/help { Help }
import ./views/notebook { NotebookPanel }
import ./views/outing { Brief, PlaceTabs }
import ./views/report { Report }
import ./views/shelf { Shelf }
import ./views/stage { Stage }

view Page() {
  <div class="page dark" on.mount={ignore_second_taps()}>
    <header id="top" class="masthead">
      <h1>"Build an Earthquake Pen"</h1>
      <Help/>
    </header>
    <main class="workshop">
      <div class="bench">
        <PlaceTabs/>
        <tabs.Panel id="places">
          <Brief/>
          <div id="table"><Stage/><Controls/></div>
        </tabs.Panel>
      </div>
      <aside id="parts" class="sidebar" aria-label="The shelf" tabindex="-1">
        <Shelf/><RunButton/>
      </aside>
      <div class="records">
        if game.finished is some(recording) {
          <Report key={game.reports_shown} recording={recording}/>
        }
        <NotebookPanel/>
      </div>
    </main>
    <tooltips.Tooltips/>
  </div>
}
