// The notebook of the place that's chosen.
import fields
import extra/data_table
import ../game
import ../moves { Landmark }
import ../rules/notebook { Notebook, most_lines }
import ../rules/run { Run }
import ../workshop
import ./star_row { StarRow }

// A line as the table shows it. `index` is its place in the notebook.
pub data NotebookRow {
  index: Int,
  day: Int,
  parts: Text,
  caught: Text,
  false_alarms: Text,
  stars: Int,
}

pub NotebookRow is fields.Fields

fn rows_of(notebook: Notebook) -> List<NotebookRow> {
  List.filled_by(notebook.lines.size, index => {
    line = notebook.lines[index]
    NotebookRow {
      index,
      day: line.run.day,
      parts: line.run.instrument.describe(),
      caught: "{line.caught} of {line.quakes}",
      false_alarms: "{line.false_alarms}",
      stars: line.stars,
    }
  })
}

pub view NotebookPanel() {
  <section id={Landmark.notebook.name} class="notebook" aria-label="Notebook" tabindex="-1">
    <header>
      <h2>"Notebook: {workshop.outing.place.label}"</h2>
      <ClearButton/>
      if not workshop.notebook.lines.is_empty() {
        <small>"Latest first. It keeps {most_lines} runs, and never drops the best."</small>
      }
    </header>
    if not workshop.notebook.lines.is_empty() {
      <NotebookTable/>
    } else if not workshop.is_reading_lines {
      <p class="muted">"Nothing here yet. Run a day to its end, and it gets a line."</p>
    }
  </section>
}

view ClearButton() {
  live clearable = workshop.notebook.clearable().size
  var removed: Int? = none

  // Each press gets new words, so that the same ones are read out again.
  var presses = 0

  task drop_the_words {
    restart on workshop.outing.place, game.is_running

    @removed = none
  }

  fn clear() {
    @removed = @clearable
    @presses += 1
    workshop.clear_earlier_attempts()
    moves.after_clearing()
  }

  <div id={Landmark.clearing.name} class="clearing">
    <button class="small" disabled={game.is_running or @clearable == 0} on.click={clear()}>
      "Clear earlier attempts"
    </button>
    <p role="status">
      if @removed is some(count) {
        <span key={@presses}>"Removed {count.with_noun("line", "lines")}."</span>
      }
    </p>
  </div>
}

view NotebookTable() {
  live columns = [
    data_table.column("parts", "Day and parts", sortable: false, cell_class: "wrap"),
    data_table.column("caught", "Earthquakes", sortable: false),
    data_table.column("false_alarms", "False alarms", sortable: false),
    data_table.column("stars", "Stars", has_data: false),
    data_table.actions_column("Buttons", width: 200),
  ]
  live table =
    data_table.table(rows_of(workshop.notebook), row => "{row.day} {row.parts}", @columns)

  <data_table.Table class="in-pane" table={@table} label="Runs">
    view cell(row, field) {
      match field {
        "parts" => <span class="parts"><b>"Day {row.day}:"</b>" {row.parts}"</span>
        "stars" => {
          <StarRow stars={row.stars}/>
          if workshop.notebook.best() == row.index { " " <span class="badge primary">"Best"</span> }
        }
        "actions" => if workshop.notebook.lines.get(row.index) is some(line) {
          <Buttons run={line.run}/>
        }
        else => "{@table.cell_text(row, field)}"
      }
    }
  </data_table.Table>
}

view Buttons(run: Run) {
  live name = "day {run.day}, {run.instrument.describe()}"

  fn fit() {
    workshop.fit_all(run.instrument)
    moves.to_the_fitted_parts()
  }

  <div class="buttons">
    <button
      class="small"
      aria-label="Open: {@name}"
      disabled={game.is_running}
      on.click={game.open_report(run)}
    >
      "Open"
    </button>
    <button
      class="small"
      aria-label="Fit these parts: {@name}"
      disabled={game.is_running}
      on.click={fit()}
    >
      "Fit these parts"
    </button>
  </div>
}
