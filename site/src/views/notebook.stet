// The notebook of the place that's chosen.
import fields
import extra/data_table
import ../rules/notebook { Notebook, most_lines }
import ../workshop
import ./outing { StarRow }

// `index` is the line's place in the notebook.
pub data Row { index: Int, day: Text, parts: Text, caught: Text, false_alarms: Text, stars: Int }
pub Row is fields.Fields

fn rows_of(notebook: Notebook) -> List<Row> {
  List.filled_by(notebook.lines.size, index => {
    line = notebook.lines[index]
    Row {
      index,
      day: "Day {line.run.day}",
      parts: line.run.instrument.describe(),
      caught: "{line.caught} of {line.quakes}",
      false_alarms: "{line.false_alarms}",
      stars: line.stars,
    }
  })
}

pub view Runs() {
  <section id="notebook" class="notebook" aria-label="Notebook" tabindex="-1">
    <header>
      <h2>"Notebook: {workshop.outing.place.label}"</h2>
      if not workshop.notebook.lines.is_empty() {
        <small>"Latest first. It keeps {most_lines} runs, and never drops the best."</small>
      }
    </header>
    if not workshop.notebook.lines.is_empty() {
      <Lines/>
    } else if not workshop.is_reading_lines {
      <p class="muted">"Nothing here yet. Run a day to its end, and it gets a line."</p>
    }
  </section>
}

view Lines() {
  live columns = [
    data_table.column("day", "Day", sortable: false),
    data_table.column("parts", "Parts", sortable: false, cell_class: "wrap"),
    data_table.column("caught", "Earthquakes", sortable: false),
    data_table.column("false_alarms", "False alarms", sortable: false),
    data_table.column("stars", "Stars", cell_class: "card-top", has_data: false),
  ]
  live table =
    data_table.table(rows_of(workshop.notebook), row => "{row.day} {row.parts}", @columns)

  <data_table.Table class="in-pane" table={@table} label="Runs">
    view cell(row, field) {
      match field {
        "stars" => {
          <StarRow stars={row.stars}/>
          if workshop.notebook.best() == row.index { " " <span class="badge primary">"Best"</span> }
        }
        else => "{@table.cell_text(row, field)}"
      }
    }
  </data_table.Table>
}
