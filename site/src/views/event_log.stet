// The list of every event in the day, with its verdict.
import fields
import extra/data_table
import ../moves
import ../rules/comparison { Comparison }
import ../rules/events { clock_time }
import ../rules/pen { millimeters }
import ../rules/response { ground_swing }
import ../rules/score { tally }
import ../rules/trial { Trial }
import ../rules/verdicts { clear_factor, least_loud, minutes_before }
import ./outcome_badge { OutcomeBadge }

// `index` is the event's place in the logbook. `shift` is blank unless there's a comparison.
pub data EventRow {
  index: Int,
  time: Text,
  event: Text,
  ground: F64,
  ink: Int,
  verdict: Text,
  shift: Text,
}

pub EventRow is fields.Fields

fn rows_of(trial: Trial, comparison: Comparison?) -> List<EventRow> {
  List.filled_by(trial.logbook.entries.size, index => {
    entry = trial.logbook.entries[index]
    pair = comparison?.pairs.get(index)
    EventRow {
      index,
      time: clock_time(entry.event.start),
      event: entry.event.kind.label,
      ground: ground_swing(trial.ground, entry.event) / 1000.0,
      ink: entry.swing,
      verdict: entry.outcome().label,
      shift: pair?.shift.label else "",
    }
  })
}

fn columns_for(is_comparing: Bool) -> List<data_table.Column> {
  var columns: List<data_table.Column> = [
    data_table.column("time", "Time"),
    data_table.column("event", "Event", cell_class: "card-top"),
    data_table.column("ground", "Ground"),
    data_table.column("ink", "Ink"),
    data_table.column("verdict", "Verdict"),
  ]
  if is_comparing {
    columns.push(data_table.column("other", "Other run", has_data: false))
    columns.push(data_table.column("shift", "This run", cell_class: "card-top"))
  }

  columns
}

// `chosen` is the index of the event that's in the close-up.
pub view EventLog(trial: Frozen<Trial>, comparison: Comparison?, edit chosen: Int) {
  live logbook = trial.logbook
  live totals = tally(@logbook.entries)
  live columns = columns_for(comparison is not none)
  live table = data_table.table(
    rows_of(trial, comparison),
    row => "{row.index}",
    @columns,
    default_sort: "time",
  )

  fn look_at(index: Int) {
    @chosen = index
    moves.to_the_close_up()
  }

  <section>
    <h3>"Every event"</h3>
    <p class="explanation">
      <b class="totals">
        "{@totals.quakes_caught + @totals.false_alarms} caught, {@totals.missed} missed, {@totals.ignored} correctly ignored."
      </b>
      " The background scribble stayed within {millimeters(@logbook.background)}, so an earthquake had to reach "
      "{clear_factor} times that, {millimeters(@logbook.threshold())}, to be caught. "
      "A tram or footsteps was a false alarm if it reached the same, or reached both "
      "{millimeters(least_loud)} and {clear_factor} times the widest ink in the {minutes_before} minutes before it."
    </p>
    <data_table.Table class.in-pane={comparison is not none} table={@table} label="Every event">
      view cell(row, field) {
        pair = comparison?.pairs.get(row.index)
        match field {
          "event" => <button
            class="link row-link"
            aria-label="{row.event} at {row.time}"
            aria-current={row.index == @chosen}
            on.click={look_at(row.index)}
          >
            {row.event}
          </button>
          "ground" => "{row.ground.to_fixed(3)} mm"
          "ink" => "{millimeters(row.ink)}"
          "verdict" => <OutcomeBadge outcome={@logbook.entries[row.index].outcome()}/>
          "other" => if pair is some(both) {
            <span class="other-run">
              "{millimeters(both.other.swing)} "<OutcomeBadge outcome={both.other.outcome()}/>
            </span>
          }
          "shift" => <b class.success={pair?.shift == :better} class.danger={pair?.shift == :worse}>
            {row.shift}
          </b>
          else => "{@table.cell_text(row, field)}"
        }
      }
    </data_table.Table>
  </section>
}
