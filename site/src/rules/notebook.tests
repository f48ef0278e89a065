import ../samples { build_a, build_b, build_c, build_e }
import ./notebook_model { Step, add_to_model, after_eleven, best_in_model, line_for }
import ./parts { Instrument }

fn note(edit notebook: Notebook, instrument: Instrument, day: Int) {
  recording = Recording(Run { place: :attic, day, instrument })
  notebook.add(notebook.next_line(recording, Moment.epoch()))
}

test "a line has its run's figures, and only one with a star can be Best" {
  var notebook = Notebook()
  note(edit notebook, build_a, 1)
  expect notebook.best() is none
  for instrument in [build_b, build_c] { note(edit notebook, instrument, 1) }
  expect notebook.lines.map(line => (line.caught, line.quakes, line.false_alarms, line.stars))
    == [(0, 1, 0, 0), (1, 1, 7, 2), (0, 1, 4, 0)]
  expect notebook.best() == 1
}

test "a full notebook keeps its Best line at the bottom, until another has as many stars" {
  var notebook = Notebook()
  note(edit notebook, build_e, 1)
  for day in 1..=12 { note(edit notebook, build_a, day) }
  expect notebook.lines.map(line => line.run.day) == [12, 11, 10, 9, 8, 7, 6, 5, 4, 3, 2, 1]
  expect notebook.best() == 11 and notebook.lines[11].run.instrument == build_e
  note(edit notebook, build_e, 2)
  expect notebook.lines.map(line => line.run.day) == [2, 12, 11, 10, 9, 8, 7, 6, 5, 4, 3, 2]
  expect notebook.best() == 0
}

test "a run can be compared with the others of its place and day, but not itself with other levers" {
  var notebook = Notebook()
  for instrument in [build_a, build_e, build_b] { note(edit notebook, instrument, 1) }
  note(edit notebook, build_c, 2)
  run = Run { place: :attic, day: 1, instrument: Instrument { ..build_e, levers: [4, 4, 3] } }
  expect notebook.other_runs(run).map(other => other.instrument) == [build_b, build_a]
  expect notebook.other_runs(Run { ..run, place: :fault }).is_empty()
}

test "a new line is later than the last, even when the clock has been put back" {
  recording = Recording(Run { place: :attic, day: 1, instrument: build_a })
  noon = Moment.from_seconds(43_200)
  var notebook = Notebook()
  notebook.add(notebook.next_line(recording, noon))
  expect notebook.next_line(recording, noon + 1h).written == noon + 1h
  expect notebook.next_line(recording, each(noon, noon - 1h)).written > noon
}

test "the notebook agrees with a plain list" (first_stars: Stars, steps: List<Step>) {
  var notebook = Notebook(), model = List<Step>()
  for step in after_eleven(first_stars, steps) {
    notebook.add(line_for(step, 0))
    add_to_model(edit model, step)
    expect notebook.lines == model.reversed().map(kept => line_for(kept, 0))
    expect notebook.best().map(index => notebook.lines[index])
      == best_in_model(model).map(best => line_for(best, 0))
  }
}
