import ../samples { build_a, build_b, build_c, build_e }
import ./parts { Instrument, Levers, first_try }

fn note(edit notebook: Notebook, instrument: Instrument, day: Int) {
  recording = Recording(Run { place: :attic, day, instrument })
  notebook.add(notebook.next_line(recording, Moment.epoch()))
}

test "a line has its run's figures, and only one with a star can be Best" {
  var notebook = Notebook()
  note(edit notebook, build_a, 1)
  expect notebook.best() is none
  for instrument in [build_b, build_c] { note(edit notebook, instrument, 1) }
  expect notebook.lines.map(line => (line.caught, line.quakes, line.false_alarms, line.stars))
    == [(0, 1, 0, 0), (1, 1, 7, 2), (0, 1, 4, 0)]
  expect notebook.best() == 1
}

test "a full notebook keeps its Best line at the bottom, until another has as many stars" {
  var notebook = Notebook()
  note(edit notebook, build_e, 1)
  for day in 1..=12 { note(edit notebook, build_a, day) }
  expect notebook.lines.map(line => line.run.day) == [12, 11, 10, 9, 8, 7, 6, 5, 4, 3, 2, 1]
  expect notebook.best() == 11 and notebook.lines[11].run.instrument == build_e
  note(edit notebook, build_e, 2)
  expect notebook.lines.map(line => line.run.day) == [2, 12, 11, 10, 9, 8, 7, 6, 5, 4, 3, 2]
  expect notebook.best() == 0
}

test "a run can be compared with the others of its place and day, but not itself with other levers" {
  var notebook = Notebook()
  for instrument in [build_a, build_e, build_b] { note(edit notebook, instrument, 1) }
  note(edit notebook, build_c, 2)
  run = Run { place: :attic, day: 1, instrument: Instrument { ..build_e, levers: [4, 4, 3] } }
  expect notebook.other_runs(run).map(other => other.instrument) == [build_b, build_a]
  expect notebook.other_runs(Run { ..run, place: :fault }).is_empty()
}

test "a new line is later than the last, even when the clock has been put back" {
  recording = Recording(Run { place: :attic, day: 1, instrument: build_a })
  noon = Moment.from_seconds(43_200)
  var notebook = Notebook()
  notebook.add(notebook.next_line(recording, noon))
  expect notebook.next_line(recording, noon + 1h).written == noon + 1h
  expect notebook.next_line(recording, each(noon, noon - 1h)).written > noon
}

// Two of these have the same leverage.
const lever_choices: [Levers] = [[8, 6], [4, 4, 3], [7]]

type FewDays = Int where 1 <= it <= 9
type LeverChoice = Int where 0 <= it <= 2
data Step { day: FewDays, levers: LeverChoice, stars: Stars }

fn line_for(step: Step, second: Int) -> Line {
  instrument = Instrument { ..first_try, levers: lever_choices[step.levers] }
  Line {
    run: Run { place: :attic, day: step.day, instrument },
    written: Moment.from_seconds(second),
    caught: 1,
    quakes: 1,
    false_alarms: 0,
    stars: step.stars,
  }
}

// The model has its oldest step first.
fn best_in_model(model: [Step]) -> Step? {
  var best: Step? = none
  for step in model {
    if step.stars >= (best?.stars else 1) { best = step }
  }

  best
}

fn add_to_model(edit model: List<Step>, step: Step) {
  model.retain(other => other.day != step.day or (other.levers == 2) != (step.levers == 2))
  model.push(step)
  if model.size == 13 {
    best = best_in_model(model)
    _ = model.remove(model.find_where(other => best != other) else panic("every line is Best"))
  }
}

// Starting with eleven lines makes most lists of steps overfill the notebook.
fn after_eleven(first_stars: Stars, steps: [Step]) -> List<Step> {
  List.filled_by(11, i => {
    Step { day: i / 2 + 1, levers: i % 2 + 1, stars: if i == 0 { first_stars } else { 0 } }
  }) + steps
}

test "the notebook agrees with a plain list" (first_stars: Stars, steps: List<Step>) {
  var notebook = Notebook(), model = List<Step>()
  for step in after_eleven(first_stars, steps) {
    notebook.add(line_for(step, 0))
    add_to_model(edit model, step)
    expect notebook.lines == model.reversed().map(kept => line_for(kept, 0))
    expect notebook.best().map(index => notebook.lines[index])
      == best_in_model(model).map(best => line_for(best, 0))
  }
}

// A tab saves its line, and erases those that it knows to be spent. The result is what it erased.
fn save(edit known: Map<Text, Line>, key: Str, line: Line) -> List<Text> {
  known[key] = line
  spent = spent_keys(:attic, known)
  known.retain((other, _) => not spent.has(other))
  spent
}

test "two tabs that miss each other's saves end with the notebook that one tab would have" (
  first_stars: Stars,
  steps: List<Step>,
  is_heard: List<Bool>,
) {
  var disk = Map<Text, Line>(), tabs = [Map<Text, Line>(), Map<Text, Line>()]
  var model = List<Step>()
  for i, drawn in after_eleven(first_stars, steps) {
    // A run earns the same stars each time.
    earlier = after_eleven(first_stars, steps)
      .first_where(other => line_for(other, 0).run.is_same(line_for(drawn, 0).run))
    step = Step { ..drawn, stars: (earlier else drawn).stars }
    if is_heard.get(i - 11) else true { tabs[i % 2] = copy disk }
    disk["{i}"] = line_for(step, i)
    for key in save(edit tabs[i % 2], "{i}", line_for(step, i)) { _ = disk.swap_remove(key) }
    add_to_model(edit model, step)
    expect notebook_of(:attic, disk.values()).lines.map(line => (line.run, line.stars))
      == model.reversed().map(kept => (line_for(kept, 0).run, kept.stars))
  }
}

test "lines of the same moment are in one order for every tab, and other places' are left alone" {
  lines = List.filled_by(14, i => line_for(Step { day: i / 2 + 1, levers: i % 2 + 1, stars: 0 }, 0))
  expect notebook_of(:attic, lines).lines == notebook_of(:attic, lines.reversed()).lines
  saved = Map.of(lines, line => ("{line.run.day} {line.run.instrument.leverage()}", line))
  expect spent_keys(:attic, saved).sorted() == ["1 48", "1 7"]
  expect spent_keys(:fault, saved).is_empty() and notebook_of(:fault, lines).lines.is_empty()
}

// A tab erases the lines that it knows to be cleared. The result is what it erased.
fn clear(edit known: Map<Text, Line>) -> List<Text> {
  keys = keys_to_clear(:attic, known)
  known.retain((key, _) => not keys.has(key))
  keys
}

fn saved_in_turn(steps: [Step]) -> Map<Text, Line> {
  var saved = Map<Text, Line>()
  for i, step in steps { saved["{i}"] = line_for(step, i) }
  saved
}

test "clearing spares the notebook's Best line, but not the best of each day, or one that's tied" {
  var saved = saved_in_turn([
    Step { day: 1, levers: 0, stars: 3 },
    Step { day: 2, levers: 0, stars: 3 },
    Step { day: 1, levers: 2, stars: 0 },
    Step { day: 2, levers: 2, stars: 2 },
  ])
  expect keys_to_clear(:fault, saved).is_empty()
  expect clear(edit saved) == ["0"]
  expect clear(edit saved).is_empty()
  saved["4"] = line_for(Step { day: 3, levers: 0, stars: 3 }, 4)
  expect clear(edit saved) == ["1"]
}

test "a removed line doesn't come back from an older save of the same run" {
  var saved = saved_in_turn([0, 1, 2].map(levers => Step { day: 1, levers, stars: 0 }))
  expect notebook_of(:attic, saved.values()).clearable().size == 1
  expect clear(edit saved).sorted() == ["0", "1"]
}

fn clear_model(edit model: List<Step>) {
  var latest = Map<Int, Step>()
  for step in model { latest[step.day] = step }
  best = best_in_model(model)
  model.retain(step => latest.get(step.day) == step or best == step)
}

// Nothing is erased between clearings, as if every save had missed the others.
test "clearing agrees with a plain list, however many spent lines were left" (
  first_stars: Stars,
  steps: List<Step>,
  is_cleared: List<Bool>,
) {
  var saved = Map<Text, Line>(), model = List<Step>()
  all = after_eleven(first_stars, steps)
  for i, step in all {
    saved["{i}"] = line_for(step, i)
    add_to_model(edit model, step)
    if i < all.size - 1 and is_cleared.get(i - 11) != true { continue }
    size_before = model.size
    clear_model(edit model)
    expect notebook_of(:attic, saved.values()).clearable().size == size_before - model.size
    _ = clear(edit saved)
    notebook = notebook_of(:attic, saved.values())
    expect notebook.lines.map(line => (line.run, line.stars))
      == model.reversed().map(kept => (line_for(kept, 0).run, kept.stars))
    expect saved.size == model.size and notebook.clearable().is_empty()
  }
}

test "a tab that clears before it hears of another's run erases neither that run nor a day's latest" (
  first_stars: Stars,
  steps: List<Step>,
  unheard: Step,
) {
  var clearing = saved_in_turn(after_eleven(first_stars, steps))
  var running = copy clearing
  var disk = copy clearing
  line = line_for(unheard, disk.size)
  disk["unheard"] = line
  cleared = notebook_of(:attic, clearing.values()).clearable()
  erased = clear(edit clearing) + save(edit running, "unheard", line)
  disk.retain((key, _) => not erased.has(key))

  left = notebook_of(:attic, disk.values()).lines
  without_clearing = notebook_of(:attic, running.values()).lines
  expect left == without_clearing.filter(other => not cleared.has(other))
  for day in 1..=9 {
    expect left.first_where(other => other.run.day == day)
      == without_clearing.first_where(other => other.run.day == day)
  }
}
