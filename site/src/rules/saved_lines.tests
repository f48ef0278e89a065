import ./notebook_model { Step, add_to_model, after_eleven, clear_model, line_for }
import ./score { Stars }

// A tab saves its line, and erases those that it knows to be spent. The result is what it erased.
fn save(edit known: Map<Text, Line>, key: Str, line: Line) -> List<Text> {
  known[key] = line
  spent = spent_keys(:attic, known)
  known.retain((other, _) => not spent.has(other))
  spent
}

// A tab erases the lines that it knows to be cleared. The result is what it erased.
fn clear(edit known: Map<Text, Line>) -> List<Text> {
  keys = keys_to_clear(:attic, known)
  known.retain((key, _) => not keys.has(key))
  keys
}

fn saved_in_turn(steps: [Step]) -> Map<Text, Line> {
  var saved = Map<Text, Line>()
  for i, step in steps { saved["{i}"] = line_for(step, i) }
  saved
}

test "two tabs that miss each other's saves end with the notebook that one tab would have" (
  first_stars: Stars,
  steps: List<Step>,
  is_heard: List<Bool>,
) {
  var disk = Map<Text, Line>(), tabs = [Map<Text, Line>(), Map<Text, Line>()]
  var model = List<Step>()
  for i, drawn in after_eleven(first_stars, steps) {
    // A run earns the same stars each time.
    earlier = after_eleven(first_stars, steps)
      .first_where(other => line_for(other, 0).run.is_same(line_for(drawn, 0).run))
    step = Step { ..drawn, stars: (earlier else drawn).stars }
    if is_heard.get(i - 11) else true { tabs[i % 2] = copy disk }
    disk["{i}"] = line_for(step, i)
    for key in save(edit tabs[i % 2], "{i}", line_for(step, i)) { _ = disk.swap_remove(key) }
    add_to_model(edit model, step)
    expect notebook_of(:attic, disk.values()).lines.map(line => (line.run, line.stars))
      == model.reversed().map(kept => (line_for(kept, 0).run, kept.stars))
  }
}

test "lines of the same moment are in one order for every tab, and other places' are left alone" {
  lines = List.filled_by(14, i => line_for(Step { day: i / 2 + 1, levers: i % 2 + 1, stars: 0 }, 0))
  expect notebook_of(:attic, lines).lines == notebook_of(:attic, lines.reversed()).lines
  saved = Map.of(lines, line => ("{line.run.day} {line.run.instrument.leverage()}", line))
  expect spent_keys(:attic, saved).sorted() == ["1 48", "1 7"]
  expect spent_keys(:fault, saved).is_empty() and notebook_of(:fault, lines).lines.is_empty()
}

test "clearing spares the notebook's Best line, but not the best of each day, or one that's tied" {
  var saved = saved_in_turn([
    Step { day: 1, levers: 0, stars: 3 },
    Step { day: 2, levers: 0, stars: 3 },
    Step { day: 1, levers: 2, stars: 0 },
    Step { day: 2, levers: 2, stars: 2 },
  ])
  expect keys_to_clear(:fault, saved).is_empty()
  expect clear(edit saved) == ["0"]
  expect clear(edit saved).is_empty()
  saved["4"] = line_for(Step { day: 3, levers: 0, stars: 3 }, 4)
  expect clear(edit saved) == ["1"]
}

test "a removed line doesn't come back from an older save of the same run" {
  var saved = saved_in_turn([0, 1, 2].map(levers => Step { day: 1, levers, stars: 0 }))
  expect notebook_of(:attic, saved.values()).clearable().size == 1
  expect clear(edit saved).sorted() == ["0", "1"]
}

// Nothing is erased between clearings, as if every save had missed the others.
test "clearing agrees with a plain list, however many spent lines were left" (
  first_stars: Stars,
  steps: List<Step>,
  is_cleared: List<Bool>,
) {
  var saved = Map<Text, Line>(), model = List<Step>()
  all = after_eleven(first_stars, steps)
  for i, step in all {
    saved["{i}"] = line_for(step, i)
    add_to_model(edit model, step)
    if i < all.size - 1 and is_cleared.get(i - 11) != true { continue }
    size_before = model.size
    clear_model(edit model)
    expect notebook_of(:attic, saved.values()).clearable().size == size_before - model.size
    _ = clear(edit saved)
    notebook = notebook_of(:attic, saved.values())
    expect notebook.lines.map(line => (line.run, line.stars))
      == model.reversed().map(kept => (line_for(kept, 0).run, kept.stars))
    expect saved.size == model.size and notebook.clearable().is_empty()
  }
}

test "a tab that clears before it hears of another's run erases neither that run nor a day's latest" (
  first_stars: Stars,
  steps: List<Step>,
  unheard: Step,
) {
  var clearing = saved_in_turn(after_eleven(first_stars, steps))
  var running = copy clearing
  var disk = copy clearing
  line = line_for(unheard, disk.size)
  disk["unheard"] = line
  cleared = notebook_of(:attic, clearing.values()).clearable()
  erased = clear(edit clearing) + save(edit running, "unheard", line)
  disk.retain((key, _) => not erased.has(key))

  left = notebook_of(:attic, disk.values()).lines
  without_clearing = notebook_of(:attic, running.values()).lines
  expect left == without_clearing.filter(other => not cleared.has(other))
  for day in 1..=9 {
    expect left.first_where(other => other.run.day == day)
      == without_clearing.first_where(other => other.run.day == day)
  }
}
