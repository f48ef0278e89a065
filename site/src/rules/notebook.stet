// One place's notebook, which has a line for each of its recent runs. saved_lines.stet rebuilds it
// from what the browser has kept.
import json { Json }
import ./changes { parts_apart }
import ./run { Recording, Run }
import ./score { Stars, stars, tally }

pub const most_lines = 12

// `written` puts the lines in order, whichever tab wrote them.
pub data Line {
  run: Run,
  written: Moment,
  caught: Size,
  quakes: Size,
  false_alarms: Size,
  stars: Stars,
} where caught <= quakes

pub Line is Json

// The latest line is first.
pub type Notebook { pub readonly lines: List<Line> }
  claim @lines.size <= 12

  // No run has two lines.
  claim every lower in 0..@lines.size {
    every higher in 0..lower { not @lines[higher].run.is_same(@lines[lower].run) }
  }

pub fn Notebook.new() -> Notebook {
  claim result.lines.is_empty()

  Notebook { lines: [] }
}

// The index of the line that's marked Best.
pub fn Notebook.best(self) -> Int? {
  claim (result is none) == every line in @lines { line.stars == 0 }
  claim if result is some(index) { is_best(@lines, index) }

  best_of(@lines)
}

// It has a star, no line has more, and every later line has fewer.
spec fn is_best(lines: [Line], index: Int) -> Bool {
  0 <= index < lines.size
    and lines[index].stars > 0
    and (every line in lines { line.stars <= lines[index].stars })
    and every higher in 0..index { lines[higher].stars < lines[index].stars }
}

fn best_of(lines: [Line]) -> Int? {
  lines.find_where(line => line.stars > 0 and lines.all(other => other.stars <= line.stars))
}

pub fn Notebook.add(edit self, line: Line) {
  // The line goes on top, and the others keep their order, without any for the same run.
  spec all = [line] + (old @lines).filter(other => not other.run.is_same(line.run))
  claim if all.size <= 12 { @lines == all }

  // When a thirteenth comes, the lowest that isn't then Best goes.
  claim if all.size > 12 {
    @lines == if is_best(all, 12) { all[..11] + [all[12]] } else { all[..12] }
  }

  // Nobody loses their Best line, unless it's to a run with as many stars, or has moved to the top.
  claim if (old self).best() is some(index) {
    spec best = (old @lines)[index]
    @lines.has(best) or line.stars >= best.stars or line.run.is_same(best.run)
  }

  // Adding a line never shrinks a notebook.
  claim @lines.size >= (old @lines).size

  proof repeats_one_at_most(@lines, line.run)
  var lines: List<Line> = [line] + @lines.filter(other => not other.run.is_same(line.run))
  if lines.size > most_lines {
    _ = lines.remove(if best_of(lines) == most_lines { most_lines - 1 } else { most_lines })
  }

  @lines = lines
}

proof fn repeats_one_at_most(lines: [Line], run: Run) {
  require every lower in 0..lines.size {
    every higher in 0..lower { not lines[higher].run.is_same(lines[lower].run) }
  }

  claim lines.filter(other => not other.run.is_same(run)).size >= lines.size - 1

  if lines.size > 0 {
    rest = lines[..lines.size - 1]
    if lines[lines.size - 1].run.is_same(run) {
      prove every other in rest { not other.run.is_same(run) }
    } else {
      repeats_one_at_most(rest, run)
    }
  }
}

// The lines that clearing removes. A notebook must never lose its Best line to a run with fewer
// stars, so that one is spared.
pub fn Notebook.clearable(self) -> List<Line> {
  claim every line in result { @lines.has(line) }
  claim every index, line in @lines {
    result.has(line) == (is_earlier_attempt(@lines, index) and not is_best(@lines, index))
  }

  var lines = List<Line>()
  for index, line in @lines {
    was_retried = @lines[..index].any(later => later.run.day == line.run.day)
    if was_retried and @best() != index { lines.push(line) }
  }

  lines
}

pub spec fn is_earlier_attempt(lines: [Line], index: Int) -> Bool {
  any higher in 0..index { lines[higher].run.day == lines[index].run.day }
}

// The runs that this one can be compared with, latest first.
pub fn Notebook.other_runs(self, own: Run) -> List<Run> {
  spec others = @lines.filter(line => {
    line.run.place == own.place
      and line.run.day == own.day
      and parts_apart(line.run.instrument, own.instrument) > 0
  })

  claim result == others.map(line => line.run)

  @lines
    .filter(
      line => (line.run.place, line.run.day) == (own.place, own.day) and not line.run.is_same(own)
    )
    .map(line => line.run)
}

// The line for a day that has just ended. It's the latest, even if the clock has been put back.
pub fn Notebook.next_line(self, recording: Recording, now: Moment) -> Line {
  spec entries = recording.trial.logbook.entries
  claim result.run == recording.run and result.stars == stars(recording.trial.logbook)
  claim result.caught
    == entries.count(entry => entry.event.kind.is_quake and entry.verdict == :caught)
  claim result.quakes == result.caught + entries.count(entry => entry.verdict == :missed)
  claim result.false_alarms == entries.count(entry => entry.is_false_alarm())

  totals = tally(recording.trial.logbook.entries)
  Line {
    run: recording.run,
    written: if @lines.first() is some(latest) { max(now, latest.written + 1ms) } else { now },
    caught: totals.quakes_caught,
    quakes: totals.quakes_caught + totals.missed,
    false_alarms: totals.false_alarms,
    stars: stars(recording.trial.logbook),
  }
}
