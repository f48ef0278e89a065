// Every line is saved by itself, under its own key. This rebuilds a place's notebook from those
// lines, and picks the keys to erase.
import ./notebook { Line, Notebook, is_earlier_attempt }
import ./places { Place }
import ./run { Run }

// Tabs that write at the same moment can leave too many lines, or two for one run. Adding them in
// turn gives each tab the notebook that it would have had if they'd waited for each other.
pub fn notebook_of(place: Place, saved: [Line]) -> Notebook {
  claim every line in result.lines { line.run.place == place and saved.has(line) }

  // While there's room, no run that any tab saved is left out.
  claim every line in saved {
    if line.run.place == place and result.lines.size < 12 { has_a_line(result.lines, line.run) }
  }

  // However tabs overlap, some line has the most stars that were saved. The exception is for two
  // lines that disagree about one run, where the later is believed.
  claim every line in saved {
    if line.run.place == place and are_consistent(saved) {
      any kept in result.lines { kept.stars >= line.stars }
    }
  }

  var lines = saved.filter(line => line.run.place == place)
  lines.sort_by(line => (line.written, line.run.day, line.run.instrument.describe()))
  var notebook = Notebook()
  for at, line in lines {
    invariant every kept in notebook.lines { lines.has(kept) }
    invariant if notebook.lines.size < 12 {
      every done in lines[..at] { has_a_line(notebook.lines, done.run) }
    }

    invariant if are_consistent(saved) {
      every done in lines[..at] {
        any kept in notebook.lines { kept.stars >= done.stars }
      }
    }

    notebook.add(line)
  }

  notebook
}

spec fn has_a_line(lines: [Line], run: Run) -> Bool {
  any line in lines { line.run.is_same(run) }
}

spec fn are_consistent(lines: [Line]) -> Bool {
  every one in lines {
    every other in lines {
      if one.run.is_same(other.run) { one.stars == other.stars }
    }
  }
}

// The keys of a place's saved lines that its notebook no longer has.
pub fn spent_keys(place: Place, saved: Map<Text, Line>) -> List<Text> {
  // Nothing is erased that this notebook still shows, or that's in another place's.
  claim every key in result {
    saved.get(key) is some(line)
      and line.run.place == place
      and not notebook_of(place, saved.values()).lines.has(line)
  }

  // The rest of this place's lines are erased, so they don't pile up.
  claim every key, line in saved {
    if line.run.place == place {
      result.has(key) or notebook_of(place, saved.values()).lines.has(line)
    }
  }

  keys_except(notebook_of(place, saved.values()).lines, place, saved)
}

// The keys to erase when a place's notebook is cleared. Tabs that wrote at the same moment can
// leave spent lines, which would come back once there was room, so those go too.
pub fn keys_to_clear(place: Place, saved: Map<Text, Line>) -> List<Text> {
  spec shown = notebook_of(place, saved.values())

  // Just the lines that stay in this place's notebook are left saved there.
  claim every key, line in saved {
    if line.run.place == place {
      result.has(key) == (shown.clearable().has(line) or not shown.lines.has(line))
    }
  }

  // Nobody loses a line of another place, a day's latest line, or their Best.
  claim every key in result { saved.get(key) is some(line) and line.run.place == place }
  claim every key in result {
    every index, line in shown.lines {
      if saved.get(key) == line {
        is_earlier_attempt(shown.lines, index) and shown.best() != index
      }
    }
  }

  // Nothing is left saved that could bring a removed run back.
  claim every gone in shown.clearable() {
    every key, line in saved {
      if line.run.is_same(gone.run) { result.has(key) }
    }
  }

  notebook = notebook_of(place, saved.values())
  going = notebook.clearable()
  keys_except(notebook.lines.filter(line => not going.has(line)), place, saved)
}

fn keys_except(kept: [Line], place: Place, saved: Map<Text, Line>) -> List<Text> {
  var keys = List<Text>()
  for key, line in saved {
    if line.run.place == place and not kept.has(line) { keys.push(key) }
  }

  keys
}
