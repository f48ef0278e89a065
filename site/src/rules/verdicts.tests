import ../samples { event_of }
import ./events { Kind }

fn verdicts(trace: [Ink], listed: [Event]) -> List<Verdict> {
  judge(trace, listed).entries.map(entry => entry.verdict)
}

test "an earthquake is caught at three times the background, on either side, and not just under" {
  expect verdicts([20, 60, -5], [event_of(:local, 1, 2)]) == [:caught]
  expect verdicts([5, -60, -20], [event_of(:local, 1, 2)]) == [:caught]
  expect verdicts([5, 59, -20], [event_of(:local, 1, 2)]) == [:missed]
}

test "on blank paper, a mark still has to reach 3 mm" {
  expect verdicts([0, 0, 0], [event_of(:distant, 1, 2)]) == [:missed]
  expect verdicts([0, 29, 0], [event_of(:distant, 1, 2)]) == [:missed]
  expect verdicts([0, 30, 0], [event_of(:distant, 1, 2)]) == [:caught]
}

test "a pen that's at its stop all day catches nothing" {
  expect verdicts([250, -250, 250], [event_of(:distant, 1, 2)]) == [:missed]
}

test "a tram that stands out is a false alarm, and isn't part of the background" {
  logbook = judge(
    [4, 200, 0, 29, 0, 40],
    [event_of(:tram, 1, 2), event_of(:footsteps, 3, 4), event_of(:local, 5, 6)],
  )
  expect logbook.background == 10
  expect logbook.entries.map(entry => entry.verdict) == [:caught, :ignored, :caught]
  expect logbook.entries.map(entry => entry.is_false_alarm()) == [true, false, false]
  expect logbook.entries.map(entry => entry.swing) == [200, 29, 40]
}

test "a weight that's still ringing from a tram doesn't catch the next earthquake" {
  expect verdicts([0, 200, -150, 120, -90], [event_of(:tram, 1, 2), event_of(:local, 3, 4)])[1]
    == :missed
}

// The verdict on an event that draws `swing`, with one mark so many samples before it. The pen is
// at its stop afterward, so nothing stands clear of the background.
fn on_a_wild_day(kind: Kind, swing: Ink, mark: Ink, samples_before: Int) -> Verdict {
  var trace: List<Ink> = List.filled(300, 0)
  trace[300 - samples_before] = mark
  trace.extend([swing, 250])
  verdicts(trace, [event_of(kind, 300, 301)])[0]
}

test on_a_wild_day {
  :tram, 100, 0, 1        => :caught
  :tram, 99, 0, 1         => :ignored
  :footsteps, -120, 40, 1 => :caught
  :footsteps, 119, -40, 1 => :ignored
  :tram, 250, 84, 250     => :ignored
  :tram, 250, 84, 251     => :caught
  :local, 250, 0, 1       => :missed
}

test "a loud tram at the very start of the day is a false alarm" {
  expect verdicts([100, 250], [event_of(:tram, 0, 1)]) == [:caught]
}

test "odd days: no events, no lull, and events that are repeated or out of order" {
  expect judge([], []) == Logbook { background: 10, entries: [] }
  expect verdicts([30, 0], [event_of(:local, 0, 2)]) == [:caught]
  (early, late) = (event_of(:local, 0, 1), event_of(:tram, 2, 3))
  expect verdicts([90, 0, 0], [late, early, late]) == [:ignored, :caught, :ignored]
}

test "an event's figures take in their first and last samples, and none beyond" {
  var trace: List<Ink> = List.filled(304, 0)
  trace[49] = 240
  trace[each(50, 299)] = -70
  trace[each(300, 302)] = -60
  trace[303] = 250
  entry = judge(trace, [event_of(:tram, 300, 303)]).entries[0]
  expect (entry.swing, entry.lead_in) == (60, 70)
}

fn background_time(trace: [Ink]) -> Int? { judge(trace, [event_of(:local, 1, 3)]).background_at }

test background_time {
  [10, 250, 250, -10] => none
  [10, 250, 250, -11] => 3
  [-40, 0, 0, 40]     => 0
  [39, 40, 40, 0, 40] => 4
}
