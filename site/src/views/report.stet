// What the paper shows, once the day is over.
import ../moves { Landmark }
import ../rules/advice { advice_for }
import ../rules/comparison { Comparison }
import ../rules/faults { most_telling }
import ../rules/places { Place }
import ../rules/run { Recording, Run }
import ../rules/score { Goal, Tally, is_met, stars, tally }
import ../rules/trial { Trial }
import ../workshop
import ./close_up { CloseUp }
import ./compare { Compare }
import ./event_log { EventLog }
import ./sheet { Sheet }
import ./speeds { Speeds }

// Each report has its own key, so it's never given a second recording.
pub view Report(recording: Recording) {
  live trial = recording.trial

  // The index of the event that's in the close-up.
  var chosen: Int = most_telling(recording.trial.logbook)
  var shows_ground = true

  live other_runs = workshop.notebook.other_runs(recording.run)
  var other_run: Run? = @other_runs.first()
  live comparison = @other_run.map(other => Comparison(recording, other.instrument))

  // The other run's line can go, or be replaced by one with other levers of equal leverage. Once
  // it has gone, the choice stays "Nothing", even if another tab runs those parts again.
  task follow_the_other_runs_line {
    restart on @other_runs

    other = @other_run else return
    if not @other_runs.has(other) {
      @other_run = @other_runs.first_where(run => run.is_same(other))
    }
  }

  <section
    id={Landmark.report.name}
    class="report light"
    aria-label="The day's record"
    tabindex="-1"
  >
    <Summary run={recording.run} trial={@trial}/>
    <Compare
      own={recording.run}
      other_runs={@other_runs}
      comparison={@comparison}
      on.choose={@other_run = value}
    />
    <Sheet
      trial={@trial}
      comparison={@comparison}
      chosen={edit @chosen}
      shows_ground={edit @shows_ground}
    />
    <CloseUp
      trial={@trial}
      comparison={@comparison}
      chosen={edit @chosen}
      shows_ground={@shows_ground}
    />
    <Speeds trial={@trial}/>
    <EventLog trial={@trial} comparison={@comparison} chosen={edit @chosen}/>
  </section>
}

view Summary(run: Run, trial: Frozen<Trial>) {
  live advice = advice_for(trial, run.place)
  live totals = tally(trial.logbook.entries)

  <header class="summary">
    <div class="byline">
      <p class="run-name"><b>"Day {run.day}:"</b>" {run.instrument.describe()}"</p>
      <button class="link" on.click={moves.to_the_notebook()}>"Go to the notebook"</button>
    </div>
    <div class="findings">
      <h2>{headline(@totals)}</h2>
      <p class="advice">{@advice}</p>
      <Onward is_won={stars(trial.logbook) == Goal.all.size}/>
    </div>
    <div>
      <ul class="goals">
        for goal in Goal.all {
          is_earned = is_met(goal, trial.logbook)
          <li class.earned={is_earned}>
            <span role="img" aria-label={if is_earned { "Earned" } else { "Not earned" }}>
              if is_earned { "★" } else { "☆" }
            </span>
            " {goal.label}"
          </li>
        }
      </ul>
      if @totals.quakes_caught == 0 { <small>"No stars until an earthquake is caught."</small> }
    </div>
  </header>
}

view Onward(is_won: Bool) {
  fn move_on(place: Place) {
    moves.to_the_next_place()
    workshop.go_to(place)
  }

  if not is_won {
    <button class="onward narrow-only" on.click={moves.back_to_the_parts()}>
      "Back to the parts"
    </button>
  } else if Place.all.get(Int(workshop.outing.place) + 1) is some(next) {
    <button class="onward primary" on.click={move_on(next)}>"Next: {next.label}"</button>
  }
}

fn headline(totals: Tally) -> Text {
  quakes = (totals.quakes_caught + totals.missed).with_noun("earthquake", "earthquakes")
  alarms = match totals.false_alarms {
    0 => "no false alarms"
    else => totals.false_alarms.with_noun("false alarm", "false alarms")
  }

  "Caught {totals.quakes_caught} of {quakes}, with {alarms}"
}
