// What the paper shows, once the day is over.
import ../rules/advice { advise, wording }
import ../rules/score { Goal, Tally, is_met, tally }
import ../rules/trial { Trial }
import ./event_log { EventLog }

pub view Report(trial: Frozen<Trial>) {
  <section id="report" class="report light" aria-label="The day's record" tabindex="-1">
    <Summary trial={trial}/>
    <EventLog trial={trial}/>
  </section>
}

view Summary(trial: Frozen<Trial>) {
  live totals = tally(trial.logbook.entries)

  <header class="summary">
    <div>
      <h2>{headline(@totals)}</h2>
      <p class="advice">{wording(advise(trial))}</p>
    </div>
    <div>
      <ul class="goals">
        for goal in Goal.all {
          is_earned = is_met(goal, trial.logbook)
          <li class.earned={is_earned}>
            <span role="img" aria-label={if is_earned { "Earned" } else { "Not earned" }}>
              if is_earned { "★" } else { "☆" }
            </span>
            " {goal.label}"
          </li>
        }
      </ul>
      if @totals.quakes_caught == 0 { <small>"No stars until an earthquake is caught."</small> }
    </div>
  </header>
}

fn headline(totals: Tally) -> Text {
  quakes = (totals.quakes_caught + totals.missed).with_noun("earthquake", "earthquakes")
  alarms = match totals.false_alarms {
    0 => "no false alarms"
    else => totals.false_alarms.with_noun("false alarm", "false alarms")
  }

  "Caught {totals.quakes_caught} of {quakes}, with {alarms}"
}
