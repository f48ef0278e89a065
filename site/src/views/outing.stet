// Choosing where the instrument stands, and on which day.
import icons { Icon }
import widgets/tabs
import ../rules/day { DayNumber, last_day }
import ../rules/places { Place, brief }
import ../workshop
import ./star_row { StarRow }

pub view PlaceTabs() {
  <tabs.Tabs
    id="places"
    class="places"
    aria-label="Places"
    items={Place.all}
    selected={workshop.outing.place}
    on.select={workshop.go_to(value)}
  >
    view label(place) {
      <span class="place-name">{place.label}</span>
      <StarRow stars={workshop.best_stars(place)}/>
    }
  </tabs.Tabs>
}

pub view Brief() {
  <div class="brief">
    <p>{brief(workshop.outing.place)}</p>
    <DayChooser/>
  </div>
}

view DayChooser() {
  // This is none while the field's text isn't a day.
  var typed: DayNumber? = workshop.outing.day

  // The bad entries since the last good one. Each gets a new alert, so that it's read out again.
  var refusals = 0

  task follow_the_day {
    restart on workshop.outing.day, workshop.days_chosen

    @typed = workshop.outing.day
    @refusals = 0
  }

  fn finish_entry() {
    if @typed is some(day) {
      workshop.choose_day(day)
    } else {
      // Bad text that was left in the field would get Stet's own notice.
      @typed = workshop.outing.day
      @refusals += 1
    }
  }

  // The browser reports no change when the same day is entered again.
  fn accept_the_same_day() {
    if @typed == workshop.outing.day { @refusals = 0 }
  }

  // A tooltip would cover the alert.
  fn tip(words: Str) -> Text? {
    if @refusals == 0 { words } else { none }
  }

  <div class="day">
    <label for="day">"Day"</label>
    <input
      id="day"
      inputmode="numeric"
      data-tip={tip("From 1 to {last_day}. The same number always gives the same day.")}
      value={edit @typed}
      on.input={accept_the_same_day()}
      on.keydown.enter={accept_the_same_day()}
      on.change={finish_entry()}
    />
    <button
      class="icon"
      aria-label="Another day"
      data-tip={tip("Another day")}
      on.click={workshop.choose_another_day()}
    >
      <Icon name={icons.dices}/>
    </button>
    if @refusals > 0 {
      <small key={@refusals} class="refusal" role="alert">
        "A day is a whole number from 1 to {last_day}."
      </small>
    }
  </div>
}
