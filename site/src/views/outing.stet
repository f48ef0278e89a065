// Choosing where the instrument stands, and on which day.
import icons { Icon }
import widgets/tabs
import ../rules/places { Place, brief }
import ../rules/score { Goal, Stars }
import ../workshop

pub view PlaceTabs() {
  <tabs.Tabs
    id="places"
    class="places"
    aria-label="Places"
    items={Place.all}
    selected={workshop.outing.place}
    on.select={workshop.go_to(value)}
  >
    view label(place) {
      <span class="place-name">{place.label}</span>
      <StarRow stars={workshop.best_stars(place)}/>
    }
  </tabs.Tabs>
}

view StarRow(stars: Stars) {
  <span class="stars" role="img" aria-label="{stars} of {Goal.all.size} stars">
    for star in 0..Goal.all.size { <span class.earned={star < stars}>"★"</span> }
  </span>
}

pub view Brief() {
  <div class="brief">
    <p>{brief(workshop.outing.place)}</p>
    <div class="day">
      <label for="day">"Day"</label>
      <input
        id="day"
        inputmode="numeric"
        data-tip="From 1 to {workshop.last_day}. The same number always gives the same day."
        value={workshop.outing.day}
        on.change={workshop.choose_day(value)}
      />
      <button
        class="icon"
        aria-label="Another day"
        data-tip="Another day"
        on.click={workshop.choose_another_day()}
      >
        <Icon name={icons.dices}/>
      </button>
    </div>
  </div>
}
