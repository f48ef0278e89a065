// What the tinkerer has built and won, which is kept in the browser.
import json { Json }
import page
import storage
import ./rules/day { DayNumber, last_day }
import ./rules/notebook { Line, Notebook }
import ./rules/parts { Instrument, Link, Oil, Ratio, Spring, Weight, first_try }
import ./rules/places { Place }
import ./rules/progress { Award, Progress }
import ./rules/run { Recording }
import ./rules/saved_lines { keys_to_clear, notebook_of, spent_keys }
import ./rules/score { Stars }

pub data Outing { place: Place = :attic, day: DayNumber = 1 }
Outing is Json

live saved_instrument = storage.slot("instrument", first_try)

// Each place has a record for each number of stars, so no save can replace a different award.
live saved_awards = storage.records<Award>("awards")

// Earlier versions of the page kept the stars here. It's only read.
live earlier_progress = storage.slot("progress", Progress())
live progress = @earlier_progress.value.after(@saved_awards.all.values())

// Each line is written once, under a new key, so no tab's save can replace another's line.
live saved_lines = storage.records<Line>("notebook")
pub live is_reading_lines = @saved_lines.is_loading

// Each tab has its own outing, so that one can't end another's day.
live saved_outing = storage.slot("outing", Outing {}, area: :session)

// How often a day has been chosen, counting the same one again.
pub var days_chosen = 0

pub live instrument: Instrument = @saved_instrument.value
pub live outing: Outing = @saved_outing.value
pub live notebook: Notebook = notebook_of(@outing.place, @saved_lines.all.values())

pub fn hang(weight: Weight) { @saved_instrument.change(it => it.weight = weight) }
pub fn fit_spring(spring: Spring) { @saved_instrument.change(it => it.spring = spring) }
pub fn pour(oil: Oil) { @saved_instrument.change(it => it.oil = oil) }
pub fn fit_link(link: Link) { @saved_instrument.change(it => it.link = link) }
pub fn fit_all(instrument: Instrument) { @saved_instrument.set(instrument) }
pub fn add_lever() { @saved_instrument.change(it => it.add_lever()) }
pub fn remove_lever() { @saved_instrument.change(it => it.remove_lever()) }

pub fn set_ratio(lever: Size, ratio: Ratio) {
  @saved_instrument.change(it => it.set_ratio(lever, ratio))
}

pub fn go_to(place: Place) { @saved_outing.change(it => it.place = place) }

pub fn choose_day(day: DayNumber) {
  @saved_outing.change(it => it.day = day)
  @days_chosen += 1
}

// Picks any day but this one.
pub fn choose_another_day() {
  choose_day((@outing.day + Random.below(last_day - 1)) % last_day + 1)
}

pub fn best_stars(place: Place) -> Stars { @progress.best_stars(place) }

pub fn award(place: Place, stars: Stars) {
  @saved_awards.set("{place.name}-{stars}", Award { place, stars })
}

pub fn write_down(recording: Recording) {
  place = recording.run.place
  line = notebook_of(place, @saved_lines.all.values()).next_line(recording, Clock.now())
  @saved_lines.set(page.uuid(), line)
  for key in spent_keys(place, @saved_lines.all) { @saved_lines.remove(key) }
}

pub fn clear_earlier_attempts() {
  for key in keys_to_clear(@outing.place, @saved_lines.all) { @saved_lines.remove(key) }
}
