// What the tinkerer has built and won, which is kept in the browser.
import json { Json }
import storage
import ./rules/day { DayNumber, last_day }
import ./rules/parts { Instrument, Link, Oil, Ratio, Spring, Weight, first_try }
import ./rules/places { Place }
import ./rules/progress { Award, Progress }
import ./rules/score { Stars }

pub data Outing { place: Place = :attic, day: DayNumber = 1 }
Outing is Json

live saved_instrument = storage.slot("instrument", first_try)

// Each place has a record for each number of stars, so no save can replace a different award.
live saved_awards = storage.records<Award>("awards")

// Earlier versions of the page kept the stars here. It's only read.
live earlier_progress = storage.slot("progress", Progress())
live progress = @earlier_progress.value.after(@saved_awards.all.values())

// Each tab has its own outing, so that one can't end another's day.
live saved_outing = storage.slot("outing", Outing {}, area: :session)

pub live instrument: Instrument = @saved_instrument.value
pub live outing: Outing = @saved_outing.value

pub fn hang(weight: Weight) { @saved_instrument.change(it => it.weight = weight) }
pub fn fit_spring(spring: Spring) { @saved_instrument.change(it => it.spring = spring) }
pub fn pour(oil: Oil) { @saved_instrument.change(it => it.oil = oil) }
pub fn fit_link(link: Link) { @saved_instrument.change(it => it.link = link) }
pub fn add_lever() { @saved_instrument.change(it => it.add_lever()) }
pub fn remove_lever() { @saved_instrument.change(it => it.remove_lever()) }

pub fn set_ratio(lever: Size, ratio: Ratio) {
  @saved_instrument.change(it => it.set_ratio(lever, ratio))
}

pub fn go_to(place: Place) { @saved_outing.change(it => it.place = place) }
pub fn choose_day(day: DayNumber) { @saved_outing.change(it => it.day = day) }

// Picks any day but this one.
pub fn choose_another_day() {
  choose_day((@outing.day + Random.below(last_day - 1)) % last_day + 1)
}

pub fn best_stars(place: Place) -> Stars { @progress.best_stars(place) }

pub fn award(place: Place, stars: Stars) {
  @saved_awards.set("{place.name}-{stars}", Award { place, stars })
}
