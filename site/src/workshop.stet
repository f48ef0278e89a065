// What the tinkerer has built, which is kept in the browser.
import storage
import ./rules/parts { Instrument, Link, Oil, Ratio, Spring, Weight, first_try }

live saved_instrument = storage.slot("instrument", first_try)

pub live instrument: Instrument = @saved_instrument.value

pub fn hang(weight: Weight) { @saved_instrument.change(it => it.weight = weight) }
pub fn fit_spring(spring: Spring) { @saved_instrument.change(it => it.spring = spring) }
pub fn pour(oil: Oil) { @saved_instrument.change(it => it.oil = oil) }
pub fn fit_link(link: Link) { @saved_instrument.change(it => it.link = link) }
pub fn add_lever() { @saved_instrument.change(it => it.add_lever()) }
pub fn remove_lever() { @saved_instrument.change(it => it.remove_lever()) }

pub fn set_ratio(lever: Size, ratio: Ratio) {
  @saved_instrument.change(it => it.set_ratio(lever, ratio))
}
