import ./day { Day }
import ./parts { Instrument, Levers, Link, Oil, Spring, Weight, first_try }
import ./places { Place, recipe }
import ./score { stars }

const lever_sets: List<Levers> = [
  [6],
  [4, 3],
  [5, 4],
  [6, 5],
  [7, 6],
  [8, 7],
  [9, 9],
  [5, 5, 5],
  [6, 6, 5],
  [7, 6, 6],
  [7, 7, 7],
]

// The part that's so many places along the shelf.
fn along<T: Equal + Copy + Owned>(shelf: [T], part: T, places: Int) -> T {
  at = shelf.find(part) else panic("that part isn't on the shelf")
  shelf[(at + places).clamp(0, shelf.size - 1)]
}

// Makes the smallest change that the advice's words ask for.
fn follow(edit built: Instrument, advice: Advice) {
  match advice {
    :calm_the_weight => built.oil = along(Oil.all, built.oil, 1)
    :thin_the_oil => built.oil = along(Oil.all, built.oil, -1)
    :firm_the_link => built.link = along(Link.all, built.link, 1)
    :soften_the_link => built.link = along(Link.all, built.link, -1)
    :more_leverage => built.levers = lever_sets.first_where(
      levers => Instrument { ..built, levers }.leverage() > built.leverage()
    ) else built.levers
    :beat_friction | :slow_the_bounce if built.weight != :anvil =>
      built.weight = along(Weight.all, built.weight, 1)
    :beat_friction | :less_leverage => built.levers = lever_sets.last_where(
      levers => Instrument { ..built, levers }.leverage() < built.leverage()
    ) else built.levers
    :slow_the_bounce => built.spring = along(Spring.all, built.spring, -1)
    :shut_out_the_background | :favor_the_small_ones if built.spring != :stiff =>
      built.spring = along(Spring.all, built.spring, 1)
    :shut_out_the_background | :favor_the_small_ones =>
      built.weight = along(Weight.all, built.weight, -1)
    :move_on => return
  }
}

test "someone who only follows the advice wins each place within twenty runs" {
  set_time_limit(120s)
  day = Day(recipe(each(Place.all)), 1)
  var built = first_try
  for _ in 0..20 {
    trial = Trial(built, day)
    advice = advise(trial)
    expect (advice == :move_on) == (stars(trial.logbook) == 3)
    if advice == :move_on { return }
    follow(edit built, advice)
  }

  panic("the advice went round in circles")
}

// Follows the hints to three stars, and returns the instrument that earned them.
fn play(start: Instrument, place: Place, number: Int) -> Instrument {
  day = Day(recipe(place), number)
  var built = start, tried = List<Instrument>()
  for _ in 0..30 {
    if tried.has(built) {
      panic("the hints led back to an instrument that was already tried")
    }

    tried.push(built)
    trial = Trial(built, day)
    if stars(trial.logbook) == 3 { return built }
    follow(edit built, advise(trial))
  }

  panic("the hints didn't win in 30 runs")
}

const clogged = Instrument {
  weight: :anvil,
  spring: :soft,
  oil: :thick,
  levers: [7, 7, 7],
  link: :cord,
}

const jumpy = Instrument {
  weight: :cannonball,
  spring: :stiff,
  oil: :thin,
  levers: [7, 6],
  link: :cord,
}

test "the hints win the observatory from an anvil in gear oil" {
  expect play(clogged, :observatory, 1).weight == :anvil
}

test "the hints win the dance hall from a spring that's too stiff" {
  expect play(jumpy, :dance_hall, 1) != jumpy
}

type EarlyDay = Int where 1 <= it <= 12

test "from any instrument, the hints win any of a place's first twelve days" (
  start: Instrument,
  place: Place,
  number: EarlyDay,
) {
  set_time_limit(120s)
  won = play(start, place, number)
  expect advise(Trial(won, Day(recipe(place), number))) == :move_on
}

test "the hints alone earn all 18 stars, with one instrument carried from place to place" {
  set_time_limit(120s)
  var built = first_try, earned = 0
  for place in Place.all {
    built = play(built, place, 1)
    earned += stars(Trial(built, Day(recipe(place), 1)).logbook)
  }

  expect earned == 18
}
