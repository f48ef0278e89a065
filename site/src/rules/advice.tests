import ../samples { build_d, pen_of, ringing_cannonball }
import ./day { Day }
import ./parts { Levers, Link, Oil, Ratio, Spring, Weight, first_try }
import ./places { recipe }

// Does as a player would, going by the hint's words alone.
fn follow(edit built: Instrument, words: Str) {
  part = words.cut_text(": ").1?.strip_suffix(".") else panic("the hint names no part")
  for weight in Weight.all {
    if part == weight.label { built.weight = weight }
  }

  for spring in Spring.all {
    if part == spring.label { built.spring = spring }
  }

  for oil in Oil.all {
    if part == oil.label { built.oil = oil }
  }

  for link in Link.all {
    if part == link.label { built.link = link }
  }

  if part.cut_text("levers of ").1 is some(listed) {
    ratios = listed.split(' ').list().filter_map(word => Ratio.of(try word.to_int()))
    built.levers = Levers.of(ratios) else panic("the shelf has no such levers")
    expect part.starts_with("×{built.leverage()} in all")
  }
}

// Follows the hints to three stars, and returns the instrument that earned them.
fn play(start: Instrument, place: Place, number: Int) -> Instrument {
  day = Day(recipe(place), number)
  var built = start, tried = List<Instrument>()
  for _ in 0..6 {
    if tried.has(built) {
      panic("the hints led back to an instrument that was already tried")
    }

    tried.push(built)
    trial = Trial(built, day)
    advice = advise(trial, place)
    expect (advice is :clean) == (stars(trial.logbook) == 3)
    if advice is :clean { return built }
    follow(edit built, wording(advice, trial))
  }

  panic("the hints didn't win in six runs")
}

fn hint_for(instrument: Instrument, place: Place) -> Text {
  advice_for(Trial(instrument, Day(recipe(place), 1)), place)
}

test "someone who only follows the advice wins each place's first twelve days" {
  set_time_limit(120s)
  expect play(first_try, each(Place.all), each(1..=12)) != first_try
}

const clogged = Instrument {
  weight: :anvil,
  spring: :soft,
  oil: :thick,
  levers: [7, 7, 7],
  link: :cord,
}

const jumpy = Instrument {
  weight: :cannonball,
  spring: :stiff,
  oil: :thin,
  levers: [7, 6],
  link: :cord,
}

test "the hints win the observatory from an anvil in gear oil" {
  expect hint_for(clogged, :observatory)
    .ends_with("The oil drags the weight along with it. Try thinner oil: Lamp oil.")
  expect play(clogged, :observatory, 1).weight == :anvil
  expect hint_for(
    Instrument { ..clogged, oil: :thin, levers: [7, 6, 6], link: :rubber },
    :observatory,
  ).starts_with("A clean record.")
}

test "the hints win the dance hall from a spring that's too stiff" {
  expect play(jumpy, :dance_hall, 1) == Instrument { ..jumpy, spring: :firm }
}

test "a change that won't help by itself is called a first step, and its part isn't blamed" {
  ringing = Instrument {
    weight: :flatiron,
    spring: :limp,
    oil: :thin,
    levers: [10, 9],
    link: :cord,
  }

  expect hint_for(ringing, :lighthouse)
    .ends_with("scribble. As a first step, try thicker oil: Gear oil.")
}

test "an anvil that would triple the scribble isn't said to be stirred less" {
  light = Instrument {
    weight: :flatiron,
    spring: :limp,
    oil: :medium,
    levers: [10, 9, 6],
    link: :cord,
  }

  hint = hint_for(light, :tramway)
  expect hint.ends_with("when it should be left behind. Try a heavier weight: Anvil.")
}

test "an earthquake's ringing isn't blamed on quick rattles" {
  hint = advice_for(Trial(ringing_cannonball, Day(recipe(:tramway), 12)), :tramway)
  expect hint
    == "The distant earthquake at 01:01 drew 25.0 mm, and didn't stand clear of 25.0 mm of background scribble. The weight goes on swinging between events. Try thicker oil: Olive oil."
  expect not hint_for(pen_of(:anvil, :stiff, :dry, [8, 7], :cord), :attic).contains("rattles")
}

test "a weight that creeps through the oil isn't said to swing" {
  expect hint_for(pen_of(:plumb_bob, :limp, :medium, [10, 9], :wire), :lighthouse)
    == "The footsteps at 08:26 drew 3.2 mm, and raised a false alarm. Quick rattles are getting through to the pen. Try a softer link: Cord."
  expect hint_for(pen_of(:plumb_bob, :limp, :medium, [10, 10, 10], :cord), :lighthouse)
    == "The local earthquake at 11:58 drew 11.6 mm, and didn't stand clear of 5.3 mm of background scribble. Try thicker oil: Gear oil."
}

test "rattles are still blamed after footsteps, and swinging when there's no oil" {
  expect hint_for(pen_of(:flatiron, :stiff, :dry, [8, 7], :rod), :attic).ends_with(
    "A weight that bounced more slowly would be stirred less by quick rattles. Try a heavier weight: Cannonball."
  )
  expect hint_for(build_d, :attic)
    .ends_with("The weight goes on swinging between events. Try thicker oil: Olive oil.")
}

// Each reason that a hint can give promises either more ink or less.
const more_ink: [Str] = [
  "should be left behind",
  "swing wider",
  "oil drags",
  "don't enlarge",
  "holds the weight still",
  "soaks up an earthquake",
]

const less_ink: [Str] = [
  "goes on swinging", "pick up less", "stirred less", "ride along with more", "passes too much",
  "getting through", "too freely", "larger than it needs",
]

// This goes by the report's own words, and by the parts' figures.
fn expect_no_contradiction(words: Str, trial: Trial) {
  if words.contains("background scribble") and words.contains("rattles") {
    at = trial.logbook.background_at else panic("the scribble has no time")
    last = trial.logbook.entries.last_where(entry => entry.event.start < at)
    expect last?.event.kind is some(:tram | :footsteps)
  }

  if words.contains("too freely") or words.contains("on swinging") {
    expect trial.instrument.damping() < 0.4
  }
}

fn expect_a_true_reason(start: Instrument, place: Place, number: Int) {
  trial = Trial(start, Day(recipe(place), number))
  :hint(hint) = advise(trial, place) else return
  expect_no_contradiction(hint.describe(trial), trial)
  reason = hint.reason(trial) else return
  (before, after) = (trial.logbook, trial.rerun(hint.change.applied_to(start)).logbook)
  growth = after.entries[hint.fault.index].swing - before.entries[hint.fault.index].swing
  if more_ink.any(words => reason.contains(words)) {
    expect growth >= 0
  } else {
    expect less_ink.any(words => reason.contains(words))
    is_about_scribble = before.entries[hint.fault.index].verdict == :missed
    expect if is_about_scribble { after.background <= before.background } else { growth <= 0 }
  }
}

test "the next run bears out a hint's reason, for any parts among the trams or in the swell" {
  set_time_limit(120s)
  start = Instrument {
    weight: each(Weight.all),
    spring: each(Spring.all),
    oil: each(Oil.all),
    levers: [10, 9, 6],
    link: each(Link.all),
  }

  expect_a_true_reason(start, each(Place.tramway, Place.lighthouse), 1)
}

test "and it bears one out for any instrument, place and day" (
  start: Instrument,
  place: Place,
  number: Int,
) {
  set_time_limit(120s)
  expect_a_true_reason(start, place, number)
}

// No winner loses its own days, so the observatory's day stands in for one that the attic's would.
test "if a place's winner ever lost, the report would still name the fault" {
  trial = Trial(winner(:attic), Day(recipe(:observatory), 1))
  expect advice_for(trial, :attic)
    == "The distant earthquake at 08:43 drew 0.3 mm, too little to be caught. These parts suit this place, so try another day."
}

type EarlyDay = Int where 1 <= it <= 12

test "from any instrument, the hints win any of a place's first twelve days" (
  start: Instrument,
  place: Place,
  number: EarlyDay,
) {
  set_time_limit(120s)
  won = play(start, place, number)
  expect stars(Trial(won, Day(recipe(place), number)).logbook) == 3
}

test "the hints alone earn all 18 stars, with one instrument carried from place to place" {
  set_time_limit(120s)
  var built = first_try, earned = 0
  for place in Place.all {
    built = play(built, place, 1)
    earned += stars(Trial(built, Day(recipe(place), 1)).logbook)
  }

  expect earned == 18
}
