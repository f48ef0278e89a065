// A second, slow working of the physics, which has the friction and the stops that the chart's
// curve leaves out. It has its own copy of each figure, and must share no code with pen.stet.
import math { tau }
import ./day { Batch, Day }
import ./events { Kind }
import ./ground { shake }
import ./parts { Instrument, Levers, Link, Oil, Spring, Weight }
import ./pen { record }
import ./places { Place, recipe, winner }

const steps = 100
const step_seconds = 0.01 / F64(steps)

// Where the pen is after each sample, in millimeters. The weight's height is measured in the room,
// and not against the stand.
fn modeled_pen(instrument: Instrument, ground: [F64]) -> List<F64> {
  mass = [1.0, 3.0, 8.0, 25.0][Int(instrument.weight)]
  stiffness = [50.0, 160.0, 500.0, 1600.0][Int(instrument.spring)]
  drag = [0.2, 10.0, 35.0, 120.0][Int(instrument.oil)]
  rate = tau * [0.7, 1.6, 3.5, 14.0][Int(instrument.link)]
  var leverage = 1.0
  for ratio in instrument.levers { leverage *= F64(ratio) }
  grip = 0.000_008 * leverage / mass * step_seconds

  var stand = 0.0, height = 0.0, speed = 0.0, pen = 0.0, pen_speed = 0.0
  var marks = List<F64>()
  for microns in ground {
    stand_speed = (microns / 1_000_000.0 - stand) / 0.01
    for _ in 0..steps {
      speed -= (stiffness * (height - stand) + drag * (speed - stand_speed)) / mass * step_seconds
      speed -= (speed - stand_speed).clamp(-grip, grip)
      height += speed * step_seconds
      stand += stand_speed * step_seconds

      pull = (stand - height) * leverage - pen
      pen_speed += (rate * rate * pull - 1.4 * rate * pen_speed) * step_seconds
      pen += pen_speed * step_seconds
      if pen.abs() > 0.025 { pen_speed = 0.0 }
      pen = pen.clamp(-0.025, 0.025)
    }

    marks.push(1000.0 * pen)
  }

  marks
}

fn drawn_pen(instrument: Instrument, ground: [F64]) -> List<F64> {
  record(instrument, ground).map(pose => F64(pose.ink) / 10.0)
}

fn widest(marks: [F64]) -> F64 { marks.map(mark => mark.abs()).max() else 0.0 }

// These go from the faintest in any place to the strongest.
const shakes = [
  Batch { kind: :distant, microns: 26.0 },
  Batch { kind: :local, microns: 90.0 },
  Batch { kind: :footsteps, microns: 170.0 },
  Batch { kind: :tram, microns: 380.0 },
  Batch { kind: :regional, microns: 1100.0 },
]

fn expect_shakes_as_modeled(instrument: Instrument) {
  for batch in shakes {
    event = batch.event_at(0)
    ground = List.filled_by(event.end, sample => shake(event, sample))
    modeled = widest(modeled_pen(instrument, ground))
    expect widest(drawn_pen(instrument, ground)).is_near(modeled, 0.08 * modeled + 0.1)
  }
}

const several_levers: List<Levers> = [[8, 7], [6, 6, 5], [10, 10, 10]]

test "any parts behind two or three levers draw each kind of event as wide as the model does" {
  set_time_limit(120s)
  expect_shakes_as_modeled(Instrument {
    weight: each(Weight.all),
    spring: each(Spring.all),
    oil: each(Oil.all),
    levers: each(several_levers),
    link: each(Link.all),
  })
}

test "and so they do behind any levers" (instrument: Instrument) {
  set_time_limit(120s)
  expect_shakes_as_modeled(instrument)
}

test "and so does a plumb bob in olive oil, which friction nearly holds still" {
  set_time_limit(120s)
  expect_shakes_as_modeled(Instrument {
    weight: :plumb_bob,
    spring: each(Spring.all),
    oil: :medium,
    levers: [10, each(9, 10), each(9, 10)],
    link: each(Link.all),
  })
}

test "each place's winner keeps within 0.3 mm of the model, all day long" {
  set_time_limit(120s)
  place = each(Place.all)
  ground = Day(recipe(place), 1).ground
  (drawn, modeled) = (drawn_pen(winner(place), ground), modeled_pen(winner(place), ground))
  expect widest(List.filled_by(ground.size, i => drawn[i] - modeled[i])) <= 0.3
}
