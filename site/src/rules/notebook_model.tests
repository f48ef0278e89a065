// A plain list of steps, oldest first, that notebook.tests and saved_lines.tests check the notebook
// against. It shares none of the notebook's rules.
import ./notebook { Line }
import ./parts { Instrument, Levers, first_try }
import ./run { Run }
import ./score { Stars }

// Two of these have the same leverage.
const lever_choices: [Levers] = [[8, 6], [4, 4, 3], [7]]

pub type FewDays = Int where 1 <= it <= 9
pub type LeverChoice = Int where 0 <= it <= 2
pub data Step { day: FewDays, levers: LeverChoice, stars: Stars }

pub fn line_for(step: Step, second: Int) -> Line {
  instrument = Instrument { ..first_try, levers: lever_choices[step.levers] }
  Line {
    run: Run { place: :attic, day: step.day, instrument },
    written: Moment.from_seconds(second),
    caught: 1,
    quakes: 1,
    false_alarms: 0,
    stars: step.stars,
  }
}

// Starting with eleven lines makes most lists of steps overfill the notebook.
pub fn after_eleven(first_stars: Stars, steps: [Step]) -> List<Step> {
  List.filled_by(11, i => {
    Step { day: i / 2 + 1, levers: i % 2 + 1, stars: if i == 0 { first_stars } else { 0 } }
  }) + steps
}

pub fn best_in_model(model: [Step]) -> Step? {
  var best: Step? = none
  for step in model {
    if step.stars >= (best?.stars else 1) { best = step }
  }

  best
}

pub fn add_to_model(edit model: List<Step>, step: Step) {
  model.retain(other => other.day != step.day or (other.levers == 2) != (step.levers == 2))
  model.push(step)
  if model.size == 13 {
    best = best_in_model(model)
    _ = model.remove(model.find_where(other => best != other) else panic("every line is Best"))
  }
}

pub fn clear_model(edit model: List<Step>) {
  var latest = Map<Int, Step>()
  for step in model { latest[step.day] = step }
  best = best_in_model(model)
  model.retain(step => latest.get(step.day) == step or best == step)
}
