// Changing one part of an instrument. The levers count as one part, known by their leverage.
import ./parts { Instrument, Levers, Link, Oil, Spring, Weight }

pub type Change = weight(Weight) | spring(Spring) | oil(Oil) | levers(Levers) | link(Link)

pub fn Change.applied_to(self, instrument: Instrument) -> Instrument {
  match self {
    :weight(weight) => Instrument { ..instrument, weight }
    :spring(spring) => Instrument { ..instrument, spring }
    :oil(oil) => Instrument { ..instrument, oil }
    :levers(levers) => Instrument { ..instrument, levers }
    :link(link) => Instrument { ..instrument, link }
  }
}

pub spec fn parts_apart(a: Instrument, b: Instrument) -> Int {
  Int(a.weight != b.weight)
    + Int(a.spring != b.spring)
    + Int(a.oil != b.oil)
    + Int(a.leverage() != b.leverage())
    + Int(a.link != b.link)
}

// It alters just one part, and leaves one fewer that differs from the goal's.
pub spec fn is_step_toward(change: Change, from: Instrument, goal: Instrument) -> Bool {
  changed = change.applied_to(from)
  parts_apart(from, changed) == 1 and parts_apart(changed, goal) == parts_apart(from, goal) - 1
}

pub fn steps_toward(from: Instrument, goal: Instrument) -> List<Change> {
  claim result.size == parts_apart(from, goal)
  claim every change in result { is_step_toward(change, from, goal) }

  var steps = List<Change>()
  if from.weight != goal.weight { steps.push(:weight(goal.weight)) }
  if from.spring != goal.spring { steps.push(:spring(goal.spring)) }
  if from.oil != goal.oil { steps.push(:oil(goal.oil)) }
  if from.leverage() != goal.leverage() { steps.push(:levers(goal.levers)) }
  if from.link != goal.link { steps.push(:link(goal.link)) }
  steps
}

pub table Way   | label: Str {
  heavier       | "a heavier weight"
  lighter       | "a lighter weight"
  stiffer       | "a stiffer spring"
  softer        | "a softer spring"
  thicker       | "thicker oil"
  thinner       | "thinner oil"
  more_leverage | "more leverage"
  less_leverage | "less leverage"
  firmer_link   | "a firmer link"
  softer_link   | "a softer link"
}

pub fn Change.way_from(self, from: Instrument) -> Way {
  match self {
    :weight(weight) => if weight.kilograms > from.weight.kilograms { :heavier } else { :lighter }
    :spring(spring) => if spring.stiffness > from.spring.stiffness { :stiffer } else { :softer }
    :oil(oil) => if oil.drag > from.oil.drag { :thicker } else { :thinner }
    :levers(_) if @applied_to(from).leverage() > from.leverage() => :more_leverage
    :levers(_) => :less_leverage
    :link(link) => if link.hertz > from.link.hertz { :firmer_link } else { :softer_link }
  }
}

// Such as "a heavier weight: Anvil", with the part named as it is on the shelf.
pub fn Change.describe(self, from: Instrument) -> Text {
  part: Text = match self {
    :weight(weight) => weight.label
    :spring(spring) => spring.label
    :oil(oil) => oil.label
    :levers(levers) => {
      ratios = levers.map(ratio => "{ratio}").join(" × ")
      "×{@applied_to(from).leverage()} in all, with levers of {ratios}"
    }
    :link(link) => link.label
  }

  "{@way_from(from).label}: {part}"
}
