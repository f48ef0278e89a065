const middling = Instrument {
  weight: :flatiron,
  spring: :soft,
  oil: :medium,
  levers: [8, 6],
  link: :cord,
}

fn words(change: Change) -> Text { change.describe(middling) }

test words {
  :weight(:anvil)     => "a heavier weight: Anvil"
  :weight(:plumb_bob) => "a lighter weight: Plumb bob"
  :spring(:firm)      => "a stiffer spring: Firm"
  :spring(:limp)      => "a softer spring: Limp"
  :oil(:thick)        => "thicker oil: Gear oil"
  :oil(:thin)         => "thinner oil: Lamp oil"
  :levers([6, 6, 5])  => "more leverage: ×180 in all, with levers of 6 × 6 × 5"
  :levers([9, 5])     => "less leverage: ×45 in all, with levers of 9 × 5"
  :link(:wire)        => "a firmer link: Wire"
  :link(:rubber)      => "a softer link: Rubber"
}

test "other levers with the same leverage aren't a change" {
  expect steps_toward(middling, Instrument { ..middling, levers: [4, 4, 3] }).is_empty()
}
