test "levers multiply each other" {
  expect Instrument { ..first_try, levers: [3, 5, 10] }.leverage() == 150
}

test "8 kg on 500 N/m in olive oil has the textbook's frequency and damping" {
  instrument = Instrument { ..first_try, weight: :cannonball, spring: :firm, oil: :medium }
  expect instrument.natural_hertz().is_near(1.258, 0.001)
  expect instrument.damping().is_near(0.277, 0.001)
}

test "there are always from one to three levers" {
  var instrument = first_try
  for _ in 0..5 { instrument.add_lever() }
  expect instrument.levers == [5, 4, 3]
  for _ in 0..5 { instrument.remove_lever() }
  instrument.set_ratio(1, 10)
  expect instrument.levers == [5]
  instrument.set_ratio(0, 4)
  expect instrument.levers == [4]
}

fn with_levers(levers: Levers) -> Text { Instrument { ..first_try, levers }.describe() }

test with_levers {
  [7]       => "Plumb bob, Stiff, No oil, lever 7, Steel rod"
  [5, 4]    => "Plumb bob, Stiff, No oil, levers 5 and 4, Steel rod"
  [4, 4, 3] => "Plumb bob, Stiff, No oil, levers 4, 4 and 3, Steel rod"
}
