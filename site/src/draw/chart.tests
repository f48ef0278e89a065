import ../rules/parts { Oil, Spring, Weight }

const area = box(0.0, 0.0, 800.0, 240.0)

test "for any parts, the line that's drawn comes within 1% of the formula's highest point" {
  instrument = Instrument {
    weight: each(Weight.all),
    spring: each(Spring.all),
    oil: each(Oil.all),
    levers: [3],
    link: :rod,
  }

  bounce = instrument.natural_hertz()
  nearby = List.filled_by(2001, i => bounce * (0.9 + F64(i) / 10_000.0))
  highest = nearby.map(hertz => magnification(instrument, hertz)).max() else 0.0
  expect curve(area, instrument).any(point => point.1 <= y_for(area, 0.99 * highest))
}
