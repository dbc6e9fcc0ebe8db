import ./measures { Centimeters, CubicMeters, Meters }

fn tree(width: Width, height: Height, volume: Volume) -> Details {
  Details { width, height, volume, felled_on: time.date(Moment.epoch()) }
}

// This cylinder holds 7.85398 m³, so the edges are at 1.96350 and 6.28319.
test "a volume is odd from the first liter under 25% of a cylinder, or over 80%" {
  expect tree(100, 10, each(1.964, 6.283)).has_usual_shape()
  expect not tree(100, 10, each(1.963, 6.284)).has_usual_shape()
}

// Rounded down, and worked out in whole numbers from sizes in tenths.
fn liters_at(percent: Int, width: Int, height: Int) -> Int {
  (scaled_pi, scale) = (3_141_592_653_589_793_238, 1_000_000_000_000_000_000)
  Int(i128(percent * width * width * height) * scaled_pi / scale) / 4_000_000
}

test "those are the edges for every width and height" {
  for width in 60..=1520 {
    for height in 30..=600 {
      (least, most) = (liters_at(25, width, height) + 1, liters_at(80, width, height))
      for liters in [least - 1, least, most, most + 1] {
        details = tree(Centimeters.units(width), Meters.units(height), CubicMeters.units(liters))
        expect details.has_usual_shape() == (least <= liters <= most)
      }
    }
  }
}
