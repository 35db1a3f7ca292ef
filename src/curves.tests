import ./helpers { curve_of }

fn value_at(curve: Curve, temperature: u8) -> F64 {
  exact = curve.duty_at(temperature)
  F64(exact.numerator) / F64(exact.denominator)
}

test "a curve is straight between its points, and level outside them" {
  curve = curve_of([(30, 40), (34, 41), (80, 225)])
  expect value_at(curve, 0) == 40.0 and value_at(curve, 30) == 40.0
  expect value_at(curve, 31) == 40.25 and value_at(curve, 34) == 41.0
  expect value_at(curve, 79) == 221.0
  expect value_at(curve, 80) == 225.0 and value_at(curve, 255) == 225.0
}

test "one point is a fixed duty" {
  expect value_at(curve_of([(50, 99)]), each(0, 50, 255)) == 99.0
}

test "temperatures have to rise, and duties may stay level" {
  first = Point { temperature: 30, duty: 40 }
  expect is_in_order([first, Point { temperature: 31, duty: 40 }])
  expect not is_in_order([first, Point { temperature: 30, duty: 50 }])
  expect not is_in_order([first, Point { temperature: 31, duty: 39 }])
}
