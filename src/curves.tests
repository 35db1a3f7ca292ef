import ./helpers { curve_of, percent_curve_of, point_of }

fn value_at(curve: Curve, temperature: u8) -> F64 {
  exact = curve.duty_at(temperature)
  F64(exact.numerator) / F64(exact.denominator)
}

test "a curve is straight between its points, and level outside them" {
  curve = curve_of([(30, 40), (34, 41), (80, 225)])
  expect value_at(curve, 0) == 40.0 and value_at(curve, 30) == 40.0
  expect value_at(curve, 31) == 40.25 and value_at(curve, 34) == 41.0
  expect value_at(curve, 79) == 221.0
  expect value_at(curve, 80) == 225.0 and value_at(curve, 255) == 225.0
}

test "a curve runs straight between its exact percentages" {
  curve = percent_curve_of([(30, 15), (40, 50), (50, 100)])
  expect value_at(curve, each(0, 30)) == 38.25
  expect value_at(curve, 35) == 82.875 and value_at(curve, 40) == 127.5
  expect value_at(curve, 50) == 255.0
}

test "one point is a fixed duty" {
  expect value_at(curve_of([(50, 99)]), each(0, 50, 255)) == 99.0
}

test "temperatures have to rise, and duties may stay level" {
  first = point_of(30, 40)
  expect is_in_order([first, point_of(31, 40)])
  expect not is_in_order([first, point_of(30, 50)])
  expect not is_in_order([first, point_of(31, 39)])
}

test "a curve is held where its exact value is above 0 and below the minimum" {
  expect curve_of([(35, 0), (55, 161)]).held_span(51) == Span { first: 36, last: 41 }

  // Rounding would give 0 at temperature 1, and the minimum at 152.
  expect curve_of([(0, 0), (255, 100)]).held_span(60) == Span { first: 1, last: 152 }
  expect curve_of([(0, 0), (2, 1)]).held_span(1) == Span { first: 1, last: 1 }
}

test "a curve may be held from 0, and through 255" {
  expect curve_of([(90, 50)]).held_span(51) == Span { first: 0, last: 255 }
  expect curve_of([(254, 0), (255, 50)]).held_span(51) == Span { first: 255, last: 255 }
}

test "a curve that stays at 0, or jumps to the minimum, is never held" {
  expect curve_of([(0, each(0, 51, 255))]).held_span(51) is none
  expect curve_of([(35, 0), (37, 120)]).held_span(60) is none
  expect curve_of([(0, 0), (255, 1)]).held_span(0) is none
}

test "a point below the minimum is held, even if its nearest step is the minimum" {
  expect percent_curve_of([(9, 50), (10, 60)]).held_span(128) == Span { first: 0, last: 9 }
}
