import ./helpers { curve_from_any, curve_of, model_duty, table_of }

test "a curve's segments, worked by hand" {
  // 50 steps in 20 degrees is 2.5, and 165 in 30 is 5.5.
  expect compile(curve_of([(30, 40), (50, 90), (80, 255)]))
    == table_of([(0, 40, 0), (30, 40, 0x0280), (50, 90, 0x0580), (80, 255, 0)])
}

test "a curve that starts at 0 needs no segment before its first point" {
  expect compile(curve_of([(0, 77)])) == table_of([(0, 77, 0)])
}

test "a slope is rounded to the nearest 256th" {
  expect compile(curve_of([(0, 0), (3, 1), (6, 3)]))
    == table_of([(0, 0, 85), (3, 1, 171), (6, 3, 0)])
}

test "the steepest and the gentlest slopes fit" {
  expect compile(curve_of([(254, 0), (255, 255)]))
    == table_of([(0, 0, 0), (254, 0, 0xff00), (255, 255, 0)])
  expect compile(curve_of([(0, 0), (255, 1)])) == table_of([(0, 0, 1), (255, 1, 0)])
}

test "a compiled table stays close to a plain model" (first: (u8, u8), more: List<(u8, u8)>) {
  curve = curve_from_any(first, more)
  table = compile(curve)
  for temperature in 0..=255 {
    expect (F64(table.duty_at(u8(temperature))) - model_duty(curve, u8(temperature))).abs() < 1.0
  }
}
