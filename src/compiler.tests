import ./helpers { curve_from_any, curve_of, percent_curve_from_any, percent_curve_of, table_of }

test "a curve's segments, worked by hand" {
  // 50 steps in 20 degrees is 2.5, and 165 in 30 is 5.5.
  expect compile(curve_of([(30, 40), (50, 90), (80, 255)]), 0)
    == table_of([(0, 40, 0), (30, 40, 0x0280), (50, 90, 0x0580), (80, 255, 0)])
}

test "a curve that starts at 0 needs no segment before its first point" {
  expect compile(curve_of([(0, 77)]), 0) == table_of([(0, 77, 0)])
}

test "a slope is rounded to the nearest 256th" {
  expect compile(curve_of([(0, 0), (3, 1), (6, 3)]), 0)
    == table_of([(0, 0, 85), (3, 1, 171), (6, 3, 0)])
}

test "the steepest and the gentlest slopes fit" {
  expect compile(curve_of([(254, 0), (255, 255)]), 0)
    == table_of([(0, 0, 0), (254, 0, 0xff00), (255, 255, 0)])
  expect compile(curve_of([(0, 0), (255, 1)]), 0) == table_of([(0, 0, 1), (255, 1, 0)])
}

test "the held temperatures make one level segment, whatever points lie among or below them" {
  expect compile(curve_of([(30, 40), (50, 90), (80, 255)]), 51)
    == table_of([(0, 51, 0), (35, 53, 0x0277), (50, 90, 0x0580), (80, 255, 0)])
  expect compile(curve_of([(10, 0), (20, 30), (30, 60), (40, 60), (50, 255)]), 60)
    == table_of([(0, 0, 0), (11, 60, 0), (30, 60, 0), (40, 60, 0x1380), (50, 255, 0)])
}

test "a curve that never reaches the minimum is held through 255" {
  expect compile(curve_of([(20, 0), (30, 0), (40, 10), (60, 50)]), 60)
    == table_of([(0, 0, 0), (31, 60, 0)])
  expect compile(curve_of([(9, 1)]), 255) == table_of([(0, 255, 0)])
}

test "the segment after the held ones starts at the nearest step, with halves up" {
  // The curve is at 2.25, 4.5 and 6.75 at temperatures 1, 2 and 3.
  curve = curve_of([(0, 0), (4, 9)])
  expect compile(curve, 3) == table_of([(0, 0, 0), (1, 3, 0), (2, 5, 0x0200), (4, 9, 0)])
  expect compile(curve, 5) == table_of([(0, 0, 0), (1, 5, 0), (3, 7, 0x0200), (4, 9, 0)])
  expect compile(curve_of([(0, 1), (4, 10)]), 2) == table_of([(0, 2, 0), (1, 3, 597), (4, 10, 0)])
  expect compile(curve_of([(0, 1), (255, 255)]), 255) == table_of([(0, 255, 0), (255, 255, 0)])
}

test "a curve that's never held gives the table that it would with no minimum" {
  curve = curve_of([(20, 0), (35, 0), (37, 120)])
  expect compile(curve, each(0, 1, 60))
    == table_of([(0, 0, 0), (20, 0, 0), (35, 0, 0x3c00), (37, 120, 0)])
}

test "a segment starts at its point's nearest step, and aims at the next point's exact duty" {
  // From 38 to 127.5 in 10 degrees is 8.95, and from 128 to 255 is 12.7.
  expect compile(percent_curve_of([(30, 15), (40, 50), (50, 100)]), 0)
    == table_of([(0, 38, 0), (30, 38, 2291), (40, 128, 3251), (50, 255, 0)])
}

test "a segment whose base was rounded up past the next point stays level" {
  expect compile(percent_curve_of([(0, 50), (200, 50)]), 0)
    == table_of([(0, 128, 0), (200, 128, 0)])

  // The curve is at 127.245 at temperature 9, and 127.5 from 10 on.
  expect compile(percent_curve_of([(0, 49), (10, 50), (20, 50)]), 127)
    == table_of([(0, 127, 0), (9, 127, 128), (10, 128, 0), (20, 128, 0)])
}

test "a segment levels off where it would pass the next point's step" {
  // 4% is 10.2. A slope of 12 reaches 11 at temperature 224, and one of 11 strays at 221.
  expect compile(percent_curve_of([(0, 0), (225, 4)]), 0)
    == table_of([(0, 0, 12), (224, 10, 0), (225, 10, 0)])
}

// A curve's value in floating point, worked out with none of the program's code.
fn model_curve_value(curve: Curve, temperature: u8) -> F64 {
  var twentieths = F64(curve.points[0].twentieths)
  for index in 1..curve.points.size {
    (from, to) = (curve.points[index - 1], curve.points[index])
    progress = (F64(temperature) - F64(from.temperature)) / F64(to.temperature - from.temperature)
    twentieths += F64(to.twentieths - from.twentieths) * progress.clamp(0.0, 1.0)
  }

  twentieths / 20.0
}

fn expect_table_to_follow_model(curve: Curve, minimum: u8) {
  table = compile(curve, minimum)
  var previous = 0
  for temperature in 0..=255 {
    duty = table.duty_at(u8(temperature))
    written = model_curve_value(curve, u8(temperature))
    expect previous <= duty <= 255
    previous = duty
    if written == 0.0 {
      expect duty == 0
    } else if written < F64(minimum) - 0.0001 {
      // Floats are inexact, but a curve that's below a step is so by 1/5100 or more.
      expect duty == minimum
    } else {
      expect duty >= minimum and (F64(duty) - written).abs() < 1.0
      if curve.points.any(point => point.temperature == temperature) {
        expect F64(duty) == written.round()
      }
    }
  }
}

test "a compiled table stays close to a plain model" (first: (u8, u8), more: List<(u8, u8)>) {
  expect_table_to_follow_model(curve_from_any(first, more), 0)
}

test "a held table stays close to a plain model" (
  first: (u8, u8),
  more: List<(u8, u8)>,
  minimum: u8,
) {
  expect_table_to_follow_model(curve_from_any(first, more), minimum)
}

test "a table for percentages stays close to a plain model, and never falls" (
  first: (u8, u8),
  more: List<(u8, u8)>,
  drawn_minimum: u8,
) {
  expect_table_to_follow_model(percent_curve_from_any(first, more), each(0, drawn_minimum))
}
