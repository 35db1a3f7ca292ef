// The proof that `compile` returns a table for which `guarantees.is_sound` holds.
//
// The guarantees are about all temperatures. The proof takes one at a time, in these terms, each of
// which is built on the one before:
// - `is_close`: a duty is less than one step from the curve. That's stricter than the guarantees'
//   `is_within_one_step`, so the duty is also 0 where the curve is 0, and at least the minimum
//   wherever the curve has reached that.
// - `is_followed_at`: the duty is close, is the nearest step if there's a point here, and doesn't
//   fall at the next degree. That's `follows`, `meets_points` and `never_falls`, with no minimum.
// - `is_as_planned_at`: the table is level up to the end of the held span, and followed after that.
// - `is_sound_at`: all that `is_sound` asks of one temperature, the minimum included.
//
// The sections go from the goal down to the arithmetic:
// 1. A table that's as planned is sound: `compiled_table_is_sound`.
// 2. The compiled table is as planned: `compiled_table_is_as_planned_at`.
// 3. The points' segments follow the curve: `rest_is_followed_at`.
// 4. Leveling off only caps a segment at the next one's base: `leveled_at`.
// 5. One segment stays close to its line, despite three roundings: `line_is_followed`.
part of compiler

// Less than a step away, so a whole value is met exactly.
spec fn is_close(duty: Int, exact: ExactDuty) -> Bool {
  (duty - 1) * exact.denominator < exact.numerator < (duty + 1) * exact.denominator
}

spec fn meets_any_point(duty: Int, curve: Curve, temperature: u8) -> Bool {
  every point in curve.points {
    if point.temperature == temperature { is_nearest(duty, point.duty()) }
  }
}

spec fn is_followed_at(table: Table, curve: Curve, temperature: u8) -> Bool {
  is_close(table.duty_at(temperature), curve.duty_at(temperature))
    and meets_any_point(table.duty_at(temperature), curve, temperature)
    and (temperature == 255 or table.duty_at(temperature) <= table.duty_at(temperature + 1))
}

// 0 below the held temperatures, the minimum at them, and the curve everywhere else.
spec fn is_as_planned_at(
  table: Table,
  curve: Curve,
  minimum: u8,
  held: Span?,
  temperature: u8,
) -> Bool {
  if held is some(span) and temperature <= span.last {
    table.duty_at(temperature) == if temperature < span.first { 0 } else { minimum }
  } else {
    is_followed_at(table, curve, temperature)
  }
}

spec fn is_sound_at(table: Table, curve: Curve, minimum: u8, temperature: u8) -> Bool {
  duty = table.duty_at(temperature)
  exact = curve.duty_at(temperature)
  0 <= duty <= 255
    and not is_stalling(duty, minimum)
    and (if is_held(exact, minimum) { duty == minimum } else { is_close(duty, exact) })
    and is_accurate(duty, exact, minimum)
    and (is_held(exact, minimum) or meets_any_point(duty, curve, temperature))
    and (temperature == 255 or duty <= table.duty_at(temperature + 1))
}

// 1. A table that's as planned is sound.

proof fn compiled_table_is_sound(table: Table, curve: Curve, minimum: u8) {
  spec held = curve.held_span(minimum)

  require if held is some(span) { span.last >= curve.points[0].temperature }
  require table.name == curve.name
  require are_leveled(aimed_segments(curve, minimum, held), table.segments, 256)

  claim is_sound(table, curve, minimum)

  held_span_ends_on_the_rise(curve, minimum)
  prove every temperature: u8 { is_as_planned_at(table, curve, minimum, held, temperature) } by {
    compiled_table_is_as_planned_at(table, curve, minimum, held, temperature)
  }

  prove every temperature: u8 { is_sound_at(table, curve, minimum, temperature) } by {
    compiled_table_is_sound_at(table, curve, minimum, temperature)
  }

  sound_everywhere(table, curve, minimum)
}

proof fn compiled_table_is_sound_at(table: Table, curve: Curve, minimum: u8, temperature: u8) {
  spec span = curve.held_span(minimum)

  require every other: u8 { is_as_planned_at(table, curve, minimum, span, other) }

  claim is_sound_at(table, curve, minimum, temperature)

  if span is some(held) and temperature <= held.last {
    curve_never_falls(curve, held.last, minimum)

    // The duty doesn't fall as it leaves the minimum.
    if temperature == held.last and temperature < 255 {
      prove not is_held(curve.duty_at(temperature + 1), minimum)
      close_is_accurate(table.duty_at(temperature + 1), curve.duty_at(temperature + 1), minimum)
    }
  }
}

proof fn close_is_accurate(duty: Int, exact: ExactDuty, minimum: u8) {
  require is_close(duty, exact), not is_held(exact, minimum)
  require 0 <= exact.numerator <= 255 * exact.denominator

  claim 0 <= duty <= 255 and is_accurate(duty, exact, minimum)
  claim exact.numerator == 0 or duty >= minimum
}

proof fn sound_everywhere(table: Table, curve: Curve, minimum: u8) {
  require table.name == curve.name
  require every temperature: u8 { is_sound_at(table, curve, minimum, temperature) }

  claim is_sound(table, curve, minimum)
}

// 2. The compiled table is as planned.

proof fn compiled_table_is_as_planned_at(
  table: Table,
  curve: Curve,
  minimum: u8,
  held: Span?,
  temperature: u8,
) {
  require if held is some(span) {
    span.last >= curve.points[0].temperature
      and (span.last == 255 or is_at_least(curve.duty_at(span.last + 1), minimum))
  }

  spec aimed = aimed_segments(curve, minimum, held)

  require are_leveled(aimed, table.segments, 256)

  claim is_as_planned_at(table, curve, minimum, held, temperature)

  spec points = points_after(curve, held)
  nearest_at_point(curve, 0, curve.points[0].duty().nearest_step())
  if points.size > 0 and points[0].temperature <= temperature {
    prove is_rest_of(points, curve)
    prove ends_with_points(aimed, points)
    rest_is_followed_at(aimed, table, curve, points, temperature)
  } else if held is some(span) {
    // The rest starts no lower than the minimum, so leveling off leaves the held segment alone.
    if points.size > 0 {
      prove points[0].duty().nearest_step() >= minimum
      prove segments_from(points)[0].base >= minimum
    }

    leveled_at(aimed, table, if 0 < span.first <= temperature { 1 } else { 0 }, temperature)
  } else {
    leveled_at(aimed, table, 0, temperature)
  }
}

// A curve stops being held only by reaching the minimum, and never before its first point.
proof fn held_span_ends_on_the_rise(curve: Curve, minimum: u8) {
  claim if curve.held_span(minimum) is some(held) {
    held.last >= curve.points[0].temperature
      and (held.last == 255 or is_at_least(curve.duty_at(held.last + 1), minimum))
  }

  if curve.held_span(minimum) is some(held) {
    // A curve is level up to its first point, so it can't stop being held before that.
    prove is_held(curve.duty_at(held.last), minimum)
    if held.last < 255 { curve_never_falls(curve, held.last, minimum) }
  }
}

// 3. The points' segments follow the curve.

spec fn temperatures_rise(points: [Point]) -> Bool {
  every later in 0..points.size {
    every earlier in 0..later { points[earlier].temperature < points[later].temperature }
  }
}

// Whether the first point is a step that's nearest the curve, and the rest are all its later ones.
spec fn is_rest_of(points: [Point], curve: Curve) -> Bool {
  skipped = curve.points.size - points.size
  points.size > 0
    and skipped >= 0
    and curve.points[skipped].temperature <= points[0].temperature
    and is_nearest(points[0].duty().nearest_step(), curve.duty_at(points[0].temperature))
    and every index in 1..points.size { points[index] == curve.points[index + skipped] }
}

// Whether the last segments are those of the points.
spec fn ends_with_points(segments: [Segment], points: [Point]) -> Bool {
  lead = segments.size - points.size
  lead >= 0
    and temperatures_rise(points)
    and every index in 0..points.size { segments[index + lead] == segment_from(points, index) }
}

proof fn rest_is_followed_at(
  aimed: [Segment],
  table: Table,
  curve: Curve,
  points: [Point],
  temperature: u8,
) {
  require is_rest_of(points, curve), ends_with_points(aimed, points)
  require aimed.size <= 256,
    covers_every_temperature(aimed),
    are_leveled(aimed, table.segments, 256)
  require points[0].temperature <= temperature

  claim is_followed_at(table, curve, temperature)

  spec lead = aimed.size - points.size
  spec skipped = curve.points.size - points.size
  spec next = points.find_where(point => point.temperature > temperature) else points.size
  spec start = points[next - 1]
  spec segment = aimed[next - 1 + lead]
  prove segment == segment_from(points, next - 1)
  if next < points.size { prove aimed[next + lead] == segment_from(points, next) }

  // This is the segment for this temperature.
  prove segment.start <= temperature < start_of(aimed, next + lead, 256)
  prove segment.base == start.duty().nearest_step()
  prove is_nearest(segment.base, curve.duty_at(start.temperature)) by {
    if next > 1 { nearest_at_point(curve, next - 1 + skipped, segment.base) }
  }

  if next < points.size {
    prove points[next] == curve.points[next + skipped]
    line_is_followed(
      curve.points[next - 1 + skipped],
      points[next],
      segment,
      temperature,
      segment.duty_at(temperature),
      curve.duty_at(start.temperature),
      curve.duty_at(temperature),
    )
  }

  leveled_at(aimed, table, next - 1 + lead, temperature)
  if temperature == start.temperature {
    prove table.duty_at(temperature) == segment.base
    nearest_meets_any_point(segment.base, curve, temperature)
  } else {
    prove every index, point in curve.points { point.temperature != temperature } by {
      cases index < next + skipped
    }
  }
}

proof fn nearest_meets_any_point(duty: Int, curve: Curve, temperature: u8) {
  require is_nearest(duty, curve.duty_at(temperature))

  claim meets_any_point(duty, curve, temperature)

  prove every index, point in curve.points {
    if point.temperature == temperature { is_nearest(duty, point.duty()) }
  } by {
    nearest_at_point(curve, index, duty)
  }
}

proof fn nearest_at_point(curve: Curve, index: Size, duty: Int) {
  require index < curve.points.size

  spec point = curve.points[index]
  claim is_nearest(duty, curve.duty_at(point.temperature)) == is_nearest(duty, point.duty())
}

proof fn temperatures_spread_out(points: [Point], index: Size) {
  require temperatures_rise(points), index < points.size

  claim points[index].temperature >= points[0].temperature + index

  if index > 0 { temperatures_spread_out(points, index - 1) }
}

// 4. Leveling off only caps a segment at the next one's base.

// Past the last segment, it's `end`.
spec fn start_of(segments: [Segment], index: Size, end: Int) -> Int {
  if index < segments.size { segments[index].start } else { end }
}

// After its start, no segment goes above the next one's base.
spec fn leveled_duty(aimed: [Segment], temperature: u8) -> Int {
  next = aimed.find_where(segment => segment.start > temperature) else aimed.size
  if next == 0 { return 0 }
  duty = aimed[next - 1].duty_at(temperature)
  if next == aimed.size or aimed[next - 1].start == temperature { return duty }
  min(duty, Int(aimed[next].base))
}

// Whether the segments give those duties at every temperature below `end`.
spec fn are_leveled(aimed: [Segment], segments: [Segment], end: Int) -> Bool {
  every index, segment in segments {
    every temperature: u8 {
      if segment.start <= temperature < start_of(segments, index + 1, end) {
        segment.duty_at(temperature) == leveled_duty(aimed, temperature)
      }
    }
  }
}

// What leveling off makes of a segment whose base isn't above the next one's.
proof fn leveled_at(aimed: [Segment], table: Table, index: Size, temperature: u8) {
  require aimed.size <= 256,
    covers_every_temperature(aimed),
    are_leveled(aimed, table.segments, 256),
    index < aimed.size

  spec segment = aimed[index]
  spec next = aimed.get(index + 1)

  require segment.start <= temperature < start_of(aimed, index + 1, 256)
  require if next is some(later) { segment.base <= later.base }

  claim table.duty_at(temperature) == match next {
    some(later) => min(segment.duty_at(temperature), Int(later.base))
    none => segment.duty_at(temperature)
  }

  claim temperature == 255 or table.duty_at(temperature) <= table.duty_at(temperature + 1)

  table_is_leveled_at(aimed, table, temperature)
}

proof fn table_is_leveled_at(aimed: [Segment], table: Table, temperature: u8) {
  require are_leveled(aimed, table.segments, 256)

  claim table.duty_at(temperature) == leveled_duty(aimed, temperature)

  spec next =
    table.segments.find_where(segment => segment.start > temperature) else table.segments.size
  prove table.segments[next - 1].start <= temperature <= table.end_of(next - 1)
}

// 5. One segment stays close to its line.

// `start` is on the line from one point to the next, but for its rounding.
proof fn line_is_followed(
  from: Point,
  to: Point,
  start: Segment,
  temperature: u8,
  duty: Int,
  at_start: ExactDuty,
  exact: ExactDuty,
) {
  require from.temperature <= start.start <= temperature < to.temperature
  require from.twentieths <= to.twentieths
  require is_on_line(at_start, from, to, start.start), is_nearest(start.base, at_start)
  require is_on_line(exact, from, to, temperature)
  require start.slope == slope_toward(start.start, start.base, to)
  require duty == start.base + (start.slope * (temperature - start.start) + 128) / 256

  spec top = to.duty().nearest_step()
  claim start.base <= top and is_close(min(duty, Int(top)), exact)

  prove at_start.numerator <= exact.numerator <= to.twentieths * (to.temperature - from.temperature)
  if to.twentieths < 20 * start.base {
    prove start.slope == 0
    return
  }

  errors_add_up(
    to.temperature - from.temperature,
    to.twentieths - from.twentieths,
    to.temperature - start.start,
    to.twentieths - 20 * start.base,
    start.slope,
    temperature - start.start,
    duty - start.base,
  )

  // The segment is close as it was aimed.
  prove is_close(duty, exact)

  // So is a level one at the point's step, since the line never gets a whole step above that.
  prove exact.numerator < (top + 1) * exact.denominator
}

// The line rises by `rise` twentieths in `run` degrees. A segment covers the last `left` of them,
// and has `gap` twentieths to go. `climb` is the steps that the controller adds to its base,
// `degrees` past its start.
proof fn errors_add_up(
  run: Int,
  rise: Int,
  left: Int,
  gap: Int,
  slope: Int,
  degrees: Int,
  climb: Int,
) {
  require 0 <= degrees < left <= run <= 255, 0 <= gap, 0 <= rise
  require slope == (256 * gap + 10 * left) / (20 * left), climb == (slope * degrees + 128) / 256

  // These are the errors in the base and in the duty, in twentieths, times `run`.
  spec base_error = rise * left - gap * run
  spec error = base_error + 20 * climb * run - rise * degrees

  require -10 * run < base_error <= 10 * run

  claim -20 * run < error < 20 * run

  // The slope is rounded by at most half a 256th, and the climb by at most half a step.
  spec slope_error = 20 * slope * left - 256 * gap
  spec climb_error = 256 * climb - slope * degrees
  prove -10 * left <= slope_error <= 10 * left
  prove -128 < climb_error <= 128

  // The base's error fades along the segment faster than the slope's grows.
  prove 256 * left * error
    == 256 * base_error * (left - degrees)
      + 20 * climb_error * left * run
      + slope_error * degrees * run
  prove -10 * run * (left - degrees) <= base_error * (left - degrees) <= 10 * run * (left - degrees)
  prove -128 * left * run <= climb_error * left * run <= 128 * left * run
  prove -2550 * degrees * run <= slope_error * degrees * run <= 2550 * degrees * run
}
