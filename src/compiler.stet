// Turns a curve into the segments that the controller can follow.
import ./controller { Segment, Table }
import ./curves { Curve, ExactDuty, Point, Span, is_in_order }
import ./guarantees { is_sound, is_within_one_step }

pub fn compile(curve: Curve, minimum: u8) -> Table {
  claim never panics
  claim terminates
  claim is_sound(result, curve, minimum)

  match curve.held_span(minimum) {
    some(held) => compile_held(curve, minimum, held)
    none => compile_as_written(curve)
  }
}

fn compile_as_written(curve: Curve) -> Table {
  points = curve.points
  var segments = segments_from(points)
  if points[0].temperature > 0 { segments.insert(0, level(0, points[0].duty)) }

  // There are at most 256 segments, since each starts at a different temperature.
  proof temperatures_spread_out(points, points.size - 1)
  Table { name: curve.name, segments }
}

fn compile_held(curve: Curve, minimum: u8, held: Span) -> Table {
  var segments = List<Segment>()
  if held.first > 0 { segments.push(level(0, 0)) }
  segments.push(level(held.first, minimum))
  if held.last < 255 {
    segments.append(segments_from(points_from(curve, held.last + 1)))
  }

  Table { name: curve.name, segments }
}

fn level(start: u8, duty: u8) -> Segment { Segment { start, base: duty, slope: 0 } }

// The rest of a curve, as though it had a point at this temperature.
fn points_from(curve: Curve, temperature: u8) -> List<Point> {
  next = curve.points.find_where(point => point.temperature > temperature) else curve.points.size
  [Point { temperature, duty: nearest_step(curve.duty_at(temperature)) }] + curve.points[next..]
}

// Halves are rounded up.
fn nearest_step(exact: ExactDuty) -> u8 {
  u8((2 * exact.numerator + exact.denominator) / (2 * exact.denominator))
}

// Each point starts a segment, so a slope's rounding error never carries past the next point.
fn segments_from(points: [Point]) -> List<Segment> {
  proved require is_in_order(points)

  List.filled_by(points.size, index => segment_from(points, index))
}

fn segment_from(points: [Point], index: Size) -> Segment {
  require index < points.size
  proved require is_in_order(points)

  point = points[index]
  slope = if points.get(index + 1) is some(next) { slope_between(point, next) } else { 0 }
  Segment { start: point.temperature, base: point.duty, slope }
}

// The nearest Q8.8 slope. It's off by at most 1/512 of a step for each degree, which adds up to
// less than half a step over any segment. The controller's rounding adds at most another half.
fn slope_between(from: Point, to: Point) -> u16 {
  require from.temperature < to.temperature, from.duty <= to.duty

  run = Int(to.temperature - from.temperature)
  rise = Int(to.duty - from.duty)
  u16((256 * rise + run / 2) / run)
}

// The rest of this file is the proof of `compile`.

proof fn temperatures_spread_out(points: [Point], index: Size) {
  require is_in_order(points), index < points.size

  claim points[index].temperature >= points[0].temperature + index

  if index > 0 { temperatures_spread_out(points, index - 1) }
}

spec fn is_sound_at(table: Table, curve: Curve, temperature: u8) -> Bool {
  duty = table.duty_at(temperature)
  0 <= duty <= 255
    and is_within_one_step(duty, curve.duty_at(temperature))
    and (temperature == 255 or duty <= table.duty_at(temperature + 1))
}

// `climb` is what the controller adds to the base, `degrees` past the segment's start.
proof fn line_is_followed(from: Point, to: Point, degrees: Int, slope: Int, climb: Int) {
  require from.temperature < to.temperature, from.duty <= to.duty
  require 0 <= degrees < to.temperature - from.temperature
  require slope == slope_between(from, to), climb == (slope * degrees + 128) / 256

  spec run = Int(to.temperature) - from.temperature
  spec rise = Int(to.duty) - from.duty
  claim (climb - 1) * run < rise * degrees < (climb + 1) * run
  claim 0 <= climb <= rise

  // The slope is rounded by at most half a 256th, and the climb by at most half a step.
  prove -run <= 2 * (slope * run - 256 * rise) <= run
  prove -128 * run <= (256 * climb - slope * degrees) * run <= 128 * run
}

// `lead` counts the level segment that comes before the first point, if there is one.
proof fn compiled_table_is_sound_at(table: Table, curve: Curve, temperature: u8) {
  spec points = curve.points
  spec lead = if points[0].temperature > 0 { 1 } else { 0 }

  require table.segments.size == points.size + lead
  require if lead == 1 {
    table.segments[0] == Segment { start: 0, base: points[0].duty, slope: 0 }
  }

  require every index in 0..points.size {
    table.segments[index + lead] == segment_from(points, index)
  }

  claim is_sound_at(table, curve, temperature)

  spec next = points.find_where(point => point.temperature > temperature) else points.size
  spec segment = table.segments[next - 1 + lead]
  if next < points.size {
    prove table.segments[next + lead] == segment_from(points, next)
  }

  // This is the segment that the controller uses at this temperature.
  prove segment.start <= temperature <= table.end_of(next - 1 + lead)
    and table.duty_at(temperature) == segment.duty_at(temperature)

  if 0 < next < points.size {
    line_is_followed(
      points[next - 1],
      points[next],
      temperature - segment.start,
      segment.slope,
      segment.duty_at(temperature) - segment.base,
    )
  }
}
