// Turns a curve into the segments that the controller can follow, in three steps:
//
// 1. Level segments cover the temperatures up to the end of the held ones, or up to the first point
//    if none is held.
// 2. Each point from there on starts a segment that aims at the next.
// 3. A segment that would pass the next one's base is leveled off.
part compiler_proof

import ./controller { Segment, Table, covers_every_temperature }
import ./curves {
  Curve, ExactDuty, Point, Span, curve_never_falls, is_held, is_nearest, is_on_line,
  steps_in_twentieths, twentieths_per_step,
}
import ./guarantees { is_accurate, is_at_least, is_sound, is_stalling }

pub fn compile(curve: Curve, minimum: u8) -> Table {
  claim never panics
  claim terminates
  claim is_sound(result, curve, minimum)

  held = curve.held_span(minimum)
  proof held_span_ends_on_the_rise(curve, minimum)
  aimed = aimed_segments(curve, minimum, held)
  table = Table { name: curve.name, segments: leveled_off(aimed) }
  proof compiled_table_is_sound(table, curve, minimum)
  table
}

fn aimed_segments(curve: Curve, minimum: u8, held: Span?) -> List<Segment> {
  proved require if held is some(span) { span.last >= curve.points[0].temperature }

  claim covers_every_temperature(result)

  points = points_after(curve, held)

  // There are at most 256 segments, since each starts at a different temperature.
  prove if points.size > 0 { points[0].temperature + points.size <= 256 } by {
    temperatures_spread_out(points, points.size - 1)
  }

  level_start(curve, minimum, held) + segments_from(points)
}

fn level_start(curve: Curve, minimum: u8, held: Span?) -> List<Segment> {
  first = curve.points[0]
  match held {
    some(span) if span.first > 0 => [level(0, 0), level(span.first, minimum)]
    some(_) => [level(0, minimum)]
    none if first.temperature > 0 => [level(0, first.duty().nearest_step())]
    none => []
  }
}

fn level(start: u8, duty: u8) -> Segment { Segment { start, base: duty, slope: 0 } }

fn points_after(curve: Curve, held: Span?) -> List<Point> {
  proved require if held is some(span) { span.last >= curve.points[0].temperature }

  match held {
    some(span) if span.last < 255 => points_from(curve, span.last + 1)
    some(_) => []
    none => curve.points
  }
}

// The rest of a curve, as though it had a point at this temperature.
fn points_from(curve: Curve, temperature: u8) -> List<Point> {
  proved require temperature >= curve.points[0].temperature

  claim temperatures_rise(result)
    and is_rest_of(result, curve)
    and result[0].temperature == temperature

  next = curve.points.find_where(point => point.temperature > temperature) else curve.points.size
  step = curve.duty_at(temperature).nearest_step()
  [Point { temperature, twentieths: steps_in_twentieths(step) }] + curve.points[next..]
}

// Each point starts a segment, so a slope's rounding error never carries past the next point.
fn segments_from(points: [Point]) -> List<Segment> {
  proved require temperatures_rise(points)

  List.filled_by(points.size, index => segment_from(points, index))
}

fn segment_from(points: [Point], index: Size) -> Segment {
  require index < points.size
  proved require temperatures_rise(points)

  start = points[index].temperature
  base = points[index].duty().nearest_step()
  slope = if points.get(index + 1) is some(next) { slope_toward(start, base, next) } else { 0 }
  Segment { start, base, slope }
}

// The nearest Q8.8 slope. It's off by at most 1/512 of a step for each degree, which adds up to
// less than half a step over any segment. The controller's rounding adds at most another half.
// That leaves no room to round the point's duty too, so it aims at the exact one. `errors_add_up`
// shows that a rounded base still leaves the error under a step.
fn slope_toward(start: u8, base: u8, to: Point) -> u16 {
  require start < to.temperature

  // A base that was rounded up may be above the next point already.
  rise = max(to.twentieths - steps_in_twentieths(base), 0)
  run = Int(to.temperature - start)
  divisor = twentieths_per_step * run
  u16((256 * rise + divisor / 2) / divisor)
}

// A segment that aims above the next one's base may pass it, and then the duty would fall. A lower
// slope can stray too far, as in 0=0% 225=4%, so a level segment takes over instead.
fn leveled_off(aimed: [Segment]) -> List<Segment> {
  proved require covers_every_temperature(aimed)

  claim covers_every_temperature(result) and are_leveled(aimed, result, 256)

  var segments = List<Segment>()
  for index, segment in aimed {
    spec done = start_of(aimed, index, 256)

    invariant if index == 0 {
      segments.size == 0
    } else {
      segments.size > 0 and segments[0].start == 0
    }

    invariant segments.size <= done
    invariant every later in 0..segments.size {
      segments[later].start < done
        and every earlier in 0..later { segments[earlier].start < segments[later].start }
    }

    invariant are_leveled(aimed, segments, done)

    segments.push(segment)
    if aimed.get(index + 1) is some(next) and first_past(segment, next) is some(start) {
      segments.push(level(start, next.base))
    }
  }

  segments
}

// The first temperature before the next segment at which this one is above that one's base.
fn first_past(segment: Segment, next: Segment) -> u8? {
  claim if result is some(first) { segment.start < first < next.start }
  claim every temperature: u8 {
    if segment.start < temperature < next.start {
      (segment.duty_at(temperature) > next.base) == (result is some(first) and first <= temperature)
    }
  }

  for degrees in Int(segment.start) + 1..Int(next.start) {
    if segment.duty_at(u8(degrees)) > next.base { return u8(degrees) }
  }

  none
}

pub proof fn minimum_only_changes_held_curves(curve: Curve, minimum: u8) {
  require every temperature: u8 { not is_held(curve.duty_at(temperature), minimum) }

  claim compile(curve, minimum) == compile(curve, 0)

  prove curve.held_span(minimum) is none by {
    if curve.held_span(minimum) is some(held) { prove is_held(curve.duty_at(held.first), minimum) }
  }

  prove curve.held_span(0) is none by {
    if curve.held_span(0) is some(held) { prove is_held(curve.duty_at(held.first), 0) }
  }
}

// From one whole step to another, a line takes just one segment. That starts at the lower step, has
// the nearest slope, and is never leveled off.
pub proof fn whole_steps_need_one_segment(from: Point, to: Point, low: u8, high: u8) {
  require from.temperature < to.temperature, low <= high
  require from.twentieths == 20 * low, to.twentieths == 20 * high

  spec run = to.temperature - from.temperature
  spec segment = segment_from([from, to], 0)
  claim segment.base == low and segment.slope == (256 * (high - low) + run / 2) / run
  claim first_past(segment, level(to.temperature, high)) is none

  prove segment.duty_at(to.temperature - 1) <= high
}
