// A sensor's fan curve, as its builder meant it: straight lines between points, with no rounding.
import ./names { AllowedName, is_allowed }

// A duty as it was written, in twentieths of a step. That's exact for percentages too, since 1% of
// 255 is 51 twentieths.
pub type Twentieths = Int where 0 <= it <= 20 * 255

// Claims and spec functions write these numbers out, so that they'd catch a wrong one here.
pub const twentieths_per_step = 20
pub const twentieths_per_percent = 51

pub data Point { temperature: u8, twentieths: Twentieths }

pub data Curve { name: AllowedName, points: List<Point> } where points.size > 0, is_in_order(points)

// A duty that may lie between two steps.
pub data ExactDuty { numerator: Int, denominator: Int } where denominator > 0

// Some temperatures in a row, with both ends included.
pub data Span { first: u8, last: u8 } where first <= last

pub fn steps_in_twentieths(steps: u8) -> Twentieths { twentieths_per_step * Int(steps) }

pub fn Point.duty(self) -> ExactDuty {
  claim result.denominator == 20 and is_duty_of(result, self)

  ExactDuty { numerator: @twentieths, denominator: twentieths_per_step }
}

// Halves are rounded up.
pub spec fn is_nearest(duty: Int, exact: ExactDuty) -> Bool {
  -exact.denominator < 2 * (duty * exact.denominator - exact.numerator) <= exact.denominator
}

pub fn ExactDuty.nearest_step(self) -> u8 {
  require 0 <= @numerator <= 255 * @denominator, @denominator <= twentieths_per_step * 255

  claim is_nearest(result, self)
  claim every duty: u8 {
    if @numerator <= duty * @denominator { result <= duty }
  }

  u8((2 * @numerator + @denominator) / (2 * @denominator))
}

// Whether the temperatures rise, and the duties never fall.
pub fn is_in_order(points: [Point]) -> Bool {
  every later in 0..points.size {
    every earlier in 0..later {
      points[earlier].temperature < points[later].temperature
        and points[earlier].twentieths <= points[later].twentieths
    }
  }
}

spec fn is_duty_of(exact: ExactDuty, point: Point) -> Bool {
  20 * exact.numerator == point.twentieths * exact.denominator
}

// Whether this is the mean of the two duties, weighted by how near the temperature is to each.
pub spec fn is_on_line(exact: ExactDuty, from: Point, to: Point, temperature: Int) -> Bool {
  exact.denominator == 20 * (to.temperature - from.temperature)
    and exact.numerator
      == from.twentieths * (to.temperature - temperature)
        + to.twentieths * (temperature - from.temperature)
}

pub fn Curve.duty_at(self, temperature: u8) -> ExactDuty {
  claim 0 <= result.numerator <= 255 * result.denominator and result.denominator <= 20 * 255
  claim every point in @points {
    if point.temperature == temperature { is_duty_of(result, point) }
  }

  claim every point in @points {
    if point.temperature > temperature {
      20 * result.numerator <= point.twentieths * result.denominator
    }
  }

  // It's level below its first point, and from its last one on.
  claim if temperature < @points[0].temperature { is_duty_of(result, @points[0]) }
  claim if temperature >= @points[@points.size - 1].temperature {
    is_duty_of(result, @points[@points.size - 1])
  }

  claim every next in 1..@points.size {
    if @points[next - 1].temperature <= temperature < @points[next].temperature {
      is_on_line(result, @points[next - 1], @points[next], temperature)
    }
  }

  next = @points.find_where(point => point.temperature > temperature) else @points.size
  if next == 0 { return @points[0].duty() }

  from = @points[next - 1]
  to = @points.get(next) else return from.duty()
  run = Int(to.temperature - from.temperature)
  rise = to.twentieths - from.twentieths
  ExactDuty {
    numerator: from.twentieths * run + rise * (temperature - from.temperature),
    denominator: twentieths_per_step * run,
  }
}

// A sensor is held at the minimum where its curve is above 0 and below that.
pub spec fn is_held(exact: ExactDuty, minimum: Int) -> Bool {
  0 < exact.numerator < minimum * exact.denominator
}

// A curve never falls, so the temperatures at which it's held are all in a row.
pub fn Curve.held_span(self, minimum: u8) -> Span? {
  claim every temperature: u8 {
    is_held(@duty_at(temperature), minimum)
      == (result is some(span) and span.first <= temperature <= span.last)
  }

  var held: Span? = none
  for degrees in 0..256 {
    invariant if held is some(span) { span.last == degrees - 1 }
    invariant every cooler: u8 {
      if cooler < degrees {
        is_held(@duty_at(cooler), minimum) == (held is some(span) and span.first <= cooler)
      }
    }

    temperature = u8(degrees)
    exact = @duty_at(temperature)
    proof curve_never_falls(self, temperature, minimum)
    if exact.numerator >= minimum * exact.denominator { break }
    if exact.numerator > 0 {
      held = Span { first: held?.first else temperature, last: temperature }
    }
  }

  held
}

// Once a curve is above 0, or has reached a duty, it stays so.
pub proof fn curve_never_falls(curve: Curve, temperature: u8, duty: u8) {
  claim every hotter: u8 {
    if temperature <= hotter {
      keeps_up(curve.duty_at(temperature), curve.duty_at(hotter), duty)
    }
  } by {
    never_falls_to(curve, temperature, hotter, duty)
  }

  claim every cooler: u8 {
    if cooler <= temperature {
      keeps_up(curve.duty_at(cooler), curve.duty_at(temperature), duty)
    }
  }
}

spec fn keeps_up(earlier: ExactDuty, later: ExactDuty, duty: Int) -> Bool {
  (earlier.numerator <= 0 or later.numerator > 0)
    and (earlier.numerator < duty * earlier.denominator
      or later.numerator >= duty * later.denominator)
}

proof fn never_falls_to(curve: Curve, cooler: u8, hotter: u8, duty: u8) {
  require cooler <= hotter

  claim keeps_up(curve.duty_at(cooler), curve.duty_at(hotter), duty)

  if cooler < hotter {
    never_falls_to(curve, cooler, hotter - 1, duty)
    next_degree_keeps_up(curve, hotter - 1, duty)
  }
}

proof fn next_degree_keeps_up(curve: Curve, temperature: u8, duty: u8) {
  require temperature < 255

  claim keeps_up(curve.duty_at(temperature), curve.duty_at(temperature + 1), duty)

  spec next =
    curve.points.find_where(point => point.temperature > temperature) else curve.points.size
  spec here = curve.duty_at(temperature)
  spec there = curve.duty_at(temperature + 1)
  if next < curve.points.size and curve.points[next].temperature == temperature + 1 {
    // The next degree is a point, and the line up to it never passes its duty.
    prove is_duty_of(there, curve.points[next])
    prove if here.numerator >= duty * here.denominator {
      curve.points[next].twentieths >= 20 * duty
    }
  } else {
    // Both are on the same line.
    prove here.denominator == there.denominator and here.numerator <= there.numerator
  }
}

// The parser is proved to accept every Curve, so the type mustn't ask for more than README.md does.
pub proof fn rising_points_make_a_curve(name: Text, points: List<Point>) {
  require 1 <= name.size <= 255, is_allowed(name), points.size > 0, rise_in_turn(points)

  claim any curve: Curve { curve.name == name and curve.points == points }

  points_are_in_order(points, points.size)
  spec made = Curve { name, points }
  prove made.name == name and made.points == points
}

spec fn rise_in_turn(points: [Point]) -> Bool {
  every next in 1..points.size {
    points[next - 1].temperature < points[next].temperature
      and points[next - 1].twentieths <= points[next].twentieths
  }
}

proof fn points_are_in_order(points: [Point], count: Size) {
  require rise_in_turn(points), count <= points.size

  claim is_in_order(points[..count])

  if count > 0 { points_are_in_order(points, count - 1) }
}
