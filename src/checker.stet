// The checks that stand between the compiler and the disk.
import ./controller { Table }
import ./curves { Curve, steps_in_twentieths }
import ./guarantees { are_safe, are_sound, follows, is_safe, meets_points, never_stalls }
import ./image
import ./names { shown }

// Only `approve` makes one, and `output.write_image` takes nothing else.
pub sealed Checked

pub type Rejection =
  | falls(Place)
  | too_high(Place)
  | stalls(Place, duty: Int, minimum: u8)
  | strays(Place)
  | misses(Place, expected: u8)
  | repeated_name(Text)
  | wrong_sensors
  | wrong_name(expected: Text, found: Text)
  | decodes_differently

pub data Place { sensor: Text, temperature: u8 }

pub fn Rejection.message(self) -> Text {
  match self {
    :falls(at) => "the duty of {shown(at.sensor)} falls at temperature {at.temperature}"
    :too_high(at) => "the duty of {shown(at.sensor)} goes past 255 at temperature {at.temperature}"
    :stalls(at, duty, minimum) =>
      "the duty of {shown(at.sensor)} is {duty} at temperature {at.temperature}, "
        + "which is below the minimum of {minimum}"
    :strays(at) =>
      "the duty of {shown(at.sensor)} is over a step from its curve at temperature {at.temperature}"
    :misses(at, expected) =>
      "the duty of {shown(at.sensor)} isn't {expected} at temperature {at.temperature}"
    :repeated_name(name) => "{shown(name)} has more than one table"
    :wrong_sensors => "there isn't one table for each curve"
    :wrong_name(expected, found) => "the table for {shown(expected)} is named {shown(found)}"
    :decodes_differently => "the image doesn't decode to the segments that were compiled"
  }
}

pub fn approve(curves: [Curve], minimum: u8, tables: [Table], bytes: [u8]) -> Checked<List<u8>>
    fails Rejection {
  claim succeeds == (decodes_to(bytes, tables) and are_sound(tables, curves, minimum))
  claim if succeeds { contents(result) == bytes }

  decoded = image.decode(bytes) catch _ { fail Rejection.decodes_differently }
  if decoded != tables { fail Rejection.decodes_differently }
  if tables.size != curves.size { fail Rejection.wrong_sensors }
  for sensor, table in tables {
    curve = curves[sensor]
    if table.name != curve.name { fail Rejection.wrong_name(curve.name, table.name) }
    check_duties(table)
    check_minimum(table, minimum)
    check_accuracy(table, curve, minimum)
    check_points(table, curve, minimum)
  }

  Checked(copy bytes)
}

// The checks that need no curve, and so can be made on any image.
pub fn check_safety(tables: [Table], minimum: u8) fails Rejection {
  claim succeeds == are_safe(tables, minimum)

  // A fault in any table's duties is reported ahead of a repeated name, and both ahead of a stall.
  for table in tables { check_duties(table) }
  for sensor, table in tables {
    if tables[..sensor].any(earlier => earlier.name == table.name) {
      fail Rejection.repeated_name(table.name)
    }
  }

  for table in tables { check_minimum(table, minimum) }
}

fn check_duties(table: Table) fails Rejection {
  claim succeeds == is_safe(table)

  for degrees in 0..256 {
    temperature = u8(degrees)
    duty = table.duty_at(temperature)
    if duty > 255 {
      fail Rejection.too_high(Place { sensor: table.name, temperature })
    }

    if temperature > 0 and duty < table.duty_at(temperature - 1) {
      fail Rejection.falls(Place { sensor: table.name, temperature })
    }
  }
}

fn check_minimum(table: Table, minimum: u8) fails Rejection {
  claim succeeds == never_stalls(table, minimum)

  if minimum == 0 { return }
  for degrees in 0..256 {
    temperature = u8(degrees)
    duty = table.duty_at(temperature)
    if 0 < duty < minimum {
      fail Rejection.stalls(Place { sensor: table.name, temperature }, duty, minimum)
    }
  }
}

fn check_accuracy(table: Table, curve: Curve, minimum: u8) fails Rejection {
  claim succeeds == follows(table, curve, minimum)

  for degrees in 0..256 {
    temperature = u8(degrees)
    exact = curve.duty_at(temperature)
    error = table.duty_at(temperature) * exact.denominator - exact.numerator
    if 0 < exact.numerator < minimum * exact.denominator {
      check_exactly(table, temperature, minimum)
    } else if error.abs() > exact.denominator {
      fail Rejection.strays(Place { sensor: table.name, temperature })
    } else if exact.numerator == 0 {
      check_exactly(table, temperature, 0)
    }
  }
}

fn check_points(table: Table, curve: Curve, minimum: u8) fails Rejection {
  claim succeeds == meets_points(table, curve, minimum)

  for point in curve.points {
    if point.twentieths == 0 or point.twentieths >= steps_in_twentieths(minimum) {
      check_exactly(table, point.temperature, point.duty().nearest_step())
    }
  }
}

fn check_exactly(table: Table, temperature: u8, expected: u8) fails Rejection {
  if table.duty_at(temperature) != expected {
    fail Rejection.misses(Place { sensor: table.name, temperature }, expected)
  }
}

pub fn contents(checked: Checked<List<u8>>) -> [u8] { reveal checked }

pub spec fn decodes_to(bytes: [u8], tables: [Table]) -> Bool {
  image.decode(bytes) returns decoded and decoded == tables
}
