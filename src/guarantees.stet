// What a sensor's table has to do, and what follows for the fan when every table does it.
import ./controller { Table, fan_duty }
import ./curves { Curve, ExactDuty, is_held, is_nearest }

pub spec fn never_falls(table: Table) -> Bool {
  every temperature: u8 {
    if temperature > 0 { table.duty_at(temperature - 1) <= table.duty_at(temperature) }
  }
}

pub spec fn fits_in_a_byte(table: Table) -> Bool {
  every temperature: u8 { 0 <= table.duty_at(temperature) <= 255 }
}

// All that can be asked of a table without its curve.
pub spec fn is_safe(table: Table) -> Bool { never_falls(table) and fits_in_a_byte(table) }

pub spec fn has_one_table_per_sensor(tables: [Table]) -> Bool {
  every one in 0..tables.size {
    every other in 0..tables.size {
      if tables[one].name == tables[other].name { one == other }
    }
  }
}

// All that can be asked of an image without its curves.
pub spec fn are_safe(tables: [Table], minimum: u8) -> Bool {
  has_one_table_per_sensor(tables)
    and every table in tables { is_safe(table) and never_stalls(table, minimum) }
}

// At such a duty, a fan is powered but may not turn.
pub spec fn is_stalling(duty: Int, minimum: Int) -> Bool { duty != 0 and duty < minimum }

pub spec fn never_stalls(table: Table, minimum: u8) -> Bool {
  every temperature: u8 { not is_stalling(table.duty_at(temperature), minimum) }
}

pub spec fn is_at_least(exact: ExactDuty, duty: Int) -> Bool {
  exact.numerator >= duty * exact.denominator
}

pub spec fn is_at_most(exact: ExactDuty, duty: Int) -> Bool {
  exact.numerator <= duty * exact.denominator
}

pub spec fn is_within_one_step(duty: Int, exact: ExactDuty) -> Bool {
  is_at_least(exact, duty - 1) and is_at_most(exact, duty + 1)
}

// Whether a sensor may ask for this duty, where its curve has that exact value.
pub spec fn is_accurate(duty: Int, exact: ExactDuty, minimum: u8) -> Bool {
  if exact.numerator == 0 {
    duty == 0
  } else if is_held(exact, minimum) {
    duty == minimum
  } else {
    is_within_one_step(duty, exact)
  }
}

pub spec fn follows(table: Table, curve: Curve, minimum: u8) -> Bool {
  every temperature: u8 {
    is_accurate(table.duty_at(temperature), curve.duty_at(temperature), minimum)
  }
}

// A point that's a whole step is met exactly, unless it's held.
pub spec fn meets_points(table: Table, curve: Curve, minimum: u8) -> Bool {
  every point in curve.points {
    is_held(point.duty(), minimum) or is_nearest(table.duty_at(point.temperature), point.duty())
  }
}

// The name is what says which sensor a table is for.
pub spec fn is_sound(table: Table, curve: Curve, minimum: u8) -> Bool {
  table.name == curve.name
    and is_safe(table)
    and never_stalls(table, minimum)
    and follows(table, curve, minimum)
    and meets_points(table, curve, minimum)
}

pub spec fn are_sound(tables: [Table], curves: [Curve], minimum: u8) -> Bool {
  tables.size == curves.size
    and every sensor in 0..tables.size { is_sound(tables[sensor], curves[sensor], minimum) }
}

// A fan that's meant to be off or at full speed really is, whatever its minimum.
pub proof fn off_and_full_speed_are_exact(table: Table, curve: Curve, minimum: u8) {
  require is_sound(table, curve, minimum)

  claim every point in curve.points {
    (point.twentieths != 0 or table.duty_at(point.temperature) == 0)
      and (point.twentieths != 20 * 255 or table.duty_at(point.temperature) == 255)
  }
}

// The sensors needn't read the same temperature, here or in the next two lemmas.
pub proof fn heat_never_slows_the_fan(tables: [Table], cooler: [u8], hotter: [u8]) {
  require tables.size > 0, cooler.size == tables.size, hotter.size == tables.size
  require every table in tables { never_falls(table) }
  require every sensor in 0..tables.size { cooler[sensor] <= hotter[sensor] }

  claim fan_duty(tables, cooler) <= fan_duty(tables, hotter)

  prove every sensor, table in tables {
    table.duty_at(cooler[sensor]) <= table.duty_at(hotter[sensor])
  } by {
    never_falls_between(table, cooler[sensor], hotter[sensor])
  }
}

pub proof fn fan_is_off_or_turning(tables: [Table], minimum: u8, readings: [u8]) {
  require tables.size > 0, readings.size == tables.size, are_safe(tables, minimum)

  claim fan_duty(tables, readings) == 0 or fan_duty(tables, readings) >= minimum
}

// The minimum is part of every curve.
spec fn wanted(curve: Curve, minimum: u8, temperature: u8) -> ExactDuty {
  exact = curve.duty_at(temperature)
  if is_held(exact, minimum) { ExactDuty { numerator: minimum, denominator: 1 } } else { exact }
}

pub proof fn fan_follows_the_highest_curve(
  tables: [Table],
  curves: [Curve],
  minimum: u8,
  readings: [u8],
) {
  require tables.size > 0, readings.size == tables.size, are_sound(tables, curves, minimum)

  spec duty = fan_duty(tables, readings)
  claim 0 <= duty <= 255

  // No curve is more than a step above the fan, and the highest is no more than a step below it.
  claim every sensor, curve in curves {
    is_at_most(wanted(curve, minimum, readings[sensor]), duty + 1)
  }

  claim any sensor, curve in curves {
    is_at_least(wanted(curve, minimum, readings[sensor]), duty - 1)
  }
}

proof fn never_falls_between(table: Table, cooler: u8, hotter: u8) {
  require never_falls(table), cooler <= hotter

  claim table.duty_at(cooler) <= table.duty_at(hotter)

  if cooler < hotter { never_falls_between(table, cooler, hotter - 1) }
}
