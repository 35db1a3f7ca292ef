// What a sensor's table has to do, for the claims of the compiler and the checker.
import ./controller { Table }
import ./curves { Curve, ExactDuty }

pub spec fn never_falls(table: Table) -> Bool {
  every temperature: u8 {
    if temperature > 0 { table.duty_at(temperature - 1) <= table.duty_at(temperature) }
  }
}

pub spec fn fits_in_a_byte(table: Table) -> Bool {
  every temperature: u8 { 0 <= table.duty_at(temperature) <= 255 }
}

pub spec fn is_at_least(exact: ExactDuty, duty: Int) -> Bool {
  exact.numerator >= duty * exact.denominator
}

pub spec fn is_at_most(exact: ExactDuty, duty: Int) -> Bool {
  exact.numerator <= duty * exact.denominator
}

pub spec fn is_within_one_step(duty: Int, exact: ExactDuty) -> Bool {
  is_at_least(exact, duty - 1) and is_at_most(exact, duty + 1)
}

pub spec fn follows(table: Table, curve: Curve) -> Bool {
  every temperature: u8 {
    is_within_one_step(table.duty_at(temperature), curve.duty_at(temperature))
  }
}

pub spec fn is_sound(table: Table, curve: Curve) -> Bool {
  never_falls(table) and fits_in_a_byte(table) and follows(table, curve)
}
