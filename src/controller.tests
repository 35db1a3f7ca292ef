import ./helpers { table_of }

test "a slope is in 256ths of a step, and a half rounds up" {
  one_and_a_half = Segment { start: 10, base: 20, slope: 0x0180 }
  expect one_and_a_half.duty_at(10) == 20
  expect one_and_a_half.duty_at(11) == 22
  expect one_and_a_half.duty_at(12) == 23
  expect Segment { start: 0, base: 0, slope: 1 }.duty_at(127) == 0
  expect Segment { start: 0, base: 0, slope: 1 }.duty_at(128) == 1
}

test "a duty past 255 doesn't wrap" {
  expect Segment { start: 0, base: 255, slope: 0xffff }.duty_at(255) == 65_534
}

test "a segment applies from its start until the next one's" {
  cpu = table_of([(0, 5, 0), (40, 10, 256), (255, 250, 0)])
  expect cpu.duty_at(0) == 5 and cpu.duty_at(39) == 5
  expect cpu.duty_at(40) == 10 and cpu.duty_at(254) == 224
  expect cpu.duty_at(255) == 250
  expect cpu.end_of(0) == 39 and cpu.end_of(1) == 254 and cpu.end_of(2) == 255
}

test "the fan takes the highest duty that any sensor asks for" {
  tables = [table_of([(0, 0, 256)]), table_of([(0, 50, 128)])]
  expect fan_duty(tables, [20, 20]) == 60
  expect fan_duty(tables, [200, 200]) == 200
  expect fan_duty(tables, [90, 20]) == 90
}
