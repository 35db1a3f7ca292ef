// What the controller does with its tables: how a temperature becomes a duty.

pub type Name = Text where 1 <= it.size <= 255

// The slope is unsigned Q8.8, so it counts 256ths of a duty step for each degree.
pub data Segment { start: u8, base: u8, slope: u16 }

// One sensor's segments. Each applies from its start until the next one's.
pub data Table { name: Name, segments: List<Segment> } where covers_every_temperature(segments)

pub fn covers_every_temperature(segments: [Segment]) -> Bool {
  1 <= segments.size <= 256 and segments[0].start == 0 and every later in 0..segments.size {
    every earlier in 0..later { segments[earlier].start < segments[later].start }
  }
}

// This isn't cut down to a byte, so that a table which goes past 255 can be caught.
pub fn Segment.duty_at(self, temperature: u8) -> Int {
  require @start <= temperature

  // It's the Q8.8 value of base + slope * degrees, rounded to the nearest step, with halves up.
  claim -128 < 256 * result - (256 * @base + @slope * (temperature - @start)) <= 128

  degrees = Int(temperature - @start)
  @base + (@slope * degrees + 128) / 256
}

// The last temperature at which a segment applies.
pub fn Table.end_of(self, index: Size) -> u8 {
  require index < @segments.size

  // The segments leave no gap, so the claim on `duty_at` covers every temperature.
  claim result + 1 == (@segments.get(index + 1).map(next => Int(next.start)) else 256)

  if index + 1 < @segments.size { @segments[index + 1].start - 1 } else { 255 }
}

pub fn Table.duty_at(self, temperature: u8) -> Int {
  claim every index, segment in @segments {
    if segment.start <= temperature <= @end_of(index) { result == segment.duty_at(temperature) }
  }

  var current = 0
  while current + 1 < @segments.size and @segments[current + 1].start <= temperature {
    current += 1
  }

  @segments[current].duty_at(temperature)
}

// The fan's duty, given one reading for each sensor.
pub fn fan_duty(tables: [Table], readings: [u8]) -> Int {
  require tables.size > 0, readings.size == tables.size

  // It's the highest duty that any sensor asks for.
  claim every sensor, table in tables { table.duty_at(readings[sensor]) <= result }
  claim any sensor, table in tables { table.duty_at(readings[sensor]) == result }

  var highest = tables[0].duty_at(readings[0])
  for sensor in 1..tables.size {
    highest = max(highest, tables[sensor].duty_at(readings[sensor]))
  }

  highest
}

// The decoder is proved to accept every Table, so the type mustn't ask for more than README.md
// does.
pub proof fn rising_segments_make_a_table(name: Text, segments: List<Segment>) {
  require 1 <= name.size <= 255, 1 <= segments.size <= 256
  require segments[0].start == 0, start_in_turn(segments)

  claim any table: Table { table.name == name and table.segments == segments }

  starts_are_in_order(segments, segments.size)
  spec made = Table { name, segments }
  prove made.name == name and made.segments == segments
}

spec fn start_in_turn(segments: [Segment]) -> Bool {
  every next in 1..segments.size { segments[next - 1].start < segments[next].start }
}

proof fn starts_are_in_order(segments: [Segment], count: Size) {
  require start_in_turn(segments), count <= segments.size

  claim every later in 0..count {
    every earlier in 0..later { segments[earlier].start < segments[later].start }
  }

  if count > 0 { starts_are_in_order(segments, count - 1) }
}
