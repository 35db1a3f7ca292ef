// The controller's binary format, which README.md lays out.
import crc
import cursor { Cursor }
import ./controller { Name, Segment, Table, covers_every_temperature }

pub const magic = "FAN1"
const checksum_size = 4

// The count of sensors is stored in one byte.
pub const max_sensors = 255

// The longest name and the most segments, each after its count.
const max_table_size = 1 + 255 + 2 + 256 * 4
pub const max_size = magic.size + 1 + max_sensors * max_table_size + checksum_size

pub table Damage | message: Str {
  not_an_image   | "it isn't a fan controller image"
  bad_checksum   | "its checksum is wrong, so it's damaged or cut short"
  no_sensors     | "it has no sensors"
  truncated      | "it ends before its last sensor does"
  bad_name       | "a sensor's name is empty or isn't UTF-8"
  bad_starts     | "a sensor's segments don't start at 0 and rise from there"
  extra_bytes    | "it has extra bytes after its last sensor"
}

pub fn encode(tables: [Table]) -> List<u8> {
  require 1 <= tables.size <= max_sensors

  claim never panics
  claim is_image_of(result, tables)
  claim result.size <= max_size by { no_image_is_larger(result, tables) }

  var bytes = copy magic.bytes
  bytes.push(u8(tables.size))
  for done, table in tables {
    invariant bytes == magic.bytes + [u8(tables.size)] + tables[..done].flat_map(table_bytes)

    put_table(edit bytes, table)
  }

  bytes.put_le32(crc.crc32(0, bytes))
  bytes
}

fn put_table(edit bytes: List<u8>, table: Table) {
  claim bytes == old bytes + table_bytes(table)

  bytes.push(u8(table.name.size))
  bytes.extend(table.name)
  bytes.put_le16(u16(table.segments.size))
  for done, segment in table.segments {
    invariant bytes
      == old bytes
        + name_bytes(table.name)
        + two_bytes(table.segments.size)
        + table.segments[..done].flat_map(segment_bytes)

    bytes.extend([segment.start, segment.base])
    bytes.put_le16(segment.slope)
  }
}

pub fn decode(bytes: [u8]) -> List<Table> fails Damage {
  claim never panics
  claim if succeeds { 1 <= result.size <= max_sensors }

  // It accepts every image, and nothing else.
  claim if succeeds { is_image_of(bytes, result) }
  claim every tables: List<Table> {
    if is_image_of(bytes, tables) { succeeds and result == tables }
  }

  if not bytes.starts_with(magic) { fail Damage.not_an_image }
  if bytes.size < magic.size + checksum_size { fail Damage.bad_checksum }
  end = bytes.size - checksum_size
  if bytes.le32(end) != crc.crc32(0, bytes[..end]) { fail Damage.bad_checksum }

  read_tables(bytes[magic.size..end]) catch cursor.Error(_) { fail Damage.truncated }
}

fn read_tables(body: [u8]) -> List<Table> {
  claim if succeeds { is_body_of(body, result) }
  claim every tables: List<Table> {
    if is_body_of(body, tables) { succeeds and result == tables }
  }

  var input = cursor.new(body), found = List<Table>()
  count = input.u8()
  if count == 0 { fail Damage.no_sensors }
  for done in 0..count {
    invariant found.size == done and body == [count] + found.flat_map(table_bytes) + input.rest
    invariant every tables: List<Table> {
      if is_body_of(body, tables) {
        count == tables.size
          and found == tables[..done]
          and input.rest == tables[done..].flat_map(table_bytes)
      }
    }

    found.push(read_table(edit input))
  }

  if not input.is_at_end() { fail Damage.extra_bytes }
  found
}

fn read_table(edit input: Cursor) -> Table {
  claim if succeeds { old input.rest == table_bytes(result) + input.rest }
  claim every table: Table {
    if (old input.rest).starts_with(table_bytes(table)) {
      succeeds and result == table and old input.rest == table_bytes(table) + input.rest
    }
  }

  name = read_name(edit input)
  segments = read_segments(edit input)
  if not covers_every_temperature(segments) { fail Damage.bad_starts }
  Table { name, segments }
}

fn read_name(edit input: Cursor) -> Name {
  claim if succeeds { old input.rest == name_bytes(result) + input.rest }
  claim every name: Name {
    if (old input.rest).starts_with(name_bytes(name)) {
      succeeds and result == name and old input.rest == name_bytes(name) + input.rest
    }
  }

  size = input.u8()
  text = input.bytes(size).utf8() else fail Damage.bad_name
  Name.of(text) else fail Damage.bad_name
}

fn read_segments(edit input: Cursor) -> List<Segment> {
  claim if succeeds { old input.rest == segments_bytes(result) + input.rest }
  claim every segments: List<Segment> {
    if segments.size <= 256 and (old input.rest).starts_with(segments_bytes(segments)) {
      succeeds and result == segments and old input.rest == segments_bytes(segments) + input.rest
    }
  }

  count = input.le16()
  var found = List<Segment>()
  for done in 0..count {
    invariant old input.rest == two_bytes(count) + found.flat_map(segment_bytes) + input.rest
    invariant every segments: List<Segment> {
      if segments.size <= 256 and (old input.rest).starts_with(segments_bytes(segments)) {
        count == segments.size
          and found == segments[..done]
          and old input.rest
            == two_bytes(count) + segments[..done].flat_map(segment_bytes) + input.rest
      }
    }

    found.push(read_segment(edit input))
  }

  found
}

fn read_segment(edit input: Cursor) -> Segment {
  claim if succeeds { old input.rest == segment_bytes(result) + input.rest }
  claim every segment: Segment {
    if (old input.rest).starts_with(segment_bytes(segment)) {
      succeeds and result == segment and old input.rest == segment_bytes(segment) + input.rest
    }
  }

  Segment { start: input.u8(), base: input.u8(), slope: input.le16() }
}

pub proof fn decoding_undoes_encoding(tables: List<Table>) {
  require 1 <= tables.size <= max_sensors

  claim decode(encode(tables)) == tables
}

pub proof fn no_image_is_larger(bytes: [u8], tables: [Table]) {
  require is_image_of(bytes, tables)

  claim bytes.size <= max_size

  size_of_tables(tables)
}

proof fn size_of_tables(tables: [Table]) {
  claim tables.flat_map(table_bytes).size <= tables.size * max_table_size

  if tables.size > 0 {
    size_of_segments(tables[0].segments)
    size_of_tables(tables[1..])
  }
}

proof fn size_of_segments(segments: [Segment]) {
  claim segments.flat_map(segment_bytes).size == segments.size * 4

  if segments.size > 0 { size_of_segments(segments[1..]) }
}

// The format, as the proofs see it. It shares no constant with the code that it judges.

pub spec fn is_image_of(bytes: [u8], tables: [Table]) -> Bool {
  end = bytes.size - 4
  end >= 4
    and bytes.starts_with("FAN1")
    and is_body_of(bytes[4..end], tables)
    and bytes.le32(end) == crc.crc32_of(0, bytes[..end])
}

spec fn is_body_of(body: [u8], tables: [Table]) -> Bool {
  1 <= tables.size <= 255 and body == [u8(tables.size)] + tables.flat_map(table_bytes)
}

spec fn table_bytes(table: Table) -> List<u8> {
  name_bytes(table.name) + segments_bytes(table.segments)
}

spec fn name_bytes(name: Name) -> List<u8> { [u8(name.size)] + name.bytes }

spec fn segments_bytes(segments: [Segment]) -> List<u8> {
  two_bytes(segments.size) + segments.flat_map(segment_bytes)
}

spec fn segment_bytes(segment: Segment) -> List<u8> {
  [segment.start, segment.base] + two_bytes(segment.slope)
}

spec fn two_bytes(number: Int) -> List<u8> { [u8.wrap(number), u8.wrap(number / 256)] }
