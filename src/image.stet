// The controller's binary format, which README.md lays out.
import crc
import cursor { Cursor }
import ./controller { Name, Segment, Table, covers_every_temperature }

const magic = "FAN1"
const checksum_size = 4

// The count of sensors is stored in one byte.
pub const max_sensors = 255

pub table Damage | message: Str {
  not_an_image   | "it isn't a fan controller image"
  bad_checksum   | "its checksum is wrong, so it's damaged or cut short"
  no_sensors     | "it has no sensors"
  truncated      | "it ends before its last sensor does"
  bad_name       | "a sensor's name is empty or isn't UTF-8"
  bad_starts     | "a sensor's segments don't start at 0 and rise from there"
  extra_bytes    | "it has extra bytes after its last sensor"
}

pub fn encode(tables: [Table]) -> List<u8> {
  require 1 <= tables.size <= max_sensors

  var bytes = copy magic.bytes
  bytes.push(u8(tables.size))
  for table in tables { put_table(edit bytes, table) }
  bytes.put_le32(crc.crc32(0, bytes))
  bytes
}

fn put_table(edit bytes: List<u8>, table: Table) {
  bytes.push(u8(table.name.size))
  bytes.extend(table.name)
  bytes.put_le16(u16(table.segments.size))
  for segment in table.segments {
    bytes.extend([segment.start, segment.base])
    bytes.put_le16(segment.slope)
  }
}

pub fn decode(bytes: [u8]) -> List<Table> fails Damage {
  claim never panics
  claim if succeeds { 1 <= result.size <= max_sensors }

  if not bytes.starts_with(magic) { fail Damage.not_an_image }
  if bytes.size < magic.size + checksum_size { fail Damage.bad_checksum }
  end = bytes.size - checksum_size
  if bytes.le32(end) != crc.crc32(0, bytes[..end]) { fail Damage.bad_checksum }

  read_tables(bytes[magic.size..end]) catch cursor.Error(_) { fail Damage.truncated }
}

fn read_tables(body: [u8]) -> List<Table> {
  var input = cursor.new(body), tables = List<Table>()
  count = input.u8()
  if count == 0 { fail Damage.no_sensors }
  for _ in 0..count { tables.push(read_table(edit input)) }
  if not input.is_at_end() { fail Damage.extra_bytes }
  tables
}

fn read_table(edit input: Cursor) -> Table {
  name_size = input.u8()
  text = input.bytes(name_size).utf8() else fail Damage.bad_name
  name = Name.of(text) else fail Damage.bad_name

  count = input.le16()
  var segments = List<Segment>()
  for _ in 0..count {
    segments.push(Segment { start: input.u8(), base: input.u8(), slope: input.le16() })
  }

  if not covers_every_temperature(segments) { fail Damage.bad_starts }
  Table { name, segments }
}
