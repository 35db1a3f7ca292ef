import ./helpers { table_from_any, table_of }

fn with_checksum(body: [u8]) -> List<u8> {
  var bytes = concat(["FAN1", body])
  bytes.put_le32(crc.crc32(0, bytes))
  bytes
}

fn sample() -> List<u8> { encode([table_of([(0, 40, 0), (30, 40, 0x0280)])]) }

test "the format, worked by hand" {
  body: List<u8> = [1, 3, 'c', 'p', 'u', 2, 0, 0, 40, 0, 0, 30, 40, 0x80, 0x02]

  // The checksum is from zlib.
  expect sample() == concat(["FAN1", body, u32(0x6a3fff76).le_bytes()])
}

test "decoding undoes encoding" (first: Name, more: List<(Name, List<Segment>)>) {
  var tables: List<Table> = [Table { ..table_of([(0, 1, 2)]), name: first }]
  for (name, drawn) in more.first_items(max_sensors - 1) {
    tables.push(table_from_any(name, drawn))
  }

  expect decode(encode(tables)) == tables
}

test "the longest name and the most segments fit" {
  segments = List.filled_by(256, start => Segment { start: u8(start), base: 255, slope: 0xffff })
  tables = [Table { name: "n".repeat(255), segments }]
  expect decode(encode(tables)) == tables
}

test "an image with any bit flipped, or cut short anywhere, is refused" {
  for at in 0..sample().size {
    damage: Damage = if at < 4 { :not_an_image } else { :bad_checksum }
    expect refusal(sample()[..at]) == damage
    for bit in 0..8 {
      var bytes = sample()
      bytes[at] ^= u8(1) << bit
      expect refusal(bytes) == damage
    }
  }
}

fn refusal(bytes: [u8]) -> Damage? {
  _ = decode(bytes) catch damage { return damage }
  none
}

test "a right checksum doesn't excuse a wrong layout" {
  expect refusal(with_checksum([1, 1, 'a', 1, 0, 0, 9, 0, 0])) is none
  expect refusal(with_checksum([])) == :truncated
  expect refusal(with_checksum([0])) == :no_sensors
  expect refusal(with_checksum([2, 1, 'a', 1, 0, 0, 9, 0, 0])) == :truncated
  expect refusal(with_checksum([1, 1, 'a', 0xff, 0xff, 0, 9, 0, 0])) == :truncated
  expect refusal(with_checksum([1, 0, 1, 0, 0, 9, 0, 0])) == :bad_name
  expect refusal(with_checksum([1, 1, 0xff, 1, 0, 0, 9, 0, 0])) == :bad_name
  expect refusal(with_checksum([1, 1, 'a', 0, 0])) == :bad_starts
  expect refusal(with_checksum([1, 1, 'a', 1, 0, 5, 9, 0, 0])) == :bad_starts
  expect refusal(with_checksum([1, 1, 'a', 2, 0, 0, 9, 0, 0, 0, 9, 0, 0])) == :bad_starts
  expect refusal(with_checksum([1, 1, 'a', 1, 0, 0, 9, 0, 0, 7])) == :extra_bytes
}

test "whatever is accepted encodes to the same bytes" (position: u8, byte: u8) {
  var body = copy sample()[4..sample().size - 4]
  body[position % body.size] = byte
  tables = decode(with_checksum(body)) catch _ { return }
  expect encode(tables) == with_checksum(body)
}
