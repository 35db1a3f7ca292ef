// What the real main's `decode` refuses, and which fault it reports. For --minimum, see
// minimum.tests.
import codec
import server/scenarios { CommandResult, run_command, write_file }
import ./controller { Table }
import ./helpers { level_table, table_of }
import ./image
import ./main { failure, with_tool }
import ./review

test "decode refuses what isn't a whole image" with scenarios {
  with_tool(() => {
    write_file("short.bin", image.encode([table_of([(0, 9, 0)])])[..15])
    expect run_command("decode short.bin{each("", " --duties")}")
      == failure(1, "short.bin: its checksum is wrong, so it's damaged or cut short")
    expect run_command("decode case.txt") == failure(1, "case.txt: it isn't a fan controller image")
    expect run_command("decode none") == failure(2, "\"none\": no such file or folder")
  })
}

test "decode lists no duties of an image with one bit flipped" with scenarios {
  // This is the image for a base of 21, with 20 in its place.
  bytes = codec.from_hex("46414e31010363707502000014000014780000570c0775") else panic("it's hex")
  with_tool(() => {
    write_file("bad.bin", bytes)
    expect run_command("decode bad.bin --duties")
      == failure(1, "bad.bin: its checksum is wrong, so it's damaged or cut short")
  })
}

test "decode looks into a file as large as the largest image, and no larger" with scenarios {
  with_tool(() => {
    write_file("a.bin", List.filled(326_919, u8(0)))
    write_file("b.bin", List.filled(326_920, u8(0)))
    expect run_command("decode a.bin") == failure(1, "a.bin: it isn't a fan controller image")
    expect run_command("decode b.bin")
      == failure(1, "b.bin: it's larger than any fan controller image")
  })
}

test "decode shows an unsafe image, and then reports its fault" with scenarios {
  falling = [table_of([(0, 9, 0), (60, 8, 0)])]
  wrapping = [table_of([(0, 200, 256)])]
  with_tool(() => {
    write_file("a.bin", image.encode(falling))
    write_file("b.bin", image.encode(wrapping))
    expect run_command("decode a.bin") == CommandResult {
      ..failure(1, "a.bin: the duty of cpu falls at temperature 60"),
      stdout: review.list_segments(falling),
    }

    expect run_command("decode b.bin") == CommandResult {
      ..failure(1, "b.bin: the duty of cpu goes past 255 at temperature 56"),
      stdout: review.list_segments(wrapping),
    }
  })
}

test "decode finds a fault in any sensor's table, with either listing" with scenarios {
  (faulty, fault) = each(
    (table_of([(0, 9, 0), (1, 8, 0)]), "falls at temperature 1"),
    (table_of([(0, 9, 0), (255, 8, 0)]), "falls at temperature 255"),
    (table_of([(0, 1, 256)]), "goes past 255 at temperature 255"),
  )

  // The other sensors run the fan at full speed, which mustn't hide the fault.
  var tables = List.filled_by(3, sensor => Table { ..table_of([(0, 255, 0)]), name: "s{sensor}" })
  tables[each(0..3)] = faulty
  expected = failure(1, "a.bin: the duty of cpu {fault}")
  with_tool(() => {
    write_file("a.bin", image.encode(tables))
    expect run_command("decode a.bin")
      == CommandResult { ..expected, stdout: review.list_segments(tables) }
    expect run_command("decode a.bin --duties")
      == CommandResult { ..expected, stdout: review.list_duties(tables) }
  })
}

test "decode reports only the first fault, and a name can't control the terminal" with scenarios {
  first = Table { ..table_of([(0, 9, 0), (70, 8, 0), (80, 7, 0)]), name: "a\n\u{1b}[2J" }
  with_tool(() => {
    write_file("a.bin", image.encode([first, table_of([(0, 9, 0), (60, 8, 0)])]))
    expect run_command("decode a.bin").stderr
      == `fanimage: a.bin: the duty of "a\u{a}\u{1b}[2J" falls at temperature 70` + "\n"
  })
}

test "decode lists two tables for one sensor, and then reports its name" with scenarios {
  tables = [level_table("cpu", 41), level_table("drive", 60), level_table("cpu", 98)]
  listing = """
    sensor  from   to  base    Q8.8  slope  reaches
    cpu        0  255    41  0x0000  0.000       41
    drive      0  255    60  0x0000  0.000       60
    cpu        0  255    98  0x0000  0.000       98

    """
  expected = failure(1, "other.bin: cpu has more than one table")
  with_tool(() => {
    write_file("other.bin", image.encode(tables))
    expect run_command("decode other.bin") == CommandResult { ..expected, stdout: listing }
    expect run_command("decode other.bin --duties")
      == CommandResult { ..expected, stdout: review.list_duties(tables) }
  })
}

test "decode reports a duty's fault instead of a repeated name" with scenarios {
  (segments, fault) = each(
    (table_of([(0, 60, 0), (50, 20, 0)]).segments, "falls at temperature 50"),
    (table_of([(0, 200, 256)]).segments, "goes past 255 at temperature 56"),
  )
  tables = [level_table("cpu", 40), level_table("cpu", 103), Table { name: "drive", segments }]
  expected = failure(1, "other.bin: the duty of drive {fault}")
  with_tool(() => {
    write_file("other.bin", image.encode(tables))
    expect run_command("decode other.bin")
      == CommandResult { ..expected, stdout: review.list_segments(tables) }
    expect run_command("decode other.bin --duties")
      == CommandResult { ..expected, stdout: review.list_duties(tables) }
  })
}
