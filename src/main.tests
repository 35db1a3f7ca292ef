// These tests run the real main on a simulated machine.
import codec
import file_details
import server/scenarios {
  CommandResult, check_all_or_nothing, check_concurrent, read_file, read_file_bytes, run_command,
  write_file,
}
import ./controller { Name, Table }
import ./helpers { table_of }

const case_curves = "cpu: 30=40 50=90 80=255\ndrive: 35=0 55=161\n"

fn with_tool(scene: fn()) {
  scenarios.run(
    main,
    autostart: false,
    files: [("case.txt", case_curves), ("fixed.txt", "cpu: 0=99")],
    scene,
  )
}

fn failure(exit_code: u8, message: Str) -> CommandResult {
  CommandResult { exit_code, stderr: "fanimage: {message}\n" }
}

test "compile writes a table for each sensor" with scenarios {
  with_tool(() => {
    expect run_command("compile case.txt -o fan.bin") == CommandResult {}
    [cpu, drive] = image.decode(read_file_bytes("fan.bin") else []) else panic("two sensors")
    expect cpu == table_of([(0, 40, 0), (30, 40, 0x0280), (50, 90, 0x0580), (80, 255, 0)])
    expect drive.name == "drive"
    expect drive.segments == table_of([(0, 0, 0), (35, 0, 0x080d), (55, 161, 0)]).segments
  })
}

test "curves that are refused leave the old image alone" with scenarios {
  with_tool(() => {
    write_file("fan.bin", "old")
    write_file("bad.txt", "cpu: 0=255\ngpu: 30=40 50=39")
    write_file("empty.txt", "# to do")
    expect run_command("compile bad.txt -o fan.bin")
      == failure(1, "bad.txt:2: the duty falls from 30=40 to 50=39")
    expect run_command("compile empty.txt -o fan.bin") == failure(1, "empty.txt: it has no curves")
    expect read_file("fan.bin") == "old"
  })
}

test "the image can't replace its curves" with scenarios {
  with_tool(() => {
    expect run_command("compile case.txt -o ./case.txt")
      == failure(2, "./case.txt: the image would replace its own curves")
    expect read_file("case.txt") == case_curves
  })
}

fn not_an_image(path: Str) -> CommandResult {
  failure(2, "{path}: it isn't a fan controller image, so it wasn't replaced")
}

test "a slip after -o doesn't destroy another curves file" with scenarios {
  with_tool(() => {
    write_file("b.txt", "minimum = 51\ngpu: 40=30 70=60\n")
    expect run_command("compile case.txt -o b.txt") == not_an_image("b.txt")
    expect run_command("compile b.txt -o f.bin")
      == CommandResult { stderr: "fanimage: gpu is held at 51 for temperatures 0 to 60\n" }
  })
}

test "an empty file or a damaged image is rebuilt" with scenarios {
  with_tool(() => {
    write_file("f.bin", each("", "FAN1", "FAN1 cut short", "FAN1".repeat(100_000)))
    expect run_command("compile fixed.txt -o f.bin") == CommandResult {}
    expect read_file_bytes("f.bin") == image.encode([level("cpu", 99)])
  })
}

test "an output that can't be read is left alone" with scenarios {
  with_tool(() => {
    write_file("f.bin", "FAN1 cut short")
    file_details.chmod("f.bin", 0o200)
    expect run_command("compile case.txt -o f.bin") == failure(3, "\"f.bin\": access is denied")
    file_details.chmod("f.bin", 0o600)
    expect read_file("f.bin") == "FAN1 cut short"
  })
}

test "curves that start like an image aren't replaced by their own" with scenarios {
  with_tool(() => {
    write_file("c.txt", "FAN1: 0=9")
    expect run_command("compile c.txt -o c.txt")
      == failure(2, "c.txt: the image would replace its own curves")
    expect read_file("c.txt") == "FAN1: 0=9"
  })
}

test "nothing in /dev or /sys gets an image, even if its name is free" with scenarios {
  with_tool(() => {
    write_file("/dev/ttyS0", "")
    write_file("/sys/pwm1", each("", "255"))
    out = each("/dev/ttyS0", "/dev/ttyUSB0", "/sys/pwm1")
    before = read_file(out)
    expect run_command("compile case.txt -o {out}").exit_code == 3
    expect read_file(out) == before
  })
}

test "the null device takes an image, and held sensors are still reported" with scenarios {
  with_tool(() => {
    write_file("c.txt", "minimum = 51\ncpu: 0=9")
    expect run_command("compile c.txt -o /dev/null")
      == CommandResult { stderr: "fanimage: cpu is held at 51 for temperatures 0 to 255\n" }
  })
}

test "a file that can't be read or written is reported" with scenarios {
  with_tool(() => {
    expect run_command("compile none -o fan.bin") == failure(2, "\"none\": no such file or folder")
    expect run_command("compile case.txt -o none/fan.bin")
      == failure(3, "\"none/fan.bin\": no such file or folder")
    expect run_command("compile case.txt").exit_code == 2

    write_file("latin1.txt", concat(["cpu: 0=9 # ", [u8(0xb0)], "C"]))
    expect run_command("compile latin1.txt -o fan.bin")
      == failure(2, "\"latin1.txt\": it isn't UTF-8 text")
    expect read_file_bytes("fan.bin") is none
  })
}

test "whatever fails, the image is the old one or the new one" with scenarios {
  with_tool(() => {
    expect run_command("compile fixed.txt -o fan.bin") == CommandResult {}
    check_all_or_nothing("compile case.txt -o fan.bin")
  })
}

test "two builds at once act as if one ran after the other" with scenarios {
  with_tool(() => check_concurrent("compile case.txt -o fan.bin", "compile fixed.txt -o fan.bin"))
}

test "decode prints the segments that were compiled" with scenarios {
  listing = """
    sensor  from   to  base    Q8.8  slope  reaches
    cpu        0   29    40  0x0000  0.000       40
    cpu       30   49    40  0x0280  2.500       88
    cpu       50   79    90  0x0580  5.500      250
    cpu       80  255   255  0x0000  0.000      255
    drive      0   34     0  0x0000  0.000        0
    drive     35   54     0  0x080d  8.051      153
    drive     55  255   161  0x0000  0.000      161

    """
  with_tool(() => {
    expect run_command("compile case.txt -o fan.bin") == CommandResult {}
    expect run_command("decode fan.bin") == CommandResult { stdout: listing }
    expect run_command("decode fan.bin --duties").stdout
      .contains("\n         50   90    121  121\n")
  })
}

test "a sensor named fan or temperature is quoted in the heading of --duties alone" with scenarios {
  segments = """
    sensor       from   to  base    Q8.8  slope  reaches
    fan             0  255    10  0x0000  0.000       10
    cpu             0  255   200  0x0000  0.000      200
    temperature     0  255     5  0x0000  0.000        5
    Fan             0  255     7  0x0000  0.000        7

    """
  var duties = `temperature  "fan"  cpu  "temperature"  Fan  fan` + "\n"
  for degrees in 0..256 {
    duties.add("{degrees}".pad_start(11) + "     10  200              5    7  200\n")
  }

  with_tool(() => {
    write_file("c.txt", "fan: 0=10\ncpu: 0=200\ntemperature: 0=5\nFan: 0=7\n")
    expect run_command("compile c.txt -o f.bin") == CommandResult {}
    expect run_command("decode f.bin --duties") == CommandResult { stdout: duties }
    expect run_command("decode f.bin") == CommandResult { stdout: segments }
  })
}

test "decode refuses what isn't a whole image" with scenarios {
  with_tool(() => {
    write_file("short.bin", image.encode([table_of([(0, 9, 0)])])[..15])
    expect run_command("decode short.bin{each("", " --duties")}")
      == failure(1, "short.bin: its checksum is wrong, so it's damaged or cut short")
    expect run_command("decode case.txt") == failure(1, "case.txt: it isn't a fan controller image")
    expect run_command("decode none") == failure(2, "\"none\": no such file or folder")
  })
}

test "decode looks into a file as large as the largest image, and no larger" with scenarios {
  with_tool(() => {
    write_file("a.bin", List.filled(326_919, u8(0)))
    write_file("b.bin", List.filled(326_920, u8(0)))
    expect run_command("decode a.bin") == failure(1, "a.bin: it isn't a fan controller image")
    expect run_command("decode b.bin")
      == failure(1, "b.bin: it's larger than any fan controller image")
  })
}

test "decode shows an unsafe image, and then reports its fault" with scenarios {
  falling = [table_of([(0, 9, 0), (60, 8, 0)])]
  wrapping = [table_of([(0, 200, 256)])]
  with_tool(() => {
    write_file("a.bin", image.encode(falling))
    write_file("b.bin", image.encode(wrapping))
    expect run_command("decode a.bin") == CommandResult {
      ..failure(1, "a.bin: the duty of cpu falls at temperature 60"),
      stdout: review.list_segments(falling),
    }

    expect run_command("decode b.bin") == CommandResult {
      ..failure(1, "b.bin: the duty of cpu goes past 255 at temperature 56"),
      stdout: review.list_segments(wrapping),
    }
  })
}

test "decode finds a fault in any sensor's table, with either listing" with scenarios {
  (faulty, fault) = each(
    (table_of([(0, 9, 0), (1, 8, 0)]), "falls at temperature 1"),
    (table_of([(0, 9, 0), (255, 8, 0)]), "falls at temperature 255"),
    (table_of([(0, 1, 256)]), "goes past 255 at temperature 255"),
  )

  // The other sensors run the fan at full speed, which mustn't hide the fault.
  var tables = List.filled_by(3, sensor => Table { ..table_of([(0, 255, 0)]), name: "s{sensor}" })
  tables[each(0..3)] = faulty
  expected = failure(1, "a.bin: the duty of cpu {fault}")
  with_tool(() => {
    write_file("a.bin", image.encode(tables))
    expect run_command("decode a.bin")
      == CommandResult { ..expected, stdout: review.list_segments(tables) }
    expect run_command("decode a.bin --duties")
      == CommandResult { ..expected, stdout: review.list_duties(tables) }
  })
}

test "decode reports only the first fault, and a name can't control the terminal" with scenarios {
  first = Table { ..table_of([(0, 9, 0), (70, 8, 0), (80, 7, 0)]), name: "a\n\u{1b}[2J" }
  with_tool(() => {
    write_file("a.bin", image.encode([first, table_of([(0, 9, 0), (60, 8, 0)])]))
    expect run_command("decode a.bin").stderr
      == `fanimage: a.bin: the duty of "a\u{a}\u{1b}[2J" falls at temperature 70` + "\n"
  })
}

test "a slip in the curves file doesn't become a sensor's name" with scenarios {
  (text, line_number) = each(
    ("cpu 30=40 50=90 gpu: 40=100\n", 1),
    ("cpu: 30=20 80=255\n// cpu: 30=200 80=255\n", 2),
    ("cpu: 30=20 80=255\n; cpu: 30=200 80=255\n", 2),
    ("# two spellings\ncaf\u{e9}: 30=40\ncafe\u{301}: 30=90\n", 2),
  )
  with_tool(() => {
    write_file("curves.txt", text)
    outcome = run_command("compile curves.txt -o fan.bin")
    expect outcome.exit_code == 1 and outcome.stdout == ""
    expect outcome.stderr.starts_with("fanimage: curves.txt:{line_number}: a sensor's name ")
    expect read_file_bytes("fan.bin") is none
  })
}

test "names that keep to the rule give the image that they always have" with scenarios {
  text = "Core 0: 30=40 80=255\ncore 0: 0=10\n  nct6775/temp1 : 35=0 55=161\n"
    + "2nd_bay-A.top: 0=0 255=255\n"
  saved = "46414e310406436f726520300300002800001e284d0450ff000006636f726520300100000a0000"
    + "0d6e6374363737352f74656d703103000000000023000d0837a10000"
    + "0d326e645f6261792d412e746f70020000000001ffff0000636d6431"
  listing = """
    sensor         from   to  base    Q8.8  slope  reaches
    Core 0            0   29    40  0x0000  0.000       40
    Core 0           30   79    40  0x044d  4.301      251
    Core 0           80  255   255  0x0000  0.000      255
    core 0            0  255    10  0x0000  0.000       10
    nct6775/temp1     0   34     0  0x0000  0.000        0
    nct6775/temp1    35   54     0  0x080d  8.051      153
    nct6775/temp1    55  255   161  0x0000  0.000      161
    2nd_bay-A.top     0  254     0  0x0100  1.000      254
    2nd_bay-A.top   255  255   255  0x0000  0.000      255

    """
  with_tool(() => {
    write_file("curves.txt", text)
    expect run_command("compile curves.txt -o fan.bin") == CommandResult {}
    expect codec.hex(read_file_bytes("fan.bin") else []) == saved
    expect run_command("decode fan.bin") == CommandResult { stdout: listing }
  })
}

fn level(name: Name, duty: u8) -> Table { Table { ..table_of([(0, duty, 0)]), name } }

test "decode accepts names that a curves file may not have" with scenarios {
  tables = [level("cpu", 42), level("CPU", 60), level("// cpu", 92), level("café", 70)]
  listing = """
    sensor  from   to  base    Q8.8  slope  reaches
    cpu        0  255    42  0x0000  0.000       42
    CPU        0  255    60  0x0000  0.000       60
    // cpu     0  255    92  0x0000  0.000       92
    café       0  255    70  0x0000  0.000       70

    """
  with_tool(() => {
    write_file("old.bin", image.encode(tables))
    expect run_command("decode old.bin") == CommandResult { stdout: listing }
  })
}

test "decode lists two tables for one sensor, and then reports its name" with scenarios {
  tables = [level("cpu", 41), level("drive", 60), level("cpu", 98)]
  listing = """
    sensor  from   to  base    Q8.8  slope  reaches
    cpu        0  255    41  0x0000  0.000       41
    drive      0  255    60  0x0000  0.000       60
    cpu        0  255    98  0x0000  0.000       98

    """
  expected = failure(1, "other.bin: cpu has more than one table")
  with_tool(() => {
    write_file("other.bin", image.encode(tables))
    expect run_command("decode other.bin") == CommandResult { ..expected, stdout: listing }
    expect run_command("decode other.bin --duties")
      == CommandResult { ..expected, stdout: review.list_duties(tables) }
  })
}

test "decode reports a duty's fault instead of a repeated name" with scenarios {
  (segments, fault) = each(
    (table_of([(0, 60, 0), (50, 20, 0)]).segments, "falls at temperature 50"),
    (table_of([(0, 200, 256)]).segments, "goes past 255 at temperature 56"),
  )
  tables = [level("cpu", 40), level("cpu", 103), Table { name: "drive", segments }]
  expected = failure(1, "other.bin: the duty of drive {fault}")
  with_tool(() => {
    write_file("other.bin", image.encode(tables))
    expect run_command("decode other.bin")
      == CommandResult { ..expected, stdout: review.list_segments(tables) }
    expect run_command("decode other.bin --duties")
      == CommandResult { ..expected, stdout: review.list_duties(tables) }
  })
}

test "a repeated name can't control the terminal" with scenarios {
  with_tool(() => {
    write_file("a.bin", image.encode([level("a\u{1b}[2J", 1), level("a\u{1b}[2J", 1)]))
    expect run_command("decode a.bin").stderr
      == `fanimage: a.bin: "a\u{1b}[2J" has more than one table` + "\n"
  })
}

test "a curves file may have 4 MiB, comments included, and no more" with scenarios {
  largest = "#{"x".repeat(4_194_304 - 11)}\ncpu: 0=99"
  expect largest.size == 4_194_304
  with_tool(() => {
    write_file("a.txt", largest)
    write_file("b.txt", largest + "\n")
    expect run_command("compile a.txt -o a.bin") == CommandResult {}
    expect read_file_bytes("a.bin") == image.encode([level("cpu", 99)])
    expect run_command("compile b.txt -o b.bin")
      == failure(1, "b.txt: it's too large: a curves file may have 4 MiB (4,194,304 bytes)")
    expect read_file_bytes("b.bin") is none
  })
}

test "decode --minimum finds a stall, even where another sensor asks for more" with scenarios {
  listing = """
    sensor  from   to  base    Q8.8  slope  reaches
    cpu        0   67    51  0x0300  3.000      252
    cpu       68  255   255  0x0000  0.000      255
    drive      0   34     0  0x0000  0.000        0
    drive     35   54     0  0x080d  8.051      153
    drive     55  255   161  0x0000  0.000      161

    """
  expected =
    failure(1, "f.bin: the duty of drive is 8 at temperature 36, which is below the minimum of 51")
  with_tool(() => {
    write_file("c.txt", "cpu: 0=51 68=255\ndrive: 35=0 55=161\n")
    expect run_command("compile c.txt -o f.bin") == CommandResult {}
    expect run_command("decode f.bin --minimum 51") == CommandResult { ..expected, stdout: listing }
    expect run_command("decode f.bin --minimum 51 --duties")
      == CommandResult { ..expected, stdout: run_command("decode f.bin --duties").stdout }
    expect run_command("decode f.bin --minimum {each(0, 1, 8)}")
      == CommandResult { stdout: listing }
  })
}

test "--minimum takes a duty that's written as in a point, and only for decode" with scenarios {
  with_tool(() => {
    write_file("a.bin", image.encode([level("cpu", 51)]))
    expect run_command("decode a.bin --minimum 051").exit_code == 0
    expect run_command("decode a.bin --minimum=255").exit_code == 1
    for word in ["", "256", "-1", "-0", "+51", "51.0", "101%", "0x33", "5_1", "' 51'", "low"] {
      outcome = run_command("decode a.bin --minimum={word}")
      expect outcome.exit_code == 2 and outcome.stdout == ""
      expect outcome.stderr.contains("--minimum") and outcome.stderr.contains("from 0 to 255")
    }

    expect run_command("decode a.bin --minimum").exit_code == 2
    expect run_command("compile case.txt -o fan.bin --minimum 51").exit_code == 2
    expect read_file_bytes("fan.bin") is none
  })
}

test "--minimum takes a percentage, which counts as the step above" with scenarios {
  with_tool(() => {
    write_file("a.bin", image.encode([level("rear", 38)]))
    write_file("b.bin", image.encode([level("rear", 39)]))
    expect run_command("decode a.bin --minimum 15%").stderr
      == "fanimage: a.bin: the duty of rear is 38 at temperature 0, which is below the minimum of 39\n"
    expect run_command("decode b.bin --minimum 15%").exit_code == 0
    for word in ["%", "101%", "12.5%", "'20 %'", "20%%", "+20%"] {
      outcome = run_command("decode b.bin --minimum={word}")
      expect outcome.exit_code == 2 and outcome.stdout == ""
      expect outcome.stderr.contains("from 0 to 255, or a percentage from 0% to 100%")
    }
  })
}

test "an image that's built with a minimum passes a review for that fan" with scenarios {
  held = """
    fanimage: cpu is held at 51 for temperatures 0 to 34
    fanimage: drive is held at 51 for temperatures 36 to 41

    """
  listing = """
    sensor  from   to  base    Q8.8  slope  reaches
    cpu        0   34    51  0x0000  0.000       51
    cpu       35   49    53  0x0277  2.465       88
    cpu       50   79    90  0x0580  5.500      250
    cpu       80  255   255  0x0000  0.000      255
    drive      0   35     0  0x0000  0.000        0
    drive     36   41    51  0x0000  0.000       51
    drive     42   54    56  0x0814  8.078      153
    drive     55  255   161  0x0000  0.000      161

    """
  with_tool(() => {
    write_file("c.txt", "minimum = 51\ncpu:   30=40 50=90 80=255\ndrive: 35=0  55=161\n")
    expect run_command("compile c.txt -o f.bin") == CommandResult { stderr: held }
    expect run_command("decode f.bin --minimum 51") == CommandResult { stdout: listing }
    expect run_command("decode f.bin --minimum 52").exit_code == 1
  })
}

test "the minimum becomes part of every curve" with scenarios {
  text = "weak: 20=0 30=0 40=10 60=50\nsteps: 10=0 20=30 30=60 40=60 50=255\njump: 35=0 37=120\n"
    + "slow: 0=0 255=100\nminimum: 0=0\nminimum=60  # from the data sheet\n"
  held = """
    fanimage: weak is held at 60 for temperatures 31 to 255
    fanimage: steps is held at 60 for temperatures 11 to 29
    fanimage: slow is held at 60 for temperatures 1 to 152

    """
  listing = """
    sensor   from   to  base    Q8.8   slope  reaches
    weak        0   30     0  0x0000   0.000        0
    weak       31  255    60  0x0000   0.000       60
    steps       0   10     0  0x0000   0.000        0
    steps      11   29    60  0x0000   0.000       60
    steps      30   39    60  0x0000   0.000       60
    steps      40   49    60  0x1380  19.500      236
    steps      50  255   255  0x0000   0.000      255
    jump        0   34     0  0x0000   0.000        0
    jump       35   36     0  0x3c00  60.000       60
    jump       37  255   120  0x0000   0.000      120
    slow        0    0     0  0x0000   0.000        0
    slow        1  152    60  0x0000   0.000       60
    slow      153  254    60  0x0064   0.391       99
    slow      255  255   100  0x0000   0.000      100
    minimum     0  255     0  0x0000   0.000        0

    """
  with_tool(() => {
    write_file("c.txt", text)
    expect run_command("compile c.txt -o f.bin") == CommandResult { stderr: held }
    expect run_command("decode f.bin") == CommandResult { stdout: listing }
  })
}

test "a minimum of 0 gives the same image as none" with scenarios {
  with_tool(() => {
    write_file("zero.txt", "minimum = 0\n{case_curves}")
    expect run_command("compile case.txt -o a.bin") == CommandResult {}
    expect run_command("compile zero.txt -o b.bin") == CommandResult {}
    expect read_file_bytes("a.bin") == read_file_bytes("b.bin")
  })
}

test "a mistake in the minimum is reported, and nothing is written" with scenarios {
  (text, message) = each(
    ("minimum = 51\ncpu: 30=40 80=255\nminimum = 51\n", "c.txt:3: the file already has a minimum"),
    (
      "minimum: 51\ncpu: 30=40 80=255\n",
      "c.txt:1: expected the fan's minimum, as in minimum = 51, or a sensor's points, as in "
        + "30=40 80=255",
    ),
    ("minimum = 51\n", "c.txt: it has no curves"),
  )
  with_tool(() => {
    write_file("c.txt", text)
    expect run_command("compile c.txt -o f.bin") == failure(1, message)
    expect read_file_bytes("f.bin") is none
  })
}

test "a sensor is reported as held only once its image is saved" with scenarios {
  with_tool(() => {
    write_file("c.txt", "minimum = 51\ndrive  bay: 35=0 37=100\n")
    expect run_command("compile c.txt -o none/f.bin")
      == failure(3, "\"none/f.bin\": no such file or folder")
    expect run_command("compile c.txt -o c.txt")
      == failure(2, "c.txt: the image would replace its own curves")
    expect run_command("compile c.txt -o f.bin") == CommandResult {
      stderr: "fanimage: \"drive  bay\" is held at 51 for temperatures 36 to 36\n",
    }
  })
}

test "duties may be in percent, and listings still give steps" with scenarios {
  text = "minimum = 20%\ncpu:   30=20% 50=40% 80=100%\ndrive: 35=0%  55=60%\ncase:  20=60  70=200\n"
  listing = """
    sensor  from   to  base    Q8.8  slope  reaches
    cpu        0   29    51  0x0000  0.000       51
    cpu       30   49    51  0x028d  2.551       99
    cpu       50   79   102  0x051a  5.102      250
    cpu       80  255   255  0x0000  0.000      255
    drive      0   35     0  0x0000  0.000        0
    drive     36   41    51  0x0000  0.000       51
    drive     42   54    54  0x079e  7.617      145
    drive     55  255   153  0x0000  0.000      153
    case       0   19    60  0x0000  0.000       60
    case      20   69    60  0x02cd  2.801      197
    case      70  255   200  0x0000  0.000      200

    """
  with_tool(() => {
    write_file("c.txt", text)
    expect run_command("compile c.txt -o f.bin")
      == CommandResult { stderr: "fanimage: drive is held at 51 for temperatures 36 to 41\n" }
    expect run_command("decode f.bin --minimum 20%") == CommandResult { stdout: listing }
  })
}

test "a point between two steps gets the nearer one, unless it's held" with scenarios {
  text = "pump: 0=50%\nrear: 0=33%\nside: 0=015%\nidle: 0=0%\nminimum=15%  # from the data sheet\n"
  listing = """
    sensor  from   to  base    Q8.8  slope  reaches
    pump       0  255   128  0x0000  0.000      128
    rear       0  255    84  0x0000  0.000       84
    side       0  255    39  0x0000  0.000       39
    idle       0  255     0  0x0000  0.000        0

    """
  with_tool(() => {
    write_file("c.txt", text)
    expect run_command("compile c.txt -o f.bin")
      == CommandResult { stderr: "fanimage: side is held at 39 for temperatures 0 to 255\n" }
    expect run_command("decode f.bin --minimum 15%") == CommandResult { stdout: listing }
  })
}

test "a point of 15% is too slow for a minimum of 15%, if it wasn't built with it" with scenarios {
  listing = """
    sensor  from   to  base    Q8.8  slope  reaches
    rear       0  255    38  0x0000  0.000       38

    """
  expected =
    failure(1, "f.bin: the duty of rear is 38 at temperature 0, which is below the minimum of 39")
  with_tool(() => {
    write_file("c.txt", "rear: 0=15%\n")
    expect run_command("compile c.txt -o f.bin") == CommandResult {}
    expect run_command("decode f.bin --minimum 15%")
      == CommandResult { ..expected, stdout: listing }
  })
}

test "a mistake in a percentage is reported, and nothing is written" with scenarios {
  (text, message) = each(
    (
      "drive: 35=0 55=161\ncpu: 30=20% 85=100\n",
      "c.txt:2: a sensor's points have to be all percentages or all steps, but 85=100 comes "
        + "after 30=20%",
    ),
    (
      "cpu: 30=20% 85=101%\n",
      "c.txt:1: expected temperature=duty, both whole numbers from 0 to 255, or with a duty from "
        + "0% to 100%, but found 85=101%",
    ),
  )
  with_tool(() => {
    write_file("c.txt", text)
    expect run_command("compile c.txt -o f.bin") == failure(1, message)
    expect read_file_bytes("f.bin") is none
  })
}

fn warning(line_number: Int, duty: Int) -> Text {
  "fanimage: c.txt:{line_number}: this line has no %, so {duty} means {duty} of 255\n"
}

test "a line that may have forgotten its % is warned of, before any held sensor" with scenarios {
  (text, stderr) = each(
    (
      "minimum = 20%\ncpu: 30=20 85=100\n",
      "fanimage: c.txt:2: this line has no %, so 100 means 100 of 255\n"
        + "fanimage: cpu is held at 51 for temperatures 0 to 51\n",
    ),
    (
      "cpu: 30=0% 85=100%\nidle: 0=0\ncase: 20=60 70=101\nminimum = 20  # 20% by the data sheet\n",
      warning(4, 20) + "fanimage: cpu is held at 20 for temperatures 31 to 34\n",
    ),
    (
      "a: 0=1\n\nminimum = 001\nb: 0=0 1=0100\nc: 0=0%",
      warning(1, 1) + warning(3, 1) + warning(4, 100),
    ),
    ("minimum = 0%\ncpu: 0=9", warning(2, 9)),
    ("minimum = 20  # 20%\ncpu: 30=20 85=100  # 100%\n# gpu: 0=9%", ""),
  )
  with_tool(() => {
    write_file("c.txt", text)
    expect run_command("compile c.txt -o f.bin") == CommandResult { stderr }
  })
}

test "a build that fails gives no warning" with scenarios {
  with_tool(() => {
    write_file("c.txt", "gpu: 0=9%\ncpu: 0=9\n")
    write_file("bad.txt", "gpu: 0=9%\ncpu: 0=9\ndrive:\n")
    expect run_command("compile c.txt -o none/f.bin")
      == failure(3, "\"none/f.bin\": no such file or folder")
    expect run_command("compile bad.txt -o f.bin")
      == failure(1, "bad.txt:3: a curve needs at least one point")
  })
}

data DrawnLine {
  is_blank: Bool,
  is_in_percent: Bool,
  has_percent_in_comment: Bool,
  duties: [u8; 2],
}

test "just the lines that could have meant percent are warned of" (
  lines: [DrawnLine; 4],
  minimum_at: u8,
) with scenarios {
  var text = "", has_percentage = false, warnings = ""
  for index, line in lines {
    (sign, limit) = if line.is_in_percent { ("%", 101) } else { ("", 256) }
    (one, other) = (Int(line.duties[0]) % limit, Int(line.duties[1]) % limit)
    (low, high) = (min(one, other), max(one, other))
    if not line.is_blank {
      is_minimum = index == minimum_at % 5
      text.add(
        if is_minimum {
          "minimum = {high}{sign}"
        } else {
          "s{index}: 9={low}{sign} 99={high}{sign}"
        }
      )

      if line.is_in_percent { has_percentage = true }
      if not line.is_in_percent and 1 <= high <= 100 { warnings.add(warning(index + 1, high)) }
    }

    text.add(if line.has_percent_in_comment { "# 0=50%\n" } else { "\n" })
  }

  expected = if has_percentage { warnings } else { "" }
  with_tool(() => {
    write_file("c.txt", text + "idle: 0=0")
    outcome = run_command("compile c.txt -o f.bin")
    expect outcome.exit_code == 0 and outcome.stderr.starts_with(expected)
    expect outcome.stderr.trim_prefix(expected).lines().all(line => line.contains(" is held at "))
  })
}
