// These tests run the real main on a simulated machine, and follow a build from its curves to its
// listing. The same helpers serve one file for each other subject: output.tests, decode.tests,
// names.tests, minimum.tests and percent.tests.
import server/scenarios { CommandResult, read_file, read_file_bytes, run_command, write_file }
import ./helpers { level_table, table_of }

pub const case_curves = "cpu: 30=40 50=90 80=255\ndrive: 35=0 55=161\n"

pub fn with_tool(scene: fn()) {
  scenarios.run(
    main,
    autostart: false,
    files: [("case.txt", case_curves), ("fixed.txt", "cpu: 0=99")],
    scene,
  )
}

pub fn failure(exit_code: u8, message: Str) -> CommandResult {
  CommandResult { exit_code, stderr: "fanimage: {message}\n" }
}

test "compile writes a table for each sensor" with scenarios {
  with_tool(() => {
    expect run_command("compile case.txt -o fan.bin") == CommandResult {}
    [cpu, drive] = image.decode(read_file_bytes("fan.bin") else []) else panic("two sensors")
    expect cpu == table_of([(0, 40, 0), (30, 40, 0x0280), (50, 90, 0x0580), (80, 255, 0)])
    expect drive.name == "drive"
    expect drive.segments == table_of([(0, 0, 0), (35, 0, 0x080d), (55, 161, 0)]).segments
  })
}

test "decode prints the segments that were compiled" with scenarios {
  listing = """
    sensor  from   to  base    Q8.8  slope  reaches
    cpu        0   29    40  0x0000  0.000       40
    cpu       30   49    40  0x0280  2.500       88
    cpu       50   79    90  0x0580  5.500      250
    cpu       80  255   255  0x0000  0.000      255
    drive      0   34     0  0x0000  0.000        0
    drive     35   54     0  0x080d  8.051      153
    drive     55  255   161  0x0000  0.000      161

    """
  with_tool(() => {
    expect run_command("compile case.txt -o fan.bin") == CommandResult {}
    expect run_command("decode fan.bin") == CommandResult { stdout: listing }
    expect run_command("decode fan.bin --duties").stdout
      .contains("\n         50   90    121  121\n")
  })
}

test "a file from a Windows editor is built over an empty file, and listed" with scenarios {
  text = "\u{feff}# from a Windows editor\r\nslow: 0=0% 225=4%\r\n"
    + "cpu:\t20=35% 50=35% 80=100%\r\nbay: 0=9\r\n"
  listing = """
    sensor  from   to  base    Q8.8  slope  reaches
    slow       0  223     0  0x000c  0.047       10
    slow     224  224    10  0x0000  0.000       10
    slow     225  255    10  0x0000  0.000       10
    cpu        0   19    89  0x0000  0.000       89
    cpu       20   49    89  0x0002  0.008       89
    cpu       50   79    89  0x0589  5.535      250
    cpu       80  255   255  0x0000  0.000      255
    bay        0  255     9  0x0000  0.000        9

    """
  with_tool(() => {
    write_file("c.txt", text)
    write_file("f.bin", "")
    expect run_command("compile c.txt -o f.bin")
      == CommandResult { stderr: "fanimage: c.txt:4: this line has no %, so 9 means 9 of 255\n" }
    expect run_command("decode f.bin") == CommandResult { stdout: listing }
  })
}

test "curves that are refused leave the old image alone" with scenarios {
  with_tool(() => {
    write_file("fan.bin", "old")
    write_file("bad.txt", "cpu: 0=255\ngpu: 30=40 50=39")
    write_file("empty.txt", "# to do")
    expect run_command("compile bad.txt -o fan.bin")
      == failure(1, "bad.txt:2: the duty falls from 30=40 to 50=39")
    expect run_command("compile empty.txt -o fan.bin") == failure(1, "empty.txt: it has no curves")
    expect read_file("fan.bin") == "old"
  })
}

test "a comment that may hide a sensor is reported, and nothing is written" with scenarios {
  problem = "a comment runs past a carriage return, but lines have to end with LF or CR LF"
  with_tool(() => {
    write_file("c.txt", "cpu: 30=40 80=255\ngpu: 40=60 # loud\rdrive: 35=0 55=161\n")
    expect run_command("compile c.txt -o f.bin") == failure(1, "c.txt:2: {problem}")
    expect read_file_bytes("f.bin") is none
  })
}

test "a file that can't be read or written is reported" with scenarios {
  with_tool(() => {
    expect run_command("compile none -o fan.bin") == failure(2, "\"none\": no such file or folder")
    expect run_command("compile case.txt -o none/fan.bin")
      == failure(3, "\"none/fan.bin\": no such file or folder")
    expect run_command("compile case.txt").exit_code == 2

    write_file("latin1.txt", concat(["cpu: 0=9 # ", [u8(0xb0)], "C"]))
    expect run_command("compile latin1.txt -o fan.bin")
      == failure(2, "\"latin1.txt\": it isn't UTF-8 text")
    expect read_file_bytes("fan.bin") is none
  })
}

test "a curves file may have 4 MiB, comments included, and no more" with scenarios {
  largest = "#{"x".repeat(4_194_304 - 11)}\ncpu: 0=99"
  expect largest.size == 4_194_304
  with_tool(() => {
    write_file("a.txt", largest)
    write_file("b.txt", largest + "\n")
    expect run_command("compile a.txt -o a.bin") == CommandResult {}
    expect read_file_bytes("a.bin") == image.encode([level_table("cpu", 99)])
    expect run_command("compile b.txt -o b.bin")
      == failure(1, "b.txt: it's too large: a curves file may have 4 MiB (4,194,304 bytes)")
    expect read_file_bytes("b.bin") is none
  })
}
