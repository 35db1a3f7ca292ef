// Which names the real main accepts, and how it shows them.
import codec
import server/scenarios { CommandResult, read_file_bytes, run_command, write_file }
import ./helpers { level_table }
import ./image
import ./main { with_tool }

test "names that keep to the rule give the image that they always have" with scenarios {
  text = "Core 0: 30=40 80=255\ncore 0: 0=10\n  nct6775/temp1 : 35=0 55=161\n"
    + "2nd_bay-A.top: 0=0 255=255\n"
  saved = "46414e310406436f726520300300002800001e284d0450ff000006636f726520300100000a0000"
    + "0d6e6374363737352f74656d703103000000000023000d0837a10000"
    + "0d326e645f6261792d412e746f70020000000001ffff0000636d6431"
  listing = """
    sensor         from   to  base    Q8.8  slope  reaches
    Core 0            0   29    40  0x0000  0.000       40
    Core 0           30   79    40  0x044d  4.301      251
    Core 0           80  255   255  0x0000  0.000      255
    core 0            0  255    10  0x0000  0.000       10
    nct6775/temp1     0   34     0  0x0000  0.000        0
    nct6775/temp1    35   54     0  0x080d  8.051      153
    nct6775/temp1    55  255   161  0x0000  0.000      161
    2nd_bay-A.top     0  254     0  0x0100  1.000      254
    2nd_bay-A.top   255  255   255  0x0000  0.000      255

    """
  with_tool(() => {
    write_file("curves.txt", text)
    expect run_command("compile curves.txt -o fan.bin") == CommandResult {}
    expect codec.hex(read_file_bytes("fan.bin") else []) == saved
    expect run_command("decode fan.bin") == CommandResult { stdout: listing }
  })
}

test "a slip in the curves file doesn't become a sensor's name" with scenarios {
  (text, line_number) = each(
    ("cpu 30=40 50=90 gpu: 40=100\n", 1),
    ("cpu: 30=20 80=255\n// cpu: 30=200 80=255\n", 2),
    ("cpu: 30=20 80=255\n; cpu: 30=200 80=255\n", 2),
    ("# two spellings\ncaf\u{e9}: 30=40\ncafe\u{301}: 30=90\n", 2),
  )
  with_tool(() => {
    write_file("curves.txt", text)
    outcome = run_command("compile curves.txt -o fan.bin")
    expect outcome.exit_code == 1 and outcome.stdout == ""
    expect outcome.stderr.starts_with("fanimage: curves.txt:{line_number}: a sensor's name ")
    expect read_file_bytes("fan.bin") is none
  })
}

test "decode accepts names that a curves file may not have" with scenarios {
  tables = [
    level_table("cpu", 42),
    level_table("CPU", 60),
    level_table("// cpu", 92),
    level_table("café", 70),
  ]
  listing = """
    sensor  from   to  base    Q8.8  slope  reaches
    cpu        0  255    42  0x0000  0.000       42
    CPU        0  255    60  0x0000  0.000       60
    // cpu     0  255    92  0x0000  0.000       92
    café       0  255    70  0x0000  0.000       70

    """
  with_tool(() => {
    write_file("old.bin", image.encode(tables))
    expect run_command("decode old.bin") == CommandResult { stdout: listing }
  })
}

test "a sensor named fan or temperature is quoted in the heading of --duties alone" with scenarios {
  segments = """
    sensor       from   to  base    Q8.8  slope  reaches
    fan             0  255    10  0x0000  0.000       10
    cpu             0  255   200  0x0000  0.000      200
    temperature     0  255     5  0x0000  0.000        5
    Fan             0  255     7  0x0000  0.000        7

    """
  var duties = `temperature  "fan"  cpu  "temperature"  Fan  fan` + "\n"
  for degrees in 0..256 {
    duties.add("{degrees}".pad_start(11) + "     10  200              5    7  200\n")
  }

  with_tool(() => {
    write_file("c.txt", "fan: 0=10\ncpu: 0=200\ntemperature: 0=5\nFan: 0=7\n")
    expect run_command("compile c.txt -o f.bin") == CommandResult {}
    expect run_command("decode f.bin --duties") == CommandResult { stdout: duties }
    expect run_command("decode f.bin") == CommandResult { stdout: segments }
  })
}

test "a repeated name can't control the terminal" with scenarios {
  with_tool(() => {
    write_file("a.bin", image.encode([level_table("a\u{1b}[2J", 1), level_table("a\u{1b}[2J", 1)]))
    expect run_command("decode a.bin").stderr
      == `fanimage: a.bin: "a\u{1b}[2J" has more than one table` + "\n"
  })
}
