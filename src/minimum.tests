// A fan's minimum in the real main: first in a curves file, and then after --minimum.
import server/scenarios { CommandResult, read_file_bytes, run_command, write_file }
import ./controller { Table }
import ./helpers { level_table, table_of }
import ./image
import ./main { case_curves, failure, with_tool }

test "the minimum becomes part of every curve" with scenarios {
  text = "weak: 20=0 30=0 40=10 60=50\nsteps: 10=0 20=30 30=60 40=60 50=255\njump: 35=0 37=120\n"
    + "slow: 0=0 255=100\nminimum: 0=0\nminimum=60  # from the data sheet\n"
  held = """
    fanimage: weak is held at 60 for temperatures 31 to 255
    fanimage: steps is held at 60 for temperatures 11 to 29
    fanimage: slow is held at 60 for temperatures 1 to 152

    """
  listing = """
    sensor   from   to  base    Q8.8   slope  reaches
    weak        0   30     0  0x0000   0.000        0
    weak       31  255    60  0x0000   0.000       60
    steps       0   10     0  0x0000   0.000        0
    steps      11   29    60  0x0000   0.000       60
    steps      30   39    60  0x0000   0.000       60
    steps      40   49    60  0x1380  19.500      236
    steps      50  255   255  0x0000   0.000      255
    jump        0   34     0  0x0000   0.000        0
    jump       35   36     0  0x3c00  60.000       60
    jump       37  255   120  0x0000   0.000      120
    slow        0    0     0  0x0000   0.000        0
    slow        1  152    60  0x0000   0.000       60
    slow      153  254    60  0x0064   0.391       99
    slow      255  255   100  0x0000   0.000      100
    minimum     0  255     0  0x0000   0.000        0

    """
  with_tool(() => {
    write_file("c.txt", text)
    expect run_command("compile c.txt -o f.bin") == CommandResult { stderr: held }
    expect run_command("decode f.bin") == CommandResult { stdout: listing }
  })
}

test "a minimum of 0 gives the same image as none" with scenarios {
  with_tool(() => {
    write_file("zero.txt", "minimum = 0\n{case_curves}")
    expect run_command("compile case.txt -o a.bin") == CommandResult {}
    expect run_command("compile zero.txt -o b.bin") == CommandResult {}
    expect read_file_bytes("a.bin") == read_file_bytes("b.bin")
  })
}

test "a mistake in the minimum is reported, and nothing is written" with scenarios {
  (text, message) = each(
    ("minimum = 51\ncpu: 30=40 80=255\nminimum = 51\n", "c.txt:3: the file already has a minimum"),
    (
      "minimum: 51\ncpu: 30=40 80=255\n",
      "c.txt:1: expected the fan's minimum, as in minimum = 51, or a sensor's points, as in "
        + "30=40 80=255",
    ),
    ("minimum = 51\n", "c.txt: it has no curves"),
  )
  with_tool(() => {
    write_file("c.txt", text)
    expect run_command("compile c.txt -o f.bin") == failure(1, message)
    expect read_file_bytes("f.bin") is none
  })
}

test "a sensor is reported as held only once its image is saved" with scenarios {
  with_tool(() => {
    write_file("c.txt", "minimum = 51\ndrive  bay: 35=0 37=100\n")
    expect run_command("compile c.txt -o none/f.bin")
      == failure(3, "\"none/f.bin\": no such file or folder")
    expect run_command("compile c.txt -o c.txt")
      == failure(2, "c.txt: the image would replace its own curves")
    expect run_command("compile c.txt -o f.bin") == CommandResult {
      stderr: "fanimage: \"drive  bay\" is held at 51 for temperatures 36 to 36\n",
    }
  })
}

test "an image that's built with a minimum passes a review for that fan" with scenarios {
  held = """
    fanimage: cpu is held at 51 for temperatures 0 to 34
    fanimage: drive is held at 51 for temperatures 36 to 41

    """
  listing = """
    sensor  from   to  base    Q8.8  slope  reaches
    cpu        0   34    51  0x0000  0.000       51
    cpu       35   49    53  0x0277  2.465       88
    cpu       50   79    90  0x0580  5.500      250
    cpu       80  255   255  0x0000  0.000      255
    drive      0   35     0  0x0000  0.000        0
    drive     36   41    51  0x0000  0.000       51
    drive     42   54    56  0x0814  8.078      153
    drive     55  255   161  0x0000  0.000      161

    """
  with_tool(() => {
    write_file("c.txt", "minimum = 51\ncpu:   30=40 50=90 80=255\ndrive: 35=0  55=161\n")
    expect run_command("compile c.txt -o f.bin") == CommandResult { stderr: held }
    expect run_command("decode f.bin --minimum 51") == CommandResult { stdout: listing }
    expect run_command("decode f.bin --minimum 52").exit_code == 1
  })
}

test "decode --minimum finds a stall, even where another sensor asks for more" with scenarios {
  listing = """
    sensor  from   to  base    Q8.8  slope  reaches
    cpu        0   67    51  0x0300  3.000      252
    cpu       68  255   255  0x0000  0.000      255
    drive      0   34     0  0x0000  0.000        0
    drive     35   54     0  0x080d  8.051      153
    drive     55  255   161  0x0000  0.000      161

    """
  expected =
    failure(1, "f.bin: the duty of drive is 8 at temperature 36, which is below the minimum of 51")
  with_tool(() => {
    write_file("c.txt", "cpu: 0=51 68=255\ndrive: 35=0 55=161\n")
    expect run_command("compile c.txt -o f.bin") == CommandResult {}
    expect run_command("decode f.bin --minimum 51") == CommandResult { ..expected, stdout: listing }
    expect run_command("decode f.bin --minimum 51 --duties")
      == CommandResult { ..expected, stdout: run_command("decode f.bin --duties").stdout }
    expect run_command("decode f.bin --minimum {each(0, 1, 8)}")
      == CommandResult { stdout: listing }
  })
}

test "decode --minimum reports a duty past 255 instead of an earlier stall" with scenarios {
  cpu = table_of([(0, 28, 0), (20, 120, 0)])
  gpu = Table { ..table_of([(0, 100, 256)]), name: "gpu " }
  listing = """
    sensor  from   to  base    Q8.8  slope  reaches
    cpu        0   19    28  0x0000  0.000       28
    cpu       20  255   120  0x0000  0.000      120
    "gpu "     0  255   100  0x0100  1.000      355

    """
  expected = failure(1, `other.bin: the duty of "gpu " goes past 255 at temperature 156`)
  with_tool(() => {
    write_file("other.bin", image.encode([cpu, gpu]))
    expect run_command("decode other.bin --minimum 100%")
      == CommandResult { ..expected, stdout: listing }
  })
}

test "--minimum takes a duty that's written as in a point, and only for decode" with scenarios {
  with_tool(() => {
    write_file("a.bin", image.encode([level_table("cpu", 51)]))
    expect run_command("decode a.bin --minimum 051").exit_code == 0
    expect run_command("decode a.bin --minimum=255").exit_code == 1
    for word in ["", "256", "-1", "-0", "+51", "51.0", "101%", "0x33", "5_1", "' 51'", "low"] {
      outcome = run_command("decode a.bin --minimum={word}")
      expect outcome.exit_code == 2 and outcome.stdout == ""
      expect outcome.stderr.contains("--minimum") and outcome.stderr.contains("from 0 to 255")
    }

    expect run_command("decode a.bin --minimum").exit_code == 2
    expect run_command("compile case.txt -o fan.bin --minimum 51").exit_code == 2
    expect read_file_bytes("fan.bin") is none
  })
}

test "--minimum takes a percentage, which counts as the step above" with scenarios {
  with_tool(() => {
    write_file("a.bin", image.encode([level_table("rear", 38)]))
    write_file("b.bin", image.encode([level_table("rear", 39)]))
    expect run_command("decode a.bin --minimum 15%").stderr
      == "fanimage: a.bin: the duty of rear is 38 at temperature 0, which is below the minimum of 39\n"
    expect run_command("decode b.bin --minimum 15%").exit_code == 0
    for word in ["%", "101%", "12.5%", "'20 %'", "20%%", "+20%"] {
      outcome = run_command("decode b.bin --minimum={word}")
      expect outcome.exit_code == 2 and outcome.stdout == ""
      expect outcome.stderr.contains("from 0 to 255, or a percentage from 0% to 100%")
    }
  })
}

test "a --minimum above 100% is a wrong command line, even for a good image" with scenarios {
  misfit = "has to be a whole number from 0 to 255, or a percentage from 0% to 100%"
  with_tool(() => {
    write_file("good.bin", image.encode([table_of([(0, 21, 0), (20, 120, 0)])]))
    expect run_command("decode good.bin --minimum 101%")
      == failure(2, "--minimum {misfit} (see --help)")
  })
}

test "a point of 15% is too slow for a minimum of 15%, if it wasn't built with it" with scenarios {
  listing = """
    sensor  from   to  base    Q8.8  slope  reaches
    rear       0  255    38  0x0000  0.000       38

    """
  expected =
    failure(1, "f.bin: the duty of rear is 38 at temperature 0, which is below the minimum of 39")
  with_tool(() => {
    write_file("c.txt", "rear: 0=15%\n")
    expect run_command("compile c.txt -o f.bin") == CommandResult {}
    expect run_command("decode f.bin --minimum 15%")
      == CommandResult { ..expected, stdout: listing }
  })
}
