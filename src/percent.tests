// Duties in percent in the real main, and its warnings of a % that may have been forgotten.
import server/scenarios { CommandResult, read_file_bytes, run_command, write_file }
import ./main { failure, with_tool }

fn warning(line_number: Int, duty: Int) -> Text {
  "fanimage: c.txt:{line_number}: this line has no %, so {duty} means {duty} of 255\n"
}

test "duties may be in percent, and listings still give steps" with scenarios {
  text = "minimum = 20%\ncpu:   30=20% 50=40% 80=100%\ndrive: 35=0%  55=60%\ncase:  20=60  70=200\n"
  listing = """
    sensor  from   to  base    Q8.8  slope  reaches
    cpu        0   29    51  0x0000  0.000       51
    cpu       30   49    51  0x028d  2.551       99
    cpu       50   79   102  0x051a  5.102      250
    cpu       80  255   255  0x0000  0.000      255
    drive      0   35     0  0x0000  0.000        0
    drive     36   41    51  0x0000  0.000       51
    drive     42   54    54  0x079e  7.617      145
    drive     55  255   153  0x0000  0.000      153
    case       0   19    60  0x0000  0.000       60
    case      20   69    60  0x02cd  2.801      197
    case      70  255   200  0x0000  0.000      200

    """
  with_tool(() => {
    write_file("c.txt", text)
    expect run_command("compile c.txt -o f.bin")
      == CommandResult { stderr: "fanimage: drive is held at 51 for temperatures 36 to 41\n" }
    expect run_command("decode f.bin --minimum 20%") == CommandResult { stdout: listing }
  })
}

test "a point between two steps gets the nearer one, unless it's held" with scenarios {
  text = "pump: 0=50%\nrear: 0=33%\nside: 0=015%\nidle: 0=0%\nminimum=15%  # from the data sheet\n"
  listing = """
    sensor  from   to  base    Q8.8  slope  reaches
    pump       0  255   128  0x0000  0.000      128
    rear       0  255    84  0x0000  0.000       84
    side       0  255    39  0x0000  0.000       39
    idle       0  255     0  0x0000  0.000        0

    """
  with_tool(() => {
    write_file("c.txt", text)
    expect run_command("compile c.txt -o f.bin")
      == CommandResult { stderr: "fanimage: side is held at 39 for temperatures 0 to 255\n" }
    expect run_command("decode f.bin --minimum 15%") == CommandResult { stdout: listing }
  })
}

test "a mistake in a percentage is reported, and nothing is written" with scenarios {
  (text, message) = each(
    (
      "drive: 35=0 55=161\ncpu: 30=20% 85=100\n",
      "c.txt:2: a sensor's points have to be all percentages or all steps, but 85=100 comes "
        + "after 30=20%",
    ),
    (
      "cpu: 30=20% 85=101%\n",
      "c.txt:1: expected temperature=duty, both whole numbers from 0 to 255, or with a duty from "
        + "0% to 100%, but found 85=101%",
    ),
  )
  with_tool(() => {
    write_file("c.txt", text)
    expect run_command("compile c.txt -o f.bin") == failure(1, message)
    expect read_file_bytes("f.bin") is none
  })
}

test "a line that may have forgotten its % is warned of, before any held sensor" with scenarios {
  (text, stderr) = each(
    (
      "minimum = 20%\ncpu: 30=20 85=100\n",
      "fanimage: c.txt:2: this line has no %, so 100 means 100 of 255\n"
        + "fanimage: cpu is held at 51 for temperatures 0 to 51\n",
    ),
    (
      "cpu: 30=0% 85=100%\nidle: 0=0\ncase: 20=60 70=101\nminimum = 20  # 20% by the data sheet\n",
      warning(4, 20) + "fanimage: cpu is held at 20 for temperatures 31 to 34\n",
    ),
    (
      "a: 0=1\n\nminimum = 001\nb: 0=0 1=0100\nc: 0=0%",
      warning(1, 1) + warning(3, 1) + warning(4, 100),
    ),
    ("minimum = 0%\ncpu: 0=9", warning(2, 9)),
    ("minimum = 20  # 20%\ncpu: 30=20 85=100  # 100%\n# gpu: 0=9%", ""),
  )
  with_tool(() => {
    write_file("c.txt", text)
    expect run_command("compile c.txt -o f.bin") == CommandResult { stderr }
  })
}

test "a build that fails gives no warning" with scenarios {
  with_tool(() => {
    write_file("c.txt", each("gpu: 0=9%\ncpu: 0=9\n", "minimum = 20%\ncpu: 30=20 85=100\n"))
    write_file("bad.txt", "gpu: 0=9%\ncpu: 0=9\ndrive:\n")
    expect run_command("compile c.txt -o none/f.bin")
      == failure(3, "\"none/f.bin\": no such file or folder")
    expect run_command("compile bad.txt -o f.bin")
      == failure(1, "bad.txt:3: a curve needs at least one point")
    expect read_file_bytes("none/f.bin") is none and read_file_bytes("f.bin") is none
  })
}

data DrawnLine {
  is_blank: Bool,
  is_in_percent: Bool,
  has_percent_in_comment: Bool,
  duties: [u8; 2],
}

test "just the lines that could have meant percent are warned of" (
  lines: [DrawnLine; 4],
  minimum_at: u8,
) with scenarios {
  var text = "", has_percentage = false, warnings = ""
  for index, line in lines {
    (sign, limit) = if line.is_in_percent { ("%", 101) } else { ("", 256) }
    (one, other) = (Int(line.duties[0]) % limit, Int(line.duties[1]) % limit)
    (low, high) = (min(one, other), max(one, other))
    if not line.is_blank {
      is_minimum = index == minimum_at % 5
      text.add(
        if is_minimum {
          "minimum = {high}{sign}"
        } else {
          "s{index}: 9={low}{sign} 99={high}{sign}"
        }
      )

      if line.is_in_percent { has_percentage = true }
      if not line.is_in_percent and 1 <= high <= 100 { warnings.add(warning(index + 1, high)) }
    }

    text.add(if line.has_percent_in_comment { "# 0=50%\n" } else { "\n" })
  }

  expected = if has_percentage { warnings } else { "" }
  with_tool(() => {
    write_file("c.txt", text + "idle: 0=0")
    outcome = run_command("compile c.txt -o f.bin")
    expect outcome.exit_code == 0 and outcome.stderr.starts_with(expected)
    expect outcome.stderr.trim_prefix(expected).lines().all(line => line.contains(" is held at "))
  })
}
