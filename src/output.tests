// Where the real main lets an image go, on a simulated disk. test/outputs.py tries a real one.
import server/scenarios {
  CommandResult, check_all_or_nothing, check_concurrent, read_file, read_file_bytes, run_command,
  write_file,
}
import system { FakeDisk }
import ./helpers { level_table }
import ./main { case_curves, failure, with_tool }

fn not_an_image(path: Str) -> CommandResult {
  failure(2, "{path}: it isn't a fan controller image, so it wasn't replaced")
}

test "an empty file or a damaged image is rebuilt" with scenarios {
  with_tool(() => {
    write_file("f.bin", each("", "FAN1", "FAN1 cut short", "FAN1".repeat(100_000)))
    expect run_command("compile fixed.txt -o f.bin") == CommandResult {}
    expect read_file_bytes("f.bin") == image.encode([level_table("cpu", 99)])
  })
}

test "a slip after -o doesn't destroy another curves file" with scenarios {
  with_tool(() => {
    write_file("b.txt", "minimum = 51\ngpu: 40=30 70=60\n")
    expect run_command("compile case.txt -o b.txt") == not_an_image("b.txt")
    expect run_command("compile b.txt -o f.bin")
      == CommandResult { stderr: "fanimage: gpu is held at 51 for temperatures 0 to 60\n" }
  })
}

test "the image can't replace its curves" with scenarios {
  with_tool(() => {
    expect run_command("compile case.txt -o ./case.txt")
      == failure(2, "./case.txt: the image would replace its own curves")
    expect read_file("case.txt") == case_curves
  })
}

test "curves that start like an image aren't replaced by their own" with scenarios {
  text = each("FAN1: 0=9", "FAN1: 30=40 80=255\n")
  out = each("c.txt", "./c.txt")
  with_tool(() => {
    write_file("c.txt", text)
    expect run_command("compile c.txt -o {out}")
      == failure(2, "{out}: the image would replace its own curves")
    expect read_file("c.txt") == text
  })
}

test "an output that can't be read is left alone" with scenarios {
  with_tool(() => {
    write_file("f.bin", "FAN1 cut short")
    file_details.chmod("f.bin", 0o200)
    expect run_command("compile case.txt -o f.bin") == failure(3, "\"f.bin\": access is denied")
    file_details.chmod("f.bin", 0o600)
    expect read_file("f.bin") == "FAN1 cut short"
  })
}

test "nothing in /dev or /sys gets an image, even if its name is free" with scenarios {
  with_tool(() => {
    write_file("/dev/ttyS0", "")
    write_file("/sys/pwm1", each("", "255"))
    out = each("/dev/ttyS0", "/dev/ttyUSB0", "/sys/pwm1")
    before = read_file(out)
    expect run_command("compile case.txt -o {out}").exit_code == 3
    expect read_file(out) == before
  })
}

test "the null device takes an image, and held sensors are still reported" with scenarios {
  with_tool(() => {
    write_file("c.txt", "minimum = 51\ncpu: 0=9")
    expect run_command("compile c.txt -o /dev/null")
      == CommandResult { stderr: "fanimage: cpu is held at 51 for temperatures 0 to 255\n" }
  })
}

test "the null device's name is still taken for it on a machine that has none"
    with Fs, Disk, FileInfo, FileControl = FakeDisk.new() {
  Fs.stat_path.answer_next(:failed(:missing))
  expect occupant_of("/dev/null") == :null_device
  expect Fs.stat_path.calls.size == 1
}

test "whatever fails, the image is the old one or the new one" with scenarios {
  with_tool(() => {
    expect run_command("compile fixed.txt -o fan.bin") == CommandResult {}
    check_all_or_nothing("compile case.txt -o fan.bin")
  })
}

test "two builds at once act as if one ran after the other" with scenarios {
  with_tool(() => check_concurrent("compile case.txt -o fan.bin", "compile fixed.txt -o fan.bin"))
}
