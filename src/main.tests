// These tests run the real main on a simulated machine.
import server/scenarios {
  CommandResult, check_all_or_nothing, check_concurrent, read_file, read_file_bytes, run_command,
  write_file,
}
import ./helpers { table_of }

const case_curves = "cpu: 30=40 50=90 80=255\ndrive: 35=0 55=161\n"

fn with_tool(scene: fn()) {
  scenarios.run(
    main,
    autostart: false,
    files: [("case.txt", case_curves), ("fixed.txt", "cpu: 0=99")],
    scene,
  )
}

fn failure(exit_code: u8, message: Str) -> CommandResult {
  CommandResult { exit_code, stderr: "fanimage: {message}\n" }
}

test "compile writes a table for each sensor" with scenarios {
  with_tool(() => {
    expect run_command("compile case.txt -o fan.bin") == CommandResult {}
    [cpu, drive] = image.decode(read_file_bytes("fan.bin") else []) else panic("two sensors")
    expect cpu == table_of([(0, 40, 0), (30, 40, 0x0280), (50, 90, 0x0580), (80, 255, 0)])
    expect drive.name == "drive"
    expect drive.segments == table_of([(0, 0, 0), (35, 0, 0x080d), (55, 161, 0)]).segments
  })
}

test "curves that are refused leave the old image alone" with scenarios {
  with_tool(() => {
    write_file("fan.bin", "old")
    write_file("bad.txt", "cpu: 0=255\ngpu: 30=40 50=39")
    write_file("empty.txt", "# to do")
    expect run_command("compile bad.txt -o fan.bin")
      == failure(1, "bad.txt:2: the duty falls from 30=40 to 50=39")
    expect run_command("compile empty.txt -o fan.bin") == failure(1, "empty.txt: it has no curves")
    expect read_file("fan.bin") == "old"
  })
}

test "the image can't replace its curves" with scenarios {
  with_tool(() => {
    expect run_command("compile case.txt -o ./case.txt")
      == failure(2, "./case.txt: the image would replace its own curves")
    expect read_file("case.txt") == case_curves
  })
}

test "a file that can't be read or written is reported" with scenarios {
  with_tool(() => {
    expect run_command("compile none -o fan.bin") == failure(2, "\"none\": no such file or folder")
    expect run_command("compile case.txt -o none/fan.bin")
      == failure(3, "\"none/fan.bin\": no such file or folder")
    expect run_command("compile case.txt").exit_code == 2
  })
}

test "whatever fails, the image is the old one or the new one" with scenarios {
  with_tool(() => {
    expect run_command("compile fixed.txt -o fan.bin") == CommandResult {}
    check_all_or_nothing("compile case.txt -o fan.bin")
  })
}

test "two builds at once act as if one ran after the other" with scenarios {
  with_tool(() => check_concurrent("compile case.txt -o fan.bin", "compile fixed.txt -o fan.bin"))
}
