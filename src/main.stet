// The fanimage command. README.md describes its files and its exit codes.
must be proved
must not panic

import cli
import file_changes
import io
import system
import ./checker { Checked }
import ./compiler
import ./controller { Table }
import ./curve_file { CurveFile }
import ./guarantees { are_safe, are_sound }
import ./image
import ./names
import ./output
import ./review

// Only `compile` saves, and only where the user asked it to. `output.write_image` decides whether
// an image may go there.
claim before output.write_image(source, out, _) {
  any cli.read<Options>(_, _, _, _, _) returned options {
    options.command is :compile(curves, compile)
      and source == curves.path()
      and out == compile.out.path()
  }
}

// The bytes that the library saves are the very ones that were checked, and they're the image for
// the file that the user named.
claim before file_changes.Writer.add(_, bytes) {
  (any checker.approve(_, _, _, approved) returned _ { approved == bytes })
    and any cli.read<Options>(_, _, _, _, _) returned options {
      options.command is :compile(source, _) and is_image_for_file(bytes, source)
    }
}

// No input is read without a limit, so an endless one can't use up the memory.
claim before io.read(_, max_bytes) { max_bytes <= 4_194_304 }
claim before io.read_text(_, max_bytes) { max_bytes <= 4_194_304 }

// There's no other way to a file.
claim never uses files except [io.read, io.read_text, output.write_image]

// Builds the binary image that a fan controller runs, or shows what's in one.
data Options { command: Command }

type Command =
  | compile(curves: cli.File, Compile)  // compile and check the curves, and write their image
  | decode(image: cli.File, Decode)     // print an image's segments, for review

data Compile {
  out: cli.File,  // where to write the image
}

data Decode {
  duties: Bool,                       // print the duty at each temperature instead
  minimum: Duty = Duty { steps: 0 },  // refuse an image that asks for a duty above 0 and below this
}

// A minimum that's written as in a curves file, in steps or in percent.
data Duty { steps: u8 }

Duty is Shown {
  fn text(self) -> Text { "{@steps}" }
}

Duty is FromText {
  misfit = "has to be a whole number from 0 to 255, or a percentage from 0% to 100%"

  fn read(text: Str) -> Duty? { Duty { steps: try curve_file.parse_minimum(text) } }
}

Options is cli.Cli { command as "COMMAND" }
Compile is cli.Cli { out as "-o --out IMAGE" }
Decode is cli.Cli { minimum as "--minimum DUTY" }

// A Text is the message for the user.
type Failure = refused(Text) | cannot_start(Text) | write_failed(Text) | pipe_closed

// Whether the bytes decode to the tables that were compiled from the very text that the file gave.
// Those have to be sound, keep to the rule for names, and pass `decode` with the file's minimum,
// and so with none.
spec fn is_image_for_file(bytes: [u8], source: cli.File) -> Bool {
  bytes.size <= image.max_size and any io.read_text(path, _) returned text {
    path == source.path()
      and curve_file.parse(text) returns file
      and image.decode(bytes) returns tables
      and are_sound(tables, file.curves, file.minimum)
      and are_safe(tables, file.minimum)
      and (every table in tables { names.is_allowed(table.name) })
      and every sensor, curve in file.curves {
        tables[sensor] == compiler.compile(curve, file.minimum)
      }
  }
}

fn compile_all(file: CurveFile) -> List<Table> {
  claim are_sound(result, file.curves, file.minimum)
  claim every sensor, curve in file.curves {
    result[sensor] == compiler.compile(curve, file.minimum)
  }

  claim every table in result { names.is_allowed(table.name) }

  file.curves.map(curve => compiler.compile(curve, file.minimum))
}

fn build_image(file: CurveFile) -> Checked<List<u8>> fails checker.Rejection {
  require 1 <= file.curves.size <= image.max_sensors

  // The checks never turn down curves that could be read.
  claim succeeds

  tables = compile_all(file)
  checker.approve(file.curves, file.minimum, tables, image.encode(tables))
}

spec fn has_found_bad_curves(source: cli.File) -> Bool {
  (any io.read_text(path, _) returned text {
    path == source.path() and not (curve_file.parse(text) returns file and file.curves.size > 0)
  }) or any io.read_text(path, _) failed e { path == source.path() and e.reason is :too_large }
}

fn compile_file(source: cli.File, out: cli.File) fails Failure {
  claim succeeds == output.has_delivered_image(out.path())
  claim io.read_text.calls.size <= 1 and file_changes.save_by_writer.calls.size <= 1

  // A build that fails gives no warning, and reports no sensor as held.
  claim before Log.line(_) { output.has_delivered_image(out.path()) }

  // Curves that can be parsed are never refused, unless their file is too large.
  claim if fails :refused(_) { has_found_bad_curves(source) }

  // That means more than 4 MiB, and such a file is always refused.
  claim before io.read_text(path, max_bytes) { path == source.path() and max_bytes == 4_194_304 }
  claim every io.read_text(_, _) failed e { e.reason is not :too_large or fails :refused(_) }

  text = io.read_text(source.path(), curve_file.max_size) catch e {
    if e.reason is not :too_large { fail Failure.cannot_start("{e}") }
    limit = "{curve_file.max_size >> 20} MiB ({curve_file.max_size.with_commas()} bytes)"
    fail Failure.refused("{source.text()}: it's too large: a curves file may have {limit}")
  }

  file = curve_file.parse(text) catch mistake {
    fail Failure.refused("{source.text()}:{mistake.line_number}: {mistake.problem.message()}")
  }

  if file.curves.is_empty() { fail Failure.refused("{source.text()}: it has no curves") }
  checked = build_image(file) catch rejection {
    fail Failure.refused("the image failed its checks: {rejection.message()}")
  }

  output.write_image(source.path(), out.path(), checked) catch failure {
    fail match failure {
      output.Refusal(refusal) => Failure.cannot_start("{out.text()}: {refusal.message}")
      io.Error(e) => Failure.write_failed("{e}")
    }
  }

  // The image is saved by now, so it isn't a failure if these lines are lost.
  report_suspect_lines(source, file)
  report_held(file)
}

fn report_suspect_lines(source: cli.File, file: CurveFile) {
  for line in file.suspect_lines {
    steps = line.highest_steps
    place = "{source.text()}:{line.line_number}"
    report("{place}: this line has no %, so {steps} means {steps} of 255")
  }
}

fn report_held(file: CurveFile) {
  for curve in file.curves {
    held = curve.held_span(file.minimum) else continue
    name = names.shown(curve.name)
    report("{name} is held at {file.minimum} for temperatures {held.first} to {held.last}")
  }
}

spec fn is_safe_image(bytes: [u8], minimum: u8) -> Bool {
  image.decode(bytes) returns tables and are_safe(tables, minimum)
}

// Whether the file held a safe image, and its listing is all that was printed.
spec fn has_listed_safe_image(file: cli.File, options: Decode) -> Bool {
  any io.read(path, _) returned bytes {
    path == file.path()
      and is_safe_image(bytes, options.minimum.steps)
      and image.decode(bytes) returns tables
      and if options.duties {
        io.printed() == review.list_duties(tables).bytes
      } else {
        io.printed() == review.list_segments(tables).bytes
      }
  }
}

// A file that's too large isn't an image, by `image.no_image_is_larger`.
spec fn has_found_bad_image(file: cli.File, minimum: u8) -> Bool {
  (any io.read(path, _) returned bytes {
    path == file.path() and not is_safe_image(bytes, minimum)
  }) or any io.read(path, _) failed e { path == file.path() and e.reason is :too_large }
}

fn decode_file(file: cli.File, options: Decode) fails Failure {
  claim if succeeds { has_listed_safe_image(file, options) }

  // Nothing is printed of a damaged image.
  claim image.decode returned _ or io.printed() == []

  // A safe image is never refused.
  claim if fails :refused(_) { has_found_bad_image(file, options.minimum.steps) }

  // An unsafe image is always reported as such, whatever becomes of its listing.
  claim every io.read(_, _) returned bytes {
    is_safe_image(bytes, options.minimum.steps) or fails :refused(_)
  }

  // It reads as much as an image can hold, and no more.
  claim before io.read(path, max_bytes) { path == file.path() and max_bytes == image.max_size }

  bytes = io.read(file.path(), image.max_size) catch e {
    if e.reason is not :too_large { fail Failure.cannot_start("{e}") }
    fail Failure.refused("{file.text()}: it's larger than any fan controller image")
  }

  tables = image.decode(bytes) catch damage {
    fail Failure.refused("{file.text()}: {damage.message}")
  }

  listing = if options.duties { review.list_duties(tables) } else { review.list_segments(tables) }

  // Unlike a print, this doesn't end the program when the pipe is closed.
  io.write_stdout(listing) catch e {
    refuse_if_unsafe(file, tables, options.minimum.steps)
    if e.reason is :closed { fail Failure.pipe_closed }
    fail Failure.write_failed("the output is incomplete: {e}")
  }

  refuse_if_unsafe(file, tables, options.minimum.steps)
}

// Another program may have written the image. This follows the listing, so that the fault is seen.
fn refuse_if_unsafe(file: cli.File, tables: [Table], minimum: u8) fails Failure {
  claim if are_safe(tables, minimum) { succeeds } else { fails :refused(_) }

  checker.check_safety(tables, minimum) catch rejection {
    fail Failure.refused("{file.text()}: {rejection.message()}")
  }
}

fn run(command: Command) fails Failure {
  match command {
    :compile(source, options) => compile_file(source, options.out)
    :decode(file, options) => decode_file(file, options)
  }
}

fn main() -> u8 {
  // Exit code 0 means that the command was carried out. `cli.report` decides if there wasn't one.
  claim if result == 0 {
    cli.read failed _ or any cli.read<Options>(_, _, _, _, _) returned options {
      match options.command {
        :compile(_, compile) => output.has_delivered_image(compile.out.path())
        :decode(file, decode) => has_listed_safe_image(file, decode)
      }
    }
  }

  // Any other code has its own cause, so good input only fails if a call to the system does.
  claim cli.read failed _ or match result {
    0 => true
    1 => any cli.read<Options>(_, _, _, _, _) returned options {
      match options.command {
        :compile(source, _) => has_found_bad_curves(source)
        :decode(file, decode) => has_found_bad_image(file, decode.minimum.steps)
      }
    }
    2 => (any io.read_text(_, _) failed e { e.reason is not :too_large })
      or io.read failed _
      or io.is_same_file returned true
      or output.is_empty_or_image returned false
    3 => io.is_same_file failed _
      or output.occupant_of failed _
      or io.open failed _
      or io.File.read_at failed _
      or file_changes.save_by_writer failed _
      or io.write_stdout failed _
    141 => any io.write_stdout(_) failed e { e.reason is :closed }
    else => false
  }

  options = cli.read<Options>("fanimage") catch e { return cli.report(e) }
  run(options.command) catch failure {
    return match failure {
      :refused(message) => report_error(1, message)
      :cannot_start(message) => report_error(2, message)
      :write_failed(message) => report_error(3, message)
      :pipe_closed => 141
    }
  }

  0
}

fn report_error(exit_code: u8, message: Str) -> u8 {
  report(message)
  exit_code
}

fn report(message: Str) { Log.line("fanimage: {system.unquoted_line(message)}") }
