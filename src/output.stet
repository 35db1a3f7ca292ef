// Decides where an image may go, and puts it there. No other module may write a file.
import file_changes
import file_details
import io
import ./checker { Checked }
import ./image

const null_path = "/dev/null"

// A file that could be replaced, but mustn't be.
pub table Refusal | message: Str {
  own_curves      | "the image would replace its own curves"
  not_an_image    | "it isn't a fan controller image, so it wasn't replaced"
}

type Occupant = nothing | file | null_device

// This is the whole rule. The first line that fits what's at `out`, after any links, decides:
//
//   /dev/null                                  it succeeds, and writes nothing
//   anything else that isn't an ordinary file  it fails with an io.Error
//   the curves file                            it fails with :own_curves
//   a file that's neither empty nor an image   it fails with :not_an_image
//   a file or a free name in /sys or /dev      it fails with an io.Error, except in /dev/shm
//   any other file or free name                the image is saved whole, or not at all
pub fn write_image(source: Path, out: Path, checked: Checked<List<u8>>) fails Refusal | io.Error {
  claim succeeds == has_delivered_image(out)

  // There's at most one save. It's to `out`, it loses nothing there, and it survives a power cut.
  claim file_changes.save_by_writer.calls.size <= 1
  claim before file_changes.save_by_writer(path, durable, _) {
    path == out
      and durable
      and io.is_same_file(source, out) returned false
      and has_nothing_to_lose(out)
  }

  // It's given the checked bytes, once.
  claim before file_changes.Writer.add(_, bytes) { bytes == checker.contents(checked) }
  claim file_changes.Writer.add.calls.size <= 1

  claim never uses files except [
    occupant_of,
    io.is_same_file,
    io.open,
    io.File.read_at,
    file_changes.save_by_writer,
    file_changes.Writer.add,
  ]

  occupant = occupant_of(out)
  if occupant == :null_device { return }

  // Curves can start as an image does, with a sensor named FAN1.
  if io.is_same_file(source, out) { fail Refusal.own_curves }
  if occupant == :file and not is_empty_or_image(out) { fail Refusal.not_an_image }

  // This call is what refuses a free name in /dev or /sys, going by how its folder is spelled.
  // `io.save` would write straight to it, and a claim can't follow bytes into `io.save_with`.
  file_changes.save_by_writer(out, writer => writer.add(checker.contents(checked)))
}

// Fails if something is there that isn't an ordinary file or the null device.
fn occupant_of(path: Path) -> Occupant fails io.Error {
  claim never uses files except [files.read]

  // A bare container may have no null device, but its name still means the same.
  stat = io.stat(path) else return if path.display() == null_path { :null_device } else { :nothing }
  if stat.kind == :folder { fail io.error(path, :is_folder) }
  if stat.kind is not :file | :char_device or is_stream(path) { fail io.error(path, :not_file) }

  real_path = io.real_path(path)
  if real_path == null_path { return :null_device }

  // The kernel's own settings and devices are listed as files there.
  is_kernels = real_path.starts_with("/proc/") or real_path.starts_with("/sys/")
  if stat.kind != :file or is_kernels { fail io.error(path, :not_file) }
  :file
}

// A device such as /dev/stdout is a link, and so passes for whatever it leads to. `resolve_link`
// follows the user's own links, and leaves those in /dev.
fn is_stream(path: Path) -> Bool fails io.Error {
  io.stat_no_follow(file_details.resolve_link(path))?.kind == :link
}

// Only its start is read, so a damaged image counts, whatever its size.
fn is_empty_or_image(path: Path) -> Bool fails io.Error {
  claim never uses files except [files.read]
  claim every contents: List<u8> {
    if succeeds and io.holds(path.display(), contents) {
      result == (contents.size == 0 or contents.starts_with("FAN1"))
    }
  }

  var start = List.filled(image.magic.size, u8(0))
  size = io.open(path).read_at(0, edit start)
  size == 0 or start[..size] == image.magic.bytes
}

// The null device would drop the image, so nothing is written to it.
pub spec fn has_delivered_image(out: Path) -> Bool {
  (file_changes.save_by_writer returned _ and file_changes.Writer.add returned _)
    or (any io.real_path(path) returned real_path { path == out and real_path == "/dev/null" })
    or (out.display() == "/dev/null" and occupant_of returned :null_device)
}

// Whether nothing is at the path, or a file whose reads have shown that it's empty or an image.
spec fn has_nothing_to_lose(path: Path) -> Bool {
  any io.stat(seen) returned stat {
    seen == path and match stat {
      none => true
      some(found) => found.kind == :file and every contents: List<u8> {
        if io.holds(path.display(), contents) { contents.size == 0 or contents.starts_with("FAN1") }
      }
    }
  }
}
