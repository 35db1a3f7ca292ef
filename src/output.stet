// Looks at what an image would replace, before anything is written.
import file_details
import io
import ./image

pub type Destination = free_name | file | null_device

// Fails for anything else, where an image couldn't be put in place whole.
pub fn destination(path: Path) -> Destination fails io.Error {
  claim never uses files except [files.read]

  stat = io.stat(path) else return :free_name
  if stat.kind == :folder { fail io.error(path, :is_folder) }
  if stat.kind is not :file | :char_device or is_stream(path) { fail io.error(path, :not_file) }

  real_path = io.real_path(path)
  if real_path == "/dev/null" { return :null_device }

  // The kernel's own settings and devices are listed as files there.
  is_kernels = real_path.starts_with("/proc/") or real_path.starts_with("/sys/")
  if stat.kind != :file or is_kernels { fail io.error(path, :not_file) }
  :file
}

// A device such as /dev/stdout is a link, and so passes for whatever it leads to. `resolve_link`
// follows the user's own links, and leaves those in /dev.
fn is_stream(path: Path) -> Bool fails io.Error {
  io.stat_no_follow(file_details.resolve_link(path))?.kind == :link
}

// Only its start is read, so a damaged image counts, whatever its size.
pub fn is_empty_or_image(path: Path) -> Bool fails io.Error {
  claim never uses files except [files.read]
  claim every contents: List<u8> {
    if succeeds and io.holds(path.display(), contents) {
      result == (contents.size == 0 or contents.starts_with("FAN1"))
    }
  }

  var start = List.filled(image.magic.size, u8(0))
  size = io.open(path).read_at(0, edit start)
  size == 0 or start[..size] == image.magic.bytes
}
