// Looks at what an image would replace, before anything is written.
import io
import ./image

// Only its start is read, so a damaged image counts, whatever its size.
pub fn is_empty_or_image(path: Path) -> Bool fails io.Error {
  claim never uses files except [files.read]
  claim every contents: List<u8> {
    if succeeds and io.holds(path.display(), contents) {
      result == (contents.size == 0 or contents.starts_with("FAN1"))
    }
  }

  var start = List.filled(image.magic.size, u8(0))
  size = io.open(path).read_at(0, edit start)
  size == 0 or start[..size] == image.magic.bytes
}
