// A show's file on the disk.
import io
import ./show { Show }

// Returns none if there's no such file yet.
pub fn load(path: Path) -> Show? {
  contents = io.read(path) catch io.Error { reason: :missing, .. } { return none }
  Show.from_json(contents)
}
