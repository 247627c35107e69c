// A show's file on the disk.
import io
import settings
import ./show { Show }

// Returns none if there's no such file yet.
pub fn load(path: Path) -> Show? {
  contents = io.read(path) catch io.Error { reason: :missing, .. } { return none }
  Show.from_json(contents)
}

pub data ChangedElsewhere {}

// Saves the show, unless the file has come to hold something other than `expected`, as it does when
// a second editor saves it.
pub fn save(path: Path, show: Show, expected: Show) {
  io.update(path, wait: 2s, had => {
    if had is some(contents) {
      found = Show.from_json(contents) catch _ { fail ChangedElsewhere {} }
      if found != expected and found != show { fail ChangedElsewhere {} }
    }

    show.to_json().into_bytes()
  })
}

pub fn overwrite(path: Path, show: Show) { io.save(path, show.to_json()) }

// Saves a copy in the working folder, or in ~/unsaved-shows if that fails, and returns its path.
pub fn save_rescue_copy(show: Show) -> Path {
  // It never replaces a file, and the path that it returns is one that the show was written to.
  claim never uses files except [io.save_new, io.make_folders]
  claim if succeeds {
    any io.save_new(to, contents, _) returned _ {
      identical(to, result) and contents == show.to_json().bytes
    }
  }

  save_numbered_copy(".", show) catch e {
    fallback = settings.path("HOME/unsaved-shows") else fail e
    io.make_folders(fallback)
    save_numbered_copy(fallback, show)
  }
}

// Saves a copy under a name that's free, and returns its path.
fn save_numbered_copy(folder: Path, show: Show) -> Path {
  var attempt = 0
  loop {
    attempt += 1
    path: Path = "{folder}/unsaved-show-{attempt}.json"
    io.save_new(path, show.to_json()) catch io.Error { reason: :exists, .. } { continue }
    return path
  }
}
