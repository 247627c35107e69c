// A show's file: its format, and how it's read from the disk and written there.
import io
import json { Json }
import settings
import ./cue_number { CueNumber, precedes }
import ./show { Cue, Level, Show }
import ./timing { CueTime, Timing }

// What a file holds. It may have been edited by hand, so it's checked before it becomes a Show.
data SavedShow { channels: List<Text>, cues: List<SavedCue> }
SavedShow is Json { is_saved = true }

// `fade` is the up time, and the down time too unless there's a `down`. What a cue doesn't use is
// left out of the file.
data SavedCue {
  number: CueNumber,
  label: Text = "",
  fade: CueTime = 3,
  down: CueTime? = none,
  wait: CueTime? = none,
  follow: CueTime? = none,
  levels: List<Level?>,
}

fn SavedCue.from_cue(cue: Cue) -> SavedCue {
  SavedCue {
    number: cue.number,
    label: cue.label,
    fade: cue.timing.up,
    down: if cue.timing.down == cue.timing.up { none } else { cue.timing.down },
    wait: if cue.timing.wait == 0 { none } else { cue.timing.wait },
    follow: cue.timing.follow,
    levels: cue.levels,
  }
}

fn SavedCue.to_cue(self) -> Cue {
  timing = Timing { up: @fade, down: @down else @fade, wait: @wait else 0, follow: @follow }
  Cue { number: @number, label: @label, timing, levels: @levels }
}

pub type Flaw = empty | wrong_level_count(CueNumber) | out_of_order(CueNumber)

pub Flaw is Shown {
  fn text(self) -> LogLine {
    match self {
      :empty => "a show needs a channel and a cue"
      :wrong_level_count(number) => "cue {number} needs one level or null for each channel"
      :out_of_order(number) => "cue {number} is out of order"
    }
  }
}

pub fn to_json(show: Show) -> Text {
  cues = show.cues.map(cue => SavedCue.from_cue(cue.value))
  json.encode(SavedShow { channels: show.channels, cues }) + "\n"
}

// An unknown field is refused, because the next save would drop it.
pub fn from_json(contents: [u8]) -> Show {
  SavedShow { channels, cues } = json.decode_saved<SavedShow>(contents)
  if channels.is_empty() or cues.is_empty() { fail Flaw.empty }
  for row, cue in cues {
    if cue.levels.size != channels.size { fail Flaw.wrong_level_count(cue.number) }
    if row > 0 and not precedes(cues[row - 1].number, cue.number) {
      fail Flaw.out_of_order(cue.number)
    }
  }

  Show.from_cues(channels, cues.map(cue => Frozen.of(cue.to_cue())))
}

pub proof fn a_saved_show_reads_back(show: Show) {
  claim (from_json(to_json(show)) == show) catch _ { false }
}

// Returns none if there's no such file yet.
pub fn load(path: Path) -> Show? {
  contents = io.read(path) catch io.Error { reason: :missing, .. } { return none }
  from_json(contents)
}

pub data ChangedElsewhere {}

// Saves the show, unless the file has come to hold something other than `expected`, as it does when
// a second editor saves it.
pub fn save(path: Path, show: Show, expected: Show) {
  io.update(path, wait: 2s, had => {
    if had is some(contents) {
      found = from_json(contents) catch _ { fail ChangedElsewhere {} }
      if found != expected and found != show { fail ChangedElsewhere {} }
    }

    to_json(show).into_bytes()
  })
}

pub fn overwrite(path: Path, show: Show) { io.save(path, to_json(show)) }

// Saves a copy in the working folder, or in ~/unsaved-shows if that fails, and returns its path.
pub fn save_rescue_copy(show: Show) -> Path {
  // It never replaces a file, and the path that it returns is one that the show was written to.
  claim never uses files except [io.save_new, io.make_folders]
  claim if succeeds {
    any io.save_new(to, contents, _) returned _ {
      identical(to, result) and contents == to_json(show).bytes
    }
  }

  save_numbered_copy(".", show) catch e {
    fallback = settings.path("HOME/unsaved-shows") else fail e
    io.make_folders(fallback)
    save_numbered_copy(fallback, show)
  }
}

// Saves a copy under a name that's free, and returns its path.
fn save_numbered_copy(folder: Path, show: Show) -> Path {
  var attempt = 0
  loop {
    attempt += 1
    path: Path = "{folder}/unsaved-show-{attempt}.json"
    io.save_new(path, to_json(show)) catch io.Error { reason: :exists, .. } { continue }
    return path
  }
}
