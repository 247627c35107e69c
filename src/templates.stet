// The shows that a new file can start from.
import ./show { Show }
import ./show_file

const sample_json: [u8] = embed "sample.json"

// A short play, whose sunset and moonrise are slow enough to fire other cues over them.
pub fn sample() -> Show {
  show_file.from_json(sample_json) catch _ { panic("the sample is a valid show") }
}

pub fn blank() -> Show { Show.new(List.filled(12, Text())) }

expect sample().cues.size == 16 and blank().cues.size == 1
