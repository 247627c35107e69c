// A cue's times, and how they're typed and shown.

pub type Seconds = Decimal(2)
pub type CueTime = Seconds where 0 <= it <= 86_400

pub data Timing { up: CueTime = 3, down: CueTime = 3 }

pub fn seconds_text(time: CueTime) -> Text { time.text().without_trailing_zeros() }

// Returns the fade times as they're typed, such as 4/10, or just 4 if they're the same.
pub fn Timing.fade_text(self) -> Text {
  if @up == @down { seconds_text(@up) } else { "{seconds_text(@up)}/{seconds_text(@down)}" }
}

// Returns these times with the fade times that were typed, or none if they aren't valid.
pub fn Timing.with_fade(self, typed: Str) -> Timing? {
  (up, down) = typed.cut('/')
  Timing { up: try parse_time(up), down: try parse_time(down else up) }
}

// Reads seconds, such as 2.5 or 90s, or minutes and seconds, such as 1:02.5.
fn parse_time(text: Str) -> CueTime? {
  (before, after) = text.cut(':')
  seconds_part = after else return CueTime.of(try Seconds.read(text.trim_suffix("s")))
  if not is_seconds_of_a_minute(seconds_part) { return none }
  minutes = try before.parse_digits_max(10, 86_400 / 60)
  CueTime.of(Seconds(60) * minutes + try Seconds.read(seconds_part))
}

// That's two whole digits, below 60, and perhaps a point and more digits.
fn is_seconds_of_a_minute(text: Str) -> Bool {
  (whole, fraction) = text.cut('.')
  whole.bytes is ['0'..='5', '0'..='9']
    and (fraction else "0").bytes.all(byte => byte.is_digit())
    and fraction != ""
}
