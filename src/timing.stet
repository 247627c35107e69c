// A cue's times, and how they're typed and shown.

pub type Seconds = Decimal(2)
pub type CueTime = Seconds where 0 <= it <= 86_400

pub fn seconds_text(time: CueTime) -> Text { time.text().without_trailing_zeros() }

// Reads seconds, such as 2.5 or 90s, or minutes and seconds, such as 1:02.5.
pub fn parse_time(text: Str) -> CueTime? {
  (before, after) = text.cut(':')
  seconds_part = after else return CueTime.of(try Seconds.read(text.trim_suffix("s")))
  if not is_seconds_of_a_minute(seconds_part) { return none }
  minutes = try before.parse_digits_max(10, 86_400 / 60)
  CueTime.of(Seconds(60) * minutes + try Seconds.read(seconds_part))
}

// That's two whole digits, below 60, and perhaps a point and more digits.
fn is_seconds_of_a_minute(text: Str) -> Bool {
  (whole, fraction) = text.cut('.')
  whole.bytes is ['0'..='5', '0'..='9']
    and (fraction else "0").bytes.all(byte => byte.is_digit())
    and fraction != ""
}
