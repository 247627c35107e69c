// A cue's times, and how they're typed and shown.

pub type Seconds = Decimal(2)
pub type CueTime = Seconds where 0 <= it <= 86_400

pub data Timing {
  up: CueTime = 3,
  down: CueTime = 3,
  // How long after the cue is fired its fades begin.
  wait: CueTime = 0,
  // How long after the cue is fired the next one fires by itself.
  follow: CueTime? = none,
}

fn seconds_text(time: CueTime) -> Text { time.text().without_trailing_zeros() }

// The times that are typed as one answer. `hint` is the reply to one that isn't valid.
pub table Part | heading: Str | prompt: Str              | hint: Str {
  fade         | "Fade"       | "Fade time, or up/down:" | "A fade time is from 0 to 86400 seconds, such as 2.5, 1:30 or 4/10."
  wait         | "Wait"       | "Wait:"                  | "A wait is from 0 to 86400 seconds, such as 2.5 or 1:30."
  follow       | "Follow"     | "Follow, or off:"        | "A follow is from 0 to 86400 seconds, such as 2.5 or 1:30, or off."
}

pub fn Timing.has(self, part: Part) -> Bool {
  match part {
    :fade => true
    :wait => @wait > 0
    :follow => @follow is not none
  }
}

// Returns one part of the times as it's typed, such as 4/10.
pub fn Timing.text_of(self, part: Part) -> Text {
  match part {
    :fade if @up == @down => seconds_text(@up)
    :fade => "{seconds_text(@up)}/{seconds_text(@down)}"
    :wait => seconds_text(@wait)
    :follow => if @follow is some(time) { seconds_text(time) } else { "off" }
  }
}

// Returns these times with one part as it was typed, or none if that isn't valid.
pub fn Timing.with_typed(self, part: Part, typed: Str) -> Timing? {
  // The other parts are left as they are.
  claim if result is some(changed) {
    (part is :fade or (changed.up == @up and changed.down == @down))
      and (part is :wait or changed.wait == @wait)
      and (part is :follow or changed.follow == @follow)
  }

  match part {
    :fade => {
      (up, down) = typed.cut('/')
      Timing { ..self, up: try parse_time(up), down: try parse_time(down else up) }
    }
    :wait => Timing { ..self, wait: try parse_time(typed) }
    :follow if typed == "off" => Timing { ..self, follow: none }
    :follow => Timing { ..self, follow: try parse_time(typed) }
  }
}

// Reads seconds, such as 2.5 or 90s, or minutes and seconds, such as 1:02.5.
fn parse_time(text: Str) -> CueTime? {
  (before, after) = text.cut(':')
  seconds_part = after else return CueTime.of(try Seconds.read(text.trim_suffix("s")))
  if not is_seconds_of_a_minute(seconds_part) { return none }
  minutes = try before.parse_digits_max(10, 86_400 / 60)
  CueTime.of(Seconds(60) * minutes + try Seconds.read(seconds_part))
}

// That's two whole digits, below 60, and perhaps a point and more digits.
fn is_seconds_of_a_minute(text: Str) -> Bool {
  (whole, fraction) = text.cut('.')
  whole.bytes is ['0'..='5', '0'..='9']
    and (fraction else "0").bytes.all(byte => byte.is_digit())
    and fraction != ""
}
