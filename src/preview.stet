// Draws the preview: a bar for each channel, the cue that's standing by and those that are waiting
// or fading.
import extra/tui { Color, Frame, Style }
import ./drawing { align_center, align_left, muted, plain, put_line, shortened, strong }
import ./playback { Fade, Milliseconds, Playback, RunningCue, steps_per_percent }
import ./show { Show }

// A moving bar has the color of the cue that's moving it.
const cue_colors: [Color; 5] = [:cyan, :magenta, :green, :red, :yellow]

const partial_blocks: [Str; 9] = [" ", "▁", "▂", "▃", "▄", "▅", "▆", "▇", "█"]
const full = 100 * steps_per_percent

const axis_width = 5
const min_slot_width = 4
const max_slot_width = 14
const caption_rows = 5

// This is room to name the current cue, and the next one by its number.
const min_width_for_both_cues = 52

// Returns how many bars fit in this many columns.
pub fn visible_channels(show: Show, columns: Size) -> Size {
  ((columns - axis_width - 1) / min_slot_width).clamp(1, show.channels.size)
}

pub fn draw(
  edit frame: Frame,
  show: Show,
  playback: Playback,
  first_channel: Size,
  now: Milliseconds,
) {
  list_rows = (frame.rows / 5).clamp(2, 6)
  height = max(frame.rows - caption_rows - list_rows - 2, 1)
  count = visible_channels(show, frame.columns)
  slot = ((frame.columns - axis_width - 1) / count).clamp(min_slot_width, max_slot_width)

  put_line(edit frame, 0, describe_position(show, playback, now, frame.columns - 1), strong)
  frame.put(1, 2, "100", muted)
  frame.put(3, height + 2, "0", muted)
  for offset in 0..count {
    channel = first_channel + offset
    var column = Frame.new((slot - 1, height + caption_rows))
    draw_bar(edit column, playback.fades[channel], height, now)
    draw_caption(edit column, show, channel, playback.fades[channel], now)
    frame.put_frame(axis_width + offset * slot, 2, column)
  }

  if first_channel > 0 { frame.put(axis_width - 2, height + 4, "◂", strong) }
  if first_channel + count < show.channels.size {
    frame.put(frame.columns - 1, height + 4, "▸", strong)
  }

  draw_running(edit frame, show, playback.running_cues(now), list_rows)
}

fn cue_style(row: Size) -> Style { Style { color: cue_colors[row % cue_colors.size] } }

fn fade_style(fade: Fade, now: Milliseconds) -> Style {
  if fade.row is some(row) and fade.is_running(now) { cue_style(row) } else { plain }
}

fn cue_title(show: Show, row: Size) -> Text {
  "Cue {show.cues[row].number} {show.cues[row].label}".trim()
}

fn time_left(time: Milliseconds) -> Text {
  tenths = time.ceil_div(100)
  "{tenths / 10}.{tenths % 10}s"
}

fn describe_position(show: Show, playback: Playback, now: Milliseconds, width: Int) -> Text {
  next = playback.next
  title: Text = if next == 0 { "Top of the show" } else { cue_title(show, next - 1) }
  current = "Now: {align_left(title, 28)}"
  cue = show.cues.get(next) else return "{current} End of the show"
  standing_by = "Next: {cue_title(show, next)} ({cue.timing.text_of(:fade)}s)"
  both = "{current} {standing_by}"
  due = playback.follow_at else return both

  // The cues make room for the countdown, which would otherwise be the first thing to be cut off.
  countdown = " fires in {time_left(due - now)}"
  room = max(width - countdown.size, 0)
  shortened(if room >= min_width_for_both_cues { both } else { standing_by }, room) + countdown
}

// Draws a bar in the top `height` rows, to the nearest eighth of a row that's not below its level.
// A dashed line marks where it's heading.
fn draw_bar(edit frame: Frame, fade: Fade, height: Size, now: Milliseconds) {
  style = fade_style(fade, now)
  eighths = (fade.intensity(now) * height * 8).ceil_div(full)
  target_row = (fade.to * height).ceil_div(100) - 1
  for row in 0..height {
    filled = (eighths - row * 8).clamp(0, 8)
    if fade.is_running(now) and row == target_row and filled is 0 | 8 {
      frame.put(0, height - 1 - row, "╌".repeat(frame.columns), Style {
        ..style,
        reverse: filled == 8,
      })
    } else {
      frame.put(0, height - 1 - row, partial_blocks[filled].repeat(frame.columns), style)
    }
  }
}

// Under a bar are its level, its channel, and the cue that's moving it.
fn draw_caption(edit frame: Frame, show: Show, channel: Size, fade: Fade, now: Milliseconds) {
  (top, width) = (frame.rows - caption_rows, frame.columns)
  style = fade_style(fade, now)
  percent = (fade.intensity(now) + steps_per_percent / 2) / steps_per_percent
  frame.put(0, top, "▔".repeat(width), muted)
  frame.put(0, top + 1, align_center("{percent}", width), Style { ..style, bold: true })
  frame.put(0, top + 2, align_center(show.channels[channel], width), plain)
  frame.put(0, top + 3, align_center("{channel + 1}", width), muted)
  if fade.row is some(row) and fade.is_running(now) {
    frame.put(0, top + 4, align_center("Q{show.cues[row].number}", width), style)
  }
}

// Lists the cues that are waiting or fading in the frame's last `rows` rows, with the time that
// each has left of that.
fn draw_running(edit frame: Frame, show: Show, running: [RunningCue], rows: Size) {
  track = max(frame.columns - 48, 4)
  for index, cue in running.first_items(rows) {
    y = frame.rows - rows + index
    if index == rows - 1 and running.size > rows {
      return put_line(edit frame, y, "and {running.size - index} earlier cues", muted)
    }

    done = track * cue.elapsed / cue.length
    progress = "━".repeat(done) + "┈".repeat(track - done)
    remaining = time_left(cue.length - cue.elapsed).pad_start(7)
    doing: Text = if cue.channels == 0 {
      "to wait"
    } else {
      cue.channels.with_noun("channel", "channels")
    }

    title = align_left(cue_title(show, cue.row), 24)
    put_line(edit frame, y, "{title} {progress}{remaining}  {doing}", cue_style(cue.row))
  }
}
