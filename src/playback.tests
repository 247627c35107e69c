import ./test_helpers/model { Preview, Sheet }
import ./timing { CueTime, Timing }

// Each cue is its fade time, and its levels for two channels.
fn show_of(cues: [(CueTime, Level?, Level?)]) -> Show {
  timed_show(cues.map(((fade, sun, lamp)) => (Timing { up: fade, down: fade }, sun, lamp)))
}

fn timed_show(cues: [(Timing, Level?, Level?)]) -> Show {
  var show = Show.new(["Sun", "Lamp"])
  for row, (timing, sun, lamp) in cues {
    if row > 0 { show.insert_cue(row) }
    show.set_timing(row, timing)
    show.set_level(row, 0, sun, :carry_forward)
    show.set_level(row, 1, lamp, :carry_forward)
  }

  show
}

// Fires a cue at each of these times.
fn fired_at(show: Show, times: [Milliseconds]) -> Playback {
  var playback = Playback.new(show, 0)
  for now in times { playback.fire(show, now) }
  playback
}

fn Playback.stage(self, now: Milliseconds) -> List<Intensity> {
  @fades.map(fade => fade.intensity(now))
}

test "a fade finishes on its own time under a cue that leaves its channel blank" {
  playback = fired_at(show_of([(10, 100, none), (2, none, 50)]), [0, 4000])
  expect playback.stage(4000) == [4000, 0]
  expect playback.stage(5000) == [5000, 2500]
  expect playback.stage(9999) == [9999, 5000]
  expect playback.stage(10_000) == [10_000, 5000]
  expect playback.running_cues(5000).map(cue => (cue.row, cue.elapsed)) == [(1, 1000), (0, 5000)]
  expect playback.running_cues(10_000).is_empty()
}

test "a cue that sets zero takes the channel down from where it is" {
  playback = fired_at(show_of([(10, 100, 100), (2, 0, none)]), [0, 4000])
  expect playback.stage(4000) == [4000, 4000]
  expect playback.stage(5000) == [2000, 5000]
  expect playback.stage(20_000) == [0, 10_000]
}

test "a cue that repeats a level takes the channel over too" {
  playback = fired_at(show_of([(10, 100, none), (1, 100, none)]), [0, 2000])
  expect playback.stage(2500) == [6000, 0]
  expect playback.running_cues(2500).map(cue => cue.row) == [1]
}

test "a cue-only edit that needs no undoing doesn't have the next cue cut a fade short" {
  var show = show_of([(10, 100, none), (1, none, 50), (1, none, none)])
  if each(true, false) {
    show.delete_cue(1, :cue_only)
  } else {
    show.set_level(1, 0, none, :cue_only)
  }

  playback = fired_at(show, List.filled_by(show.cues.size, row => Milliseconds(row * 1000)))
  expect playback.stage(5000) == [5000, 5000]
}

test "a time of zero snaps, even if the next cue is fired at the same instant" {
  expect fired_at(show_of([(0, 100, none), (2, 0, none)]), [500, 500]).stage(1500) == [5000, 0]
}

test "playback can start partway through the show" {
  show = show_of([(5, 30, 60), (5, none, 10), (5, 100, 100)])
  expect Playback.new(show, 2).stage(0) == [3000, 1000]
}

test "a channel that's already at its level takes the up time" {
  playback = fired_at(timed_show([(Timing { up: 2, down: 9 }, 0, none)]), [0])
  expect playback.running_cues(0).map(cue => cue.length) == [2000]
}

test "a cue is listed until the last channel that it still has lands" {
  show = timed_show([
    (Timing { up: 0 }, 100, none),
    (Timing { up: 2, down: 9 }, 0, 100),
    (Timing { up: 0, down: 0 }, 50, none),
  ])
  expect fired_at(show, [0, 0]).running_cues(1000).map(cue => cue.length) == [9000]
  expect fired_at(show, [0, 0, 1000]).running_cues(1000).map(cue => cue.length) == [2000]
}

test "a cue that begins late leaves alone what a later cue has taken, and takes the rest" {
  show = timed_show([(Timing { up: 2, wait: 4 }, 100, 100), (Timing { up: each(1, 10) }, 20, none)])
  var playback = fired_at(show, [0, 1000])
  playback.catch_up(show, 5000)
  expect playback.fades.map(fade => fade.row) == [1, 0] and playback.stage(5000)[1] == 5000
  expect playback.stage(11_000) == [2000, 10_000]
}

test "cues that begin at the same instant do so in the sheet's order" {
  (wait, second_go) = each((CueTime(1), 1000), (CueTime(0), 2000))
  show = timed_show([(Timing { up: 0, wait: 2 }, 100, none), (Timing { down: 2, wait }, 0, none)])
  var playback = fired_at(show, [0, second_go])
  playback.catch_up(show, 3000)
  expect playback.stage(3000) == [5000, 0]
}

type ShortTime = Int where 0 <= it <= 9

// The model keeps no state. It looks back for the last cue that set the channel, and works out
// where the channel was then. Each of `fired` is a time, a fade time and a level.
fn modeled_level(fired: [(Int, Int, Level?)], now: Int) -> F64 {
  (start, length, entry) = fired.last() else return 0.0
  earlier = fired[..fired.size - 1]
  level = entry else return modeled_level(earlier, now)
  if now >= start + length { return F64(level) }
  from = modeled_level(earlier, start)
  from + (F64(level) - from) * F64(now - start) / F64(length)
}

test "overlapping fades match a model" (cues: List<(ShortTime, ShortTime, Level?, Level?)>) {
  var rows = List<(CueTime, Level?, Level?)>()
  for (_, fade, sun, lamp) in cues { rows.push((CueTime.units(fade * 100), sun, lamp)) }
  show = show_of(rows)
  var playback = Playback.new(show, 0), fired = List<(Int, Int, Level?)>(), now = 0
  for (pause, fade, _, lamp) in cues {
    now += pause * 300
    playback.fire(show, now)
    fired.push((now, fade * 1000, lamp))
    for later in [now, now + 777, now + 9000] {
      // Each fade rounds by less than a step.
      error = F64(playback.stage(later)[1]) - modeled_level(fired, later) * 100.0
      expect error.abs() < F64(fired.size)
    }
  }
}

// Times are few and whole, so that things often happen at the same instant.
type Beats = Int where 0 <= it <= 4
data DrawnCue { up: Beats, down: Beats, wait: Beats, follow: Beats?, sun: Level?, lamp: Level? }
type DrawnCues = List<DrawnCue> where it.size <= 12
data Glance { pause: Beats, presses_space: Bool }

fn seconds_in(beats: Beats) -> CueTime { CueTime.units(beats * 100) }

fn drawn_show(cues: DrawnCues) -> Show {
  timed_show(cues.map(cue => {
    timing = Timing {
      up: seconds_in(cue.up),
      down: seconds_in(cue.down),
      wait: seconds_in(cue.wait),
      follow: cue.follow.map(beats => seconds_in(beats)),
    }

    (timing, cue.sun, cue.lamp)
  }))
}

test "waits and follows match a model, whenever the screen is drawn" (
  cues: DrawnCues,
  glances: List<Glance>,
) {
  show = drawn_show(cues)
  sheet = Sheet.of(show)
  var playback = Playback.new(show, 0), played = Preview { first: 0 }, now = 0
  for glance in glances {
    now += glance.pause * 500
    playback.catch_up(show, now)
    played.run_follows(sheet, now)
    expect playback.next == played.next()
    expect playback.stage(now) == [0, 1].map(channel => played.channel_at(sheet, channel, now).0)
    expect playback.running_cues(now).map(cue => (Int(cue.row), cue.length - cue.elapsed))
      == played.listed(sheet, now).map(cue => (cue.row, cue.ms_left))
    if glance.presses_space and playback.next < show.cues.size {
      playback.fire(show, now)
      played.fired.push(now)
    }
  }

  now += 60_000
  playback.catch_up(show, now)
  expect playback.is_idle(now)
  expect playback.stage(now) == sheet.stage_after(playback.next).map(level => level * 100)
}
