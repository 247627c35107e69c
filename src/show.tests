// Returns a show of one channel, with a cue for each of these levels.
fn show_of(levels: [Level?]) -> Show {
  var show = Show.new(["Front"])
  for row, level in levels {
    if row > 0 { show.insert_cue(row) }
    show.set_level(row, 0, level, :carry_forward)
  }

  show
}

fn entries(show: Show) -> List<Level?> { show.cues.map(cue => cue.levels[0]) }

fn looks(show: Show) -> List<List<Level>> {
  List.filled_by(
    show.cues.size,
    row => List.filled_by(show.channels.size, channel => show.level(row, channel)),
  )
}

fn after_cue_only(levels: [Level?], row: Size, level: Level?) -> List<Level?> {
  var show = show_of(levels)
  show.set_level(row, 0, level, :cue_only)
  entries(show)
}

test "a level carries through blanks, and a zero stops it" {
  expect looks(show_of([none, 50, none, 0, none])) == [[0], [50], [50], [0], [0]]
}

test "a cue-only change has the next cue restore the old level" {
  expect after_cue_only([50, none, none, none], 1, 80) == [50, 80, 50, none]
  expect after_cue_only([50, 70, none], 1, none) == [50, none, 70]
}

test "a channel that was dark is restored by a zero, and not by a blank" {
  expect after_cue_only([none, none], 0, 80) == [80, 0]
}

test "the next cue is left alone if it needs nothing" {
  expect after_cue_only([50, none, 20], 1, 80) == [50, 80, 20]
  expect after_cue_only([50, none, 80], 1, 80) == [50, 80, 80]
  expect after_cue_only([50, none, none], 1, 50) == [50, 50, none]
  expect after_cue_only([50, none], 1, 80) == [50, 80]
}

test "an inserted cue is blank, and has a point number" {
  var show = show_of([50, 70])
  show.insert_cue(1)
  show.insert_cue(0)
  expect entries(show) == [none, 50, none, 70]
  expect show.cues.map(cue => cue.number) == ["0.5", "1", "1.5", "2"]
}

fn after_restore(levels: [Level?], row: Size, source: Size) -> List<Level?> {
  var show = show_of(levels)
  show.insert_restore(row, source)
  entries(show)
}

test "a restore sets a level only if it differs from the one above, even if it was carried" {
  expect after_restore([50, none, 70], 3, source: 1) == [50, none, 70, 50]
  expect after_restore([none, 70], 2, source: 0) == [none, 70, 0]
  expect after_restore([50, 70, 50], 3, source: 0) == [50, 70, 50, none]
}

test "a restore has the next cue put back the old level, only if it needs to" {
  expect after_restore([50, 70, none, none], 2, source: 0) == [50, 70, 50, 70, none]
  expect after_restore([none, none, 80], 1, source: 2) == [none, 80, 0, 80]
  expect after_restore([50, 70, 20], 2, source: 0) == [50, 70, 50, 20]
  expect after_restore([50, none, none], 1, source: 2) == [50, none, none, none]
}

test "a deleted cue hands its levels on only in cue-only mode" {
  reach = each(Reach.all)
  var show = show_of([50, 70, none])
  show.delete_cue(1, reach)
  expect entries(show) == [50, if reach is :cue_only { 70 } else { none }]
}

test "a deleted cue doesn't hand on a level that's there without it" {
  var show = show_of([50, 50, none])
  show.delete_cue(1, :cue_only)
  expect entries(show) == [50, none] and show.cues.map(cue => cue.number) == ["1", "3"]
}

type Channel = Int where 0 <= it <= 1
type FewLevels = Int where 0 <= it <= 2
type Step = set(Channel, FewLevels?, Reach) | insert | restore(u8) | delete(Reach)

// The model plays the cues from the top, as a lighting board would.
fn played_looks(show: Show) -> List<List<Level>> {
  var stage: List<Level> = [0, 0], played = List<List<Level>>()
  for cue in show.cues {
    for channel, entry in cue.levels {
      if entry is some(level) { stage[channel] = level }
    }

    played.push(stage)
  }

  played
}

test "each edit changes just the looks that it should" (steps: List<(u8, Step)>) {
  var show = Show.new(["Front", "Back"])
  for row in 1..4 { show.insert_cue(row) }
  for (choice, step) in steps {
    row = choice % show.cues.size
    var expected = played_looks(show)
    above: List<Level> = if row == 0 { [0, 0] } else { expected[row - 1] }
    match step {
      :set(channel, level, reach) => {
        for later in row..expected.size {
          if later > row and (reach is :cue_only or show.cues[later].levels[channel] is not none) {
            break
          }

          expected[later][channel] = level else above[channel]
        }

        show.set_level(row, channel, level, reach)
      }
      :insert => {
        show.insert_cue(row)
        expected.insert(row, above)
      }
      :restore(named) => {
        source = named % show.cues.size
        show.insert_restore(row + 1, source)
        expected.insert(row + 1, expected[source])
      }
      :delete(reach) => {
        if show.cues.size == 1 { continue }
        show.delete_cue(row, reach)
        if reach is :cue_only { expected.remove(row) } else { expected = played_looks(show) }
      }
    }

    expect looks(show) == expected
  }
}
