import sim
import system { FakeDisk }
import tasks

with Fs, Disk, FileInfo, FileControl = FakeDisk.new()

fn zero_then_blank() -> Show {
  var show = Show.new(["Front"])
  show.set_level(0, 0, 0, :carry_forward)
  show.insert_cue(1)
  show
}

const saved = `{"channels":["Front"],"cues":[`
  + `{"number":"1","label":"","fade":3.00,"levels":[0]},`
  + `{"number":"2","label":"","fade":3.00,"levels":[null]}]}`

test "a file keeps zero and blank apart" {
  expect to_json(zero_then_blank()) == saved + "\n"
  expect from_json(saved) == zero_then_blank()
}

test "a file has only the times that a cue uses" {
  (timing, written) = each(
    (Timing { up: 4, down: 4 }, `"fade":4.00`),
    (Timing { up: 4, down: 0 }, `"fade":4.00,"down":0.00`),
    (Timing { wait: 0.25 }, `"fade":3.00,"wait":0.25`),
    (Timing { follow: 0 }, `"fade":3.00,"follow":0.00`),
  )
  var show = zero_then_blank()
  for row in 0..2 { show.set_timing(row, timing) }
  contents = saved.replace(`"fade":3.00`, written)
  expect to_json(show) == contents + "\n" and from_json(contents) == show
}

test "a damaged file is refused, with the reason" {
  (good, bad, reason) = each(
    ("[0]", "[101]", "0 to 100"),
    ("[0]", "[0,0]", "needs one level or null for each channel"),
    ("[0]", "[]", "needs one level or null for each channel"),
    ("3.00", "-1", "cues[0].fade"),
    ("3.00", `3,"down":86401`, "cues[0].down"),
    ("3.00", `3,"wait":-1`, "cues[0].wait"),
    ("3.00", `3,"follow":"off"`, "cues[0].follow"),
    ("3.00", "0.125", "at most 2 digits"),
    ("[0]", `[0],"levels":[1]`, "appears twice"),
    (`"2"`, `"1"`, "is out of order"),
    (`"2"`, `"two"`, "must be a cue number"),
    ("label", "lable", "isn't known"),
    (`["Front"]`, "[]", "needs a channel"),
  )
  outcome = to_json(from_json(saved.replace(good, bad))) catch e { "refused: {e}" }
  expect outcome.starts_with("refused") and outcome.contains(reason)
}

test "a crash or a failing disk leaves the old show or the new one" {
  (before, after) = (Show.new(["Old"]), Show.new(["New"]))
  overwrite("show.json", before)
  is_saved = simulate(() => sim.with_crashes(() => {
    save("show.json", after, expected: before) catch _ { return false }
    true
  }))

  Disk.restart(Sim.below(9))
  found = load("show.json")
  expect found == after or (found == before and not is_saved)
}

test "of several editors that save at once, just one succeeds" {
  opened = Show.new(["Old"])
  overwrite("show.json", opened)
  shows = [Show.new(["A"]), Show.new(["B"]), Show.new(["C"])]
  outcomes = tasks.map(shows, show => {
    save("show.json", show, expected: opened) catch ChangedElsewhere(_) { return false }
    true
  })

  expect outcomes.count(is_saved => is_saved) == 1
  expect load("show.json") == outcomes.find(true).map(winner => shows[winner])
}
