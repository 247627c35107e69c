import sim
import system { FakeDisk }
import tasks

with Fs, Disk, FileInfo, FileControl = FakeDisk.new()

test "a crash or a failing disk leaves the old show or the new one" {
  (before, after) = (Show.new(["Old"]), Show.new(["New"]))
  overwrite("show.json", before)
  is_saved = simulate(() => sim.with_crashes(() => {
    save("show.json", after, expected: before) catch _ { return false }
    true
  }))

  Disk.restart(Sim.below(9))
  found = load("show.json")
  expect found == after or (found == before and not is_saved)
}

test "of several editors that save at once, just one succeeds" {
  opened = Show.new(["Old"])
  overwrite("show.json", opened)
  shows = [Show.new(["A"]), Show.new(["B"]), Show.new(["C"])]
  outcomes = tasks.map(shows, show => {
    save("show.json", show, expected: opened) catch ChangedElsewhere(_) { return false }
    true
  })

  expect outcomes.count(is_saved => is_saved) == 1
  expect load("show.json") == outcomes.find(true).map(winner => shows[winner])
}
