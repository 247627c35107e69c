import io
import system

test "no reason for a failed save is too long to be shown whole" {
  reason = each(system.FsError.all)
  message = "{io.Error { path: "long/".repeat(30) + "show.json", reason }}"
  expect tail_of(message).ends_with(message.cut_text("show.json").1 else panic("it has the path"))
}
