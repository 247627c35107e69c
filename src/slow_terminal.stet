// Keeps a terminal that has stopped taking output from stopping the program.
//
// An ordinary write blocks everything, even the handling of a signal, until the terminal takes it.
// So here it only joins a backlog, which is sent by a wait that a signal or a key can end.
// session.stet says how these parts fit together.
import screen_io { ScreenIo }
import system { Stdout }
import tasks

// After this long, a frame that's being sent no longer holds up the keys.
const time_to_draw = 20ms

// For this long after a key, no frame is waited for beyond that. The view's loop has to keep
// running, since it tells Esc from Alt by whether another key soon follows.
const time_to_settle = 100ms

const max_read_ahead = 4096
const ctrl_c = "\x03"

// The output that the terminal hasn't taken yet.
pub shared port Backlog = BacklogState { add, take_all, may_flush, allow_flush, forbid_flush }

// A flush can block, so it does nothing unless it has been allowed.
pub type BacklogState { unsent: List<u8> = [], is_flush_allowed: Bool = false }

pub fn BacklogState.new() -> BacklogState { BacklogState {} }
pub fn BacklogState.add(edit self, bytes: [u8]) { @unsent.extend(bytes) }
pub fn BacklogState.take_all(edit self) -> List<u8> { replace(edit @unsent, []) }
pub fn BacklogState.may_flush(self) -> Bool { @is_flush_allowed }
pub fn BacklogState.allow_flush(edit self) { @is_flush_allowed = true }
pub fn BacklogState.forbid_flush(edit self) { @is_flush_allowed = false }

// The keys that were typed while a frame was being sent, and when the view last got a key.
pub shared port Typeahead = TypeaheadState { add, has_keys, take_keys, note_read, is_settling }

pub type TypeaheadState { unread: List<u8> = [], last_read_at: MonotonicTime? = none }

pub fn TypeaheadState.new() -> TypeaheadState { TypeaheadState {} }
pub fn TypeaheadState.add(edit self, bytes: [u8]) { @unread.extend(bytes) }
pub fn TypeaheadState.has_keys(self) -> Bool { not @unread.is_empty() }

pub fn TypeaheadState.take_keys(edit self, max_bytes: Size) -> List<u8> {
  rest = @unread.split_off(min(max_bytes, @unread.size))
  replace(edit @unread, rest)
}

pub fn TypeaheadState.note_read(edit self, now: MonotonicTime) { @last_read_at = now }

pub fn TypeaheadState.is_settling(self, now: MonotonicTime) -> Bool {
  @last_read_at is some(then) and now - then < time_to_settle
}

// Sends the backlog, and returns false if the wait was ended first. A terminal that has closed will
// never take it, so then it's dropped.
fn send_backlog() -> Bool {
  unsent = Backlog.take_all()
  if unsent.is_empty() { return true }
  sent = match Stdout.write_unbuffered(unsent, 0) {
    :done | :failed(_) | :malformed => return true
    :torn(count) => count
    :canceled | :timed_out => 0
  }

  added_meanwhile = Backlog.take_all()
  Backlog.add(unsent[sent..] + added_meanwhile)
  false
}

// Returns none if the wait was ended or the input has closed, which the next read will find too.
fn read_ahead() -> List<u8>? {
  match ScreenIo.read(max_read_ahead) {
    :bytes(typed) => typed
    :closed | :timed_out | :canceled | :malformed => none
  }
}

fn send_backlog_until_a_key() {
  _ = tasks.cancel_when(send_backlog, () => {
    if tasks.sleep(time_to_draw) is not :woke or Typeahead.has_keys() { return }
    if read_ahead() is some(typed) { Typeahead.add(typed) }
  })
}

// Any other key is dropped, since one that follows Ctrl-Z may be meant for the shell.
fn wait_for_ctrl_c() {
  if tasks.sleep(time_to_draw) is not :woke { return }
  while read_ahead() is some(typed) {
    if typed.contains(ctrl_c) { return Typeahead.add(ctrl_c) }
  }
}

// Call this just before std/terminal leaves the full screen, since the few bytes that do that have
// to arrive before the shell is back. It sends the backlog, and if the terminal takes all of it,
// lets those bytes through and returns true.
pub fn prepare_to_leave_screen() -> Bool {
  is_ready = send_backlog()
  if is_ready { Backlog.allow_flush() }
  is_ready
}

// Wraps Stdout around `terminal.full_screen`, so that what std/terminal writes joins the backlog
// too.
pub data HeldOutput {}

pub HeldOutput is Stdout {
  forward write_unbuffered

  fn write(self, data: [u8]) { Backlog.add(data) }

  fn flush(self) -> Stdout.flush {
    if not Backlog.may_flush() { return :done }
    Backlog.forbid_flush()
    Stdout.write(Backlog.take_all())
    Stdout.flush()
  }
}

// Wraps the terminal's ScreenIo. It waits for the terminal to take each frame, so a slow one gets
// fewer of them, but it goes on reading keys, so Ctrl-C gets through.
pub data PatientScreen {}

pub PatientScreen is ScreenIo {
  forward size, palette, is_full_screen, hold, release, write, wait_for_resize

  fn draw(self, text: Str) -> ScreenIo.draw {
    Backlog.add(text.bytes)
    if Typeahead.is_settling(Clock.monotonic()) {
      _ = tasks.limit_waits(time_to_draw, send_backlog)
    } else {
      send_backlog_until_a_key()
    }

    :done
  }

  fn read(self, max_bytes: Size) -> ScreenIo.read {
    if not Typeahead.has_keys() { send_backlog_until_a_key() }
    input: ScreenIo.read = if Typeahead.has_keys() {
      :bytes(Typeahead.take_keys(max_bytes))
    } else {
      ScreenIo.read(max_bytes)
    }

    match input {
      :bytes(_) => Typeahead.note_read(Clock.monotonic())
      :closed | :timed_out | :canceled | :malformed => {}
    }

    input
  }

  fn suspend(self) -> ScreenIo.suspend {
    if not tasks.cancel_when(prepare_to_leave_screen, wait_for_ctrl_c) { return :unavailable }
    outcome = ScreenIo.suspend()
    Backlog.forbid_flush()
    outcome
  }
}
