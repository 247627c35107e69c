// The versions that undo and redo can go back to.

// The lists are Frozen because the editor's state is copied for every key and every frame.
pub type History<T: Copy + Owned> {
  pub readonly earlier: Frozen<List<T>>,
  pub readonly undone: Frozen<List<T>>,
}

pub fn History.new() -> History<T> {
  History { earlier: Frozen.of(List<T>()), undone: Frozen.of(List<T>()) }
}

// Records the version from before an edit.
pub fn History.record(edit self, version: T) {
  @earlier.edit_value(versions => versions.push(version))
  @undone = Frozen.of(List<T>())
}

// Trades the current version for the one before it, if there is one.
pub fn History.undo(edit self, current: T) -> T? {
  // No version is lost, repeated or put out of order.
  claim (result is none) == (old @earlier).is_empty()
  claim match result {
    some(version) => identical(@earlier.value + [version], (old @earlier).value)
      and identical(@undone.value, (old @undone).value + [current])
    none => identical(self, old self)
  }

  version = try @earlier.edit_value(versions => versions.pop())
  @undone.edit_value(versions => versions.push(current))
  version
}

pub fn History.redo(edit self, current: T) -> T? {
  claim (result is none) == (old @undone).is_empty()
  claim match result {
    some(version) => identical(@undone.value + [version], (old @undone).value)
      and identical(@earlier.value, (old @earlier).value + [current])
    none => identical(self, old self)
  }

  version = try @undone.edit_value(versions => versions.pop())
  @earlier.edit_value(versions => versions.push(current))
  version
}
