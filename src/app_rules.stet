// What claims say about editing the notebook, and about its history.
part of app

spec fn App.has_entered(self, before: App) -> Bool {
  purpose = before.prompt else return false
  (was, now) = (before.notebook.lines.value, @notebook.lines.value)
  (at, replaced) = match purpose {
    :add => (was.size, 0)
    :insert(place) => (place, 0)
    :change(place) | :correct(place, _) => (place, 1)
    :find => return false
    :rename(station) => return rename.is_renamed(was, now, station, before.typed.bytes.trim())
  }

  at + replaced <= was.size
    and at < now.size
    and now[at].text == before.typed
    and now == was[..at] + [now[at]] + was[at + replaced..]
}

// The notebooks that these edits lead through, if they're made from the last to the first. Each is
// in the place of the edit that leads to it.
spec fn versions(lines: [Line], edits: [Edit]) -> [[Line]] {
  decreases edits.size
  claim result.size == edits.size

  last = edits.last() else return []
  next = edited(lines, last)
  versions(next, edits[..edits.size - 1]) + [next]
}

// What undo can go back to, the oldest first.
spec fn App.past(self) -> [[Line]] { versions(@notebook.lines, @undos) }

// What redo can go on to, the furthest first.
spec fn App.future(self) -> [[Line]] { versions(@notebook.lines, @redos) }

spec fn App.has_history_of(self, before: App) -> Bool {
  @notebook.lines.value == before.notebook.lines.value
    and @past() == before.past()
    and @future() == before.future()
}

spec fn App.is_one_change_after(self, before: App) -> Bool {
  @past() == before.past() + [before.notebook.lines.value] and @future().size == 0
}

spec fn App.is_one_undo_after(self, before: App) -> Bool {
  @past() + [@notebook.lines.value] == before.past()
    and @future() == before.future() + [before.notebook.lines.value]
}
