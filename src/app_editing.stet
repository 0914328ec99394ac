part of app

// What the typed line is for. The numbers are places in the notebook.
pub type Purpose =
  | add
  | insert(Size)
  | change(Size)
  // The later lines are typed in one by one, each once the one before is accepted.
  | correct(Size, later: Frozen<List<Offer>>)
  | find
  | rename(station: Text)

// A corrected line, and its place in the notebook.
pub data Offer { at: Size, text: Text }

pub fn App.open_prompt(edit self, purpose: Purpose, typed: Str = "") {
  (@prompt, @typed) = (purpose, typed)
  @notice.clear()
}

pub fn App.close_prompt(edit self) {
  @prompt = none
  @notice.clear()
}

pub fn App.notify(edit self, notice: Str) { @notice = notice }

pub fn App.clear_notice(edit self) { @notice.clear() }

pub fn App.start_change(edit self) {
  line = copy (@notebook.lines.get(@selected) else return)
  @open_prompt(:change(@selected), line.text)
}

// Fixes the station that the caver is at, or changes its fix if it has one.
pub fn App.start_fix(edit self) {
  name = @station_name() else return @open_prompt(:add, "fix ")
  if @notebook.line_fixing(name) is some(at) {
    @select(at)
    @start_change()
  } else {
    @open_prompt(:add, "fix {name} ")
  }
}

pub fn App.start_rename(edit self) {
  station = @station_name() else return @notify("You're at no station, so there's none to rename.")
  @open_prompt(:rename(station))
}

// The names that the next shot is likely to have: from where the caver is, or else from the end of
// the last shot, to the next name in that series. There are none once typing has begun.
pub fn App.suggested_names(self) -> Text? {
  if not @typed.is_empty() or @prompt is some(:find | :rename(_)) { return none }
  cave = @survey.network
  from = cave.names[@station() else (try cave.legs.last()).to]
  "{from} {cave.unused_name_after(from)} "
}

pub fn App.fill_in_names(edit self) { @typed = @suggested_names() else return }

// If the line is refused, it stays in the prompt with the reason.
pub fn App.submit(edit self) {
  // The typed line goes where the prompt says, and no other line changes.
  claim identical(@notebook, old @notebook) or @has_entered(old self)
  claim @is_one_change_after(old self) or @has_history_of(old self)

  // If the lines end up as they were, there's nothing to save and the history is kept.
  claim if @notebook.lines.value == (old @notebook).lines.value {
    @has_history_of(old self) and @saving == old @saving
  }

  @accept(@prompt else return) catch problem { @notice = "Not accepted: {problem.message}" }
}

fn App.accept(edit self, purpose: Purpose) {
  if @typed.is_blank() and purpose is not :change(_) | :correct(_, _) { return @close_prompt() }
  match purpose {
    :add => {
      @record(Edit.insert(@notebook.lines.size, Line.parse(@typed)))
      @open_prompt(:add)
    }
    :insert(at) => {
      @record(Edit.insert(at, Line.parse(@typed)))
      @open_prompt(:insert(at + 1))
    }
    :change(at) => {
      @record(Edit.replace(at, Line.parse(@typed)))
      @close_prompt()
    }
    :correct(at, later) => {
      @record(Edit.replace(at, Line.parse(@typed)))
      if later.is_empty() { @close_prompt() } else { @offer(later) }
    }
    :find => @go_to(copy @typed.trim())
    :rename(station) => @rename(station, copy @typed.trim())
  }
}

fn App.go_to(edit self, name: Str) {
  cave = @survey.network
  station = cave.numbers.get(name) else return @notify("There's no station {name}.")
  @trail.clear()
  if walk.ways_from(cave, station).first() is some(way) {
    @face(way)
  } else {
    @select(@notebook.line_fixing(name) else panic("a station with no shots has a fix"))
  }

  @close_prompt()
}

fn App.rename(edit self, station: Str, name: Str) {
  if name == station { return @close_prompt() }
  lines = rename.renamed_lines(@notebook.lines, station, name)
  verb = if rename.is_in_use(@notebook.lines, name) { "Joined" } else { "Renamed" }
  message = "{verb} {station} to {name} in {lines.size.with_noun("line")}."
  @record(:rewrite(lines), keeps_place: true)

  // The arrows may have chosen another line while the prompt was open, and a join moves the
  // station.
  if @station_name() == name { @camera.follow(@focus()) } else { @go_to(name) }
  @choose_loop_through_selection()
  @close_prompt()
  @notify(message)
}

pub fn App.remove_line(edit self) {
  claim @is_one_change_after(old self) or @has_history_of(old self)
  claim if old @selected < (old @notebook).lines.size {
    @notebook.lines.value == (old @notebook).lines.without(old @selected)
  } else {
    identical(@notebook, old @notebook)
  }

  line = copy (@notebook.lines.get(@selected) else return)
  @record(Edit.remove(@selected)) catch _ { panic("a removal can't fix a station twice") }
  @notice = "Removed (u undoes it): {line.text}"
}

// An edit that would change nothing is left out, so that it doesn't cost the caver their redos.
fn App.record(edit self, change: Edit, keeps_place: Bool = false) {
  claim if succeeds {
    @notebook.lines.value == edited((old @notebook).lines, change)
  }

  claim if fails or @notebook.lines.value == (old @notebook).lines.value {
    identical(@notebook, old @notebook) and @has_history_of(old self) and @saving == old @saving
  } else {
    @is_one_change_after(old self)
  }

  if not @notebook.is_changed_by(change) { return }
  undo = @apply(change)
  @undos.edit_value(undos => undos.push(undo))
  @redos = Frozen.of([])
  if not keeps_place { @go_to_change(change) }
}

pub fn App.undo(edit self) {
  claim if (old self).past().size == 0 {
    @has_history_of(old self)
  } else {
    @is_one_undo_after(old self)
  }

  change = @undos.edit_value(undos => undos.pop()) else return @notify("There's nothing to undo.")
  redo = @apply(change) catch _ { panic("an undo restores an earlier notebook") }
  @redos.edit_value(redos => redos.push(redo))
  @go_to_change(change)
}

pub fn App.redo(edit self) {
  claim if (old self).future().size == 0 {
    @has_history_of(old self)
  } else {
    (old self).is_one_undo_after(self)
  }

  change = @redos.edit_value(redos => redos.pop()) else return @notify("There's nothing to redo.")
  undo = @apply(change) catch _ { panic("a redo restores an earlier notebook") }
  @undos.edit_value(undos => undos.push(undo))
  @go_to_change(change)
}

// Returns the edit that undoes this one.
fn App.apply(edit self, change: Edit) -> Edit {
  // allow(slow-guard): it looks once at each changed line, and the whole cave is worked out next.
  undo = @notebook.apply(change)
  @saving = :due
  (@survey, @sheet, @widest) = worked_out(@notebook.lines, @sheet.projection)

  // Its steps are by the legs' old numbers.
  @trail.clear()
  undo
}

// Goes to the far end of the first line that changed.
fn App.go_to_change(edit self, change: Edit) {
  @stand(min(change.first_place(), max(@notebook.lines.size - 1, 0)), false)
  @choose_loop_through_selection()
}
