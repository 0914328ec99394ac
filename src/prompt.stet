// The line at the bottom of the screen, where the caver types.
import extra/term_ui as ui
import extra/tui { Style }
import ./app { App, Purpose }
import ./line { Keyword }

// A longer name is cut short in the title, which leaves room to type in 80 columns.
const name_width = 48

// Takes three rows.
pub fn show(edit app: App, purpose: Purpose) {
  ui.intercept_keys(event => {
    match event {
      :key(:escape, :plain) => app.close_prompt()
      :key(:tab, :plain) => app.fill_in_names()
      // The input would join the lines, and a title or a comment would then swallow the rest.
      :paste(text) if has_several_lines(text) => app.notify("Not pasted: that's more than one line")
      else => return false
    }

    true
  })

  ui.row(gap: 1, () => {
    ui.label(title(purpose), style: Style { bold: true })
    if ui.text_input("typed", edit app.typed) { app.submit() }
  })

  if app.notice.is_empty() {
    ui.label(hint(purpose, app.typed), style: Style { dim: true })
  } else {
    ui.label(app.notice, style: Style { color: :red })
  }

  names = if app.suggested_names() is some(both) { "Tab types {both} " } else { "" }
  ui.label("{names}Enter accepts  Esc closes")
}

fn has_several_lines(text: Str) -> Bool { text.trim_end().chars.any(c => c is '\n' | '\r') }

fn title(purpose: Purpose) -> Text {
  match purpose {
    :add => "Add:"
    :insert(at) => "New line {at + 1}:"
    :change(at) | :correct(at, _) => "Line {at + 1}:"
    :find => "Go to station:"
    :rename(station) => "Rename {tui.truncate(station, name_width)} to:"
  }
}

fn hint(purpose: Purpose, typed: Str) -> Str {
  if purpose is :find { return "" }
  if purpose is :rename(_) {
    return "a new name, or one that's in use to join the two stations"
  }

  keyword = if typed.cut(' ') is (first, some(_)) { Keyword.read(first) } else { none }
  match keyword {
    some(:fix) => "fix  station  east  north  altitude"
    some(:set) => "set  declination|compass|slope degrees  or  tape length  or  units feet|metres"
    some(:trip) => "trip  date, place and team"
    none => "from  to  compass  slope  tape  [left right up down]  [# comment]"
  }
}
