// The list of keys.
import extra/term_ui as ui
import extra/tui { Style }

const keys: [(Str, Str); 18] = [
  ("↑ ↓", "choose a line or a loop; also PgUp PgDn Home End"),
  ("Tab", "switch between the readings and the loops"),
  ("a  i", "add lines at the end, or insert them above"),
  ("n  f", "start a new trip, or fix this station"),
  ("s", "set declination, compass, slope, tape or units"),
  ("e  x", "edit this line, or remove it"),
  ("R", "rename this station, or join it to another"),
  ("u  r", "undo and redo"),
  ("→ ←", "walk on and back; among the loops, choose a suspect"),
  ("t  /", "turn to the next way on, or go to a station by name"),
  ("c", "among the loops, type in the chosen correction"),
  ("h j k l", "pan; also Shift and the arrows"),
  ("+ - 0", "zoom in and out, or show the whole cave"),
  ("v  [ ]", "flip between plan and section, or turn the section"),
  ("q", "quit; a file is saved at every change"),
  ("", ""),
  ("Map", "● you   ▲ fixed   dashed: unconnected"),
  ("", "red: a bad loop or a suspect   blue: the chosen loop"),
]

// Returns true when it's dismissed.
pub fn show() -> Bool {
  var is_dismissed = false
  ui.dialog("help", "Keys (Esc closes)", width: :fixed(68), () => {
    for (key, action) in keys {
      ui.row(() => {
        ui.label(key, style: Style { bold: true }, width: :fixed(10))
        ui.label(action)
      })
    }

    is_dismissed = ui.is_pressed(:escape) or ui.is_pressed(:char('?')) or ui.is_pressed(:char('q'))
  })

  is_dismissed
}
