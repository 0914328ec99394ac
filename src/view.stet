// What the screen shows, and what each key does.
import extra/term_ui as ui
import extra/tui { Key }
import ./app { App }
import ./map_pane
import ./readings_pane

const side_width = 39

// This runs again after every key, so it changes the state only inside a handler.
pub fn show(edit app: App) {
  ui.row(height: :fill, () => {
    ui.panel(
      "Readings",
      width: :fixed(side_width),
      height: :fill,
      () => readings_pane.show(edit app),
    )
    map_pane.show(app)
  })

  map_keys(edit app)
  if is_typed('q') { ui.quit() }
  ui.label("hjkl pan  +- zoom  v plan/section  q quit")
}

fn is_typed(letter: Char) -> Bool { ui.is_pressed(:char(letter)) }

const pans: [(Char, Key, Int, Int); 4] = [
  ('h', :left, -1, 0),
  ('j', :down, 0, 1),
  ('k', :up, 0, -1),
  ('l', :right, 1, 0),
]

fn map_keys(edit app: App) {
  for (letter, arrow, right, down) in pans {
    if is_typed(letter) or ui.is_pressed(arrow, mods: :shift) { app.pan(right, down) }
  }

  if is_typed('+') or is_typed('=') { app.zoom_in() }
  if is_typed('-') { app.zoom_out() }
  if is_typed('0') { app.show_whole_cave() }
  if is_typed('v') { app.flip_view() }
  if is_typed('[') { app.turn_section(-1) }
  if is_typed(']') { app.turn_section(1) }
}
