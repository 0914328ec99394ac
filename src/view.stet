// What the screen shows, and what each key does.
import extra/term_ui as ui
import extra/tui { Key }
import ./app { App }
import ./map_pane
import ./readings_pane
import ./status

const side_width = 39

// This runs again after every key, so it changes the state only inside a handler.
pub fn show(edit app: App) {
  status.show_totals(app)
  ui.row(height: :fill, () => {
    ui.panel(
      "Readings",
      width: :fixed(side_width),
      height: :fill,
      () => readings_pane.show(edit app),
    )
    map_pane.show(app)
  })

  status.show_place(app)
  walking_keys(edit app)
  map_keys(edit app)
  if is_typed('q') { ui.quit() }
  ui.label("←→ walk  t turn  hjkl pan  +- zoom  v plan/section  q quit")
}

fn is_typed(letter: Char) -> Bool { ui.is_pressed(:char(letter)) }

fn walking_keys(edit app: App) {
  if ui.is_pressed(:right) { app.walk_on() }
  if ui.is_pressed(:left) { app.walk_back() }
  if is_typed('t') { app.turn() }
}

const pans: [(Char, Key, Int, Int); 4] = [
  ('h', :left, -1, 0),
  ('j', :down, 0, 1),
  ('k', :up, 0, -1),
  ('l', :right, 1, 0),
]

fn map_keys(edit app: App) {
  for (letter, arrow, right, down) in pans {
    if is_typed(letter) or ui.is_pressed(arrow, mods: :shift) { app.pan(right, down) }
  }

  if is_typed('+') or is_typed('=') { app.zoom_in() }
  if is_typed('-') { app.zoom_out() }
  if is_typed('0') { app.show_whole_cave() }
  if is_typed('v') { app.flip_view() }
  if is_typed('[') { app.turn_section(-1) }
  if is_typed(']') { app.turn_section(1) }
}
