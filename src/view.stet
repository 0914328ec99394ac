// What the screen shows, and what each key does.
import extra/term_ui as ui
import extra/tui { Key }
import ./app { App }
import ./map_pane
import ./prompt
import ./readings_pane
import ./status

const side_width = 39

// This runs again after every key, so it changes the state only inside a handler.
pub fn show(edit app: App) {
  ui.intercept_keys(_ => {
    app.clear_notice()
    false
  })

  status.show_totals(app)
  ui.row(height: :fill, () => {
    ui.panel(
      "Readings",
      width: :fixed(side_width),
      height: :fill,
      () => readings_pane.show(edit app),
    )
    map_pane.show(app)
  })

  if app.prompt is some(purpose) { return prompt.show(edit app, purpose) }
  status.show_place(app)
  ui.label("a add  e edit  ←→ walk  t turn  hjkl pan  +- zoom  v plan/section  q quit")
  editing_keys(edit app)
  walking_keys(edit app)
  map_keys(edit app)
  if is_typed('q') { ui.quit() }
}

fn is_typed(letter: Char) -> Bool { ui.is_pressed(:char(letter)) }

fn editing_keys(edit app: App) {
  if is_typed('a') { app.open_prompt(:add) }
  if is_typed('n') { app.open_prompt(:add, "trip ") }
  if is_typed('f') { app.start_fix() }
  if is_typed('i') { app.open_prompt(:insert(app.selected)) }
  if is_typed('e') or ui.is_pressed(:enter) { app.start_change() }
  if is_typed('x') or ui.is_pressed(:delete) { app.remove_line() }
  if is_typed('u') { app.undo() }
  if is_typed('r') { app.redo() }
}

fn walking_keys(edit app: App) {
  if ui.is_pressed(:right) { app.walk_on() }
  if ui.is_pressed(:left) { app.walk_back() }
  if is_typed('/') { app.open_prompt(:find) }
  if is_typed('t') { app.turn() }
}

const pans: [(Char, Key, Int, Int); 4] = [
  ('h', :left, -1, 0),
  ('j', :down, 0, 1),
  ('k', :up, 0, -1),
  ('l', :right, 1, 0),
]

fn map_keys(edit app: App) {
  for (letter, arrow, right, down) in pans {
    if is_typed(letter) or ui.is_pressed(arrow, mods: :shift) { app.pan(right, down) }
  }

  if is_typed('+') or is_typed('=') { app.zoom_in() }
  if is_typed('-') { app.zoom_out() }
  if is_typed('0') { app.show_whole_cave() }
  if is_typed('v') { app.flip_view() }
  if is_typed('[') { app.turn_section(-1) }
  if is_typed(']') { app.turn_section(1) }
}
