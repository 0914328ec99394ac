// What the screen shows, and what each key does.
import extra/term_ui as ui
import extra/tui { Key }
import ./app { App }
import ./help
import ./loops_pane
import ./map_pane
import ./prompt
import ./readings_pane
import ./status

// The left pane is wider than this only on a screen that's wider than the smallest.
const min_side_width = 39
const smallest_screen = 80
const borders = 2

// This runs again after every key, so it changes the state only inside a handler.
pub fn show(edit app: App, has_file: Bool) {
  // Only these four change the notebook, and each waits for its own key.
  claim identical(app.notebook, old app.notebook)
    or App.submit called
    or App.remove_line called
    or App.undo called
    or App.redo called
  claim before App.submit(_) { last ui.text_input returned true }
  claim before App.remove_line(_) { was_pressed(:char('x')) or was_pressed(:delete) }
  claim before App.undo(_) { was_pressed(:char('u')) }
  claim before App.redo(_) { was_pressed(:char('r')) }

  ui.intercept_keys(event => {
    // No key but Backspace does anything with Alt.
    if event is :key(key, mods) and mods.has_alt and key != :backspace { return true }
    app.clear_notice()
    false
  })

  status.show_totals(app, has_file)
  ui.with_size((columns, _) => ui.row(height: :fill, () => {
    show_side(edit app, side_width(app, columns))
    map_pane.show(app)
  }))

  if app.prompt is some(purpose) { return prompt.show(edit app, purpose) }
  status.show_place(app)
  match app.pane {
    :readings => {
      ui.label("? help  a add  e edit  Tab loops  ←→ walk  hjkl pan  +- zoom  v view  q quit")
      readings_keys(edit app)
      walking_keys(edit app)
    }
    :loops => {
      ui.label("? help  ↑↓ loop  ←→ suspect  c correct  e edit  Tab readings  v view  q quit")
      loops_keys(edit app)
    }
  }

  shared_keys(edit app)
  map_keys(edit app)
  if app.is_showing_help and help.show() { app.is_showing_help = false }
}

spec fn was_pressed(wanted: Key) -> Bool {
  last ui.is_pressed(key, _, _) returned true and key == wanted
}

// It grows as far as the names need, up to half the screen.
fn side_width(app: App, screen: Size) -> Size {
  if screen <= smallest_screen { return min_side_width }
  wanted = match app.pane {
    :readings => readings_pane.wanted_width(app)
    :loops => loops_pane.wanted_width(app)
  }

  (wanted + borders).clamp(min_side_width, screen / 2)
}

fn show_side(edit app: App, width: Size) {
  title = if app.pane is :readings { "Readings" } else { "Loops, worst first" }
  ui.panel(title, width: :fixed(width), height: :fill, () => {
    match app.pane {
      :readings => readings_pane.show(edit app, width - borders)
      :loops => loops_pane.show(edit app, width - borders)
    }

    // It's in here so that the map doesn't change size as this comes and goes.
    status.show_values_used(app)
  })
}

fn is_typed(letter: Char) -> Bool { ui.is_pressed(:char(letter)) }

fn readings_keys(edit app: App) {
  if is_typed('a') { app.open_prompt(:add) }
  if is_typed('n') { app.open_prompt(:add, "trip ") }
  if is_typed('s') { app.open_prompt(:add, "set ") }
  if is_typed('f') { app.start_fix() }
  if is_typed('R') { app.start_rename() }
  if is_typed('i') { app.open_prompt(:insert(app.selected)) }
  if is_typed('x') or ui.is_pressed(:delete) { app.remove_line() }
}

fn loops_keys(edit app: App) {
  claim identical(app.notebook, old app.notebook)

  if ui.is_pressed(:right) { app.next_suspect(1) }
  if ui.is_pressed(:left) { app.next_suspect(-1) }
  if is_typed('c') { app.offer_correction() }
}

fn shared_keys(edit app: App) {
  if ui.is_pressed(:tab) { app.switch_pane() }
  if is_typed('e') or ui.is_pressed(:enter) { app.start_change() }
  if is_typed('u') { app.undo() }
  if is_typed('r') { app.redo() }
  if is_typed('?') { app.is_showing_help = true }
  if is_typed('q') { ui.quit() }
}

fn walking_keys(edit app: App) {
  claim identical(app.notebook, old app.notebook)

  if ui.is_pressed(:right) { app.walk_on() }
  if ui.is_pressed(:left) { app.walk_back() }
  if is_typed('/') { app.open_prompt(:find) }
  if is_typed('t') { app.turn() }
}

const pans: [(Char, Key, Int, Int); 4] = [
  ('h', :left, -1, 0),
  ('j', :down, 0, 1),
  ('k', :up, 0, -1),
  ('l', :right, 1, 0),
]

fn map_keys(edit app: App) {
  claim identical(app.notebook, old app.notebook)

  for (letter, arrow, right, down) in pans {
    if is_typed(letter) or ui.is_pressed(arrow, mods: :shift) { app.pan(right, down) }
  }

  if is_typed('+') or is_typed('=') { app.zoom_in() }
  if is_typed('-') { app.zoom_out() }
  if is_typed('0') { app.show_whole_cave() }
  if is_typed('v') { app.flip_view() }
  if is_typed('[') { app.turn_section(-1) }
  if is_typed(']') { app.turn_section(1) }
}
