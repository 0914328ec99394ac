// What the screen shows, and what each key does.
import extra/term_ui as ui
import ./app { App }
import ./readings_pane

// This runs again after every key, so it changes the state only inside a handler.
pub fn show(edit app: App) {
  ui.panel("Readings", height: :fill, () => readings_pane.show(edit app))
  if ui.is_pressed(:char('q'), help: "quit") { ui.quit() }
  ui.key_help()
}
