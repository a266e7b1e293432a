// What the screen shows, and what each key does.
import extra/term_ui as ui
import ./app { App }

// This runs again after every key, so change the state only inside a handler.
pub fn show(edit app: App) {
  ui.label("Beam of {app.beam.length} m on {app.beam.supports().size} supports")
  if ui.is_pressed(:char('q')) { ui.quit() }
}
