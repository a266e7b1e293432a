// What the screen shows, and what each key does.
import extra/term_ui as ui
import ./app { App }
import ./figures
import ./stability

// This runs again after every key, so change the state only inside a handler.
pub fn show(edit app: App) {
  ui.label("Beam of {figures.given(app.beam.length)} m on {app.beam.supports().size} supports")
  if stability.mechanism(app.beam.supports()) is not none { ui.label("It would fall.") }
  if ui.is_pressed(:char('q')) { ui.quit() }
}
