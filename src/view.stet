// What the screen shows, and what each key does.
import extra/term_ui as ui
import ./app { App }
import ./screen

// This runs again after every key, so change the state only inside a handler.
pub fn show(edit app: App) {
  ui.canvas((edit frame) => screen.draw(edit frame, app))
  ui.label(" {app.notice}")
  if ui.is_pressed(:char('e')) { app.next_example() }
  if ui.is_pressed(:char('q')) { ui.quit() }
}
