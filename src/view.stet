// What the screen shows, and what each key does.
import extra/term_ui as ui
import ./app { App }
import ./figures
import ./study { Study }

// This runs again after every key, so change the state only inside a handler.
pub fn show(edit app: App) {
  ui.label("Beam of {figures.given(app.beam.length)} m on {app.beam.supports().size} supports")
  if ui.is_pressed(:char('q')) { ui.quit() }

  :held(results) = Study(app.beam).outcome else return ui.label("It would fall.")
  for reaction in results.reactions { ui.label("{figures.signed(reaction.force)} kN") }
}
