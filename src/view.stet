// What the screen shows, and what each key does.
import extra/term_ui as ui
import extra/tui
import ./app { App }
import ./screen

// This runs again after every key, so change the state only inside a handler.
pub fn show(edit app: App) {
  ui.canvas((edit frame) => screen.draw(edit frame, app))
  ui.label(" {app.notice}")
  ui.intercept_keys(event => handle_key(edit app, event))
}

// Returns false if the key means nothing here.
fn handle_key(edit app: App, event: tui.Event) -> Bool {
  app.notice.clear()
  match event {
    :key(:char(','), :plain) => app.move_cursor(-1)
    :key(:char('.'), :plain) => app.move_cursor(1)
    :key(:char('<'), :plain) => app.jump_cursor(:left)
    :key(:char('>'), :plain) => app.jump_cursor(:right)
    :key(:char('g'), :plain) => app.next_step()
    :key(:char('e'), :plain) => app.next_example()
    :key(:char('q'), :plain) => ui.quit()
    else => return false
  }

  true
}
