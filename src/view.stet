// What the screen shows, and what each key does.
import extra/term_ui as ui
import extra/tui
import ./app { App }
import ./drawing
import ./screen
import ./wording

// This runs again after every key, so change the state only inside a handler.
pub fn show(edit app: App) {
  ui.canvas((edit frame) => screen.draw(edit frame, app))
  status_line(app)
  ui.label(" {key_hints(app)}", style: drawing.faint)
  ui.intercept_keys(event => handle_key(edit app, event))
}

fn status_line(app: App) {
  if not app.notice.is_empty() { return ui.label(" {app.notice}", style: drawing.strong) }
  part = app.selected_part() else return ui.label(" The beam is bare.")
  ui.label(" Selected: {wording.part(part)}", style: tui.Style { color: drawing.selection.color })
}

fn key_hints(app: App) -> Text {
  for_selection = match app.selected_part() {
    some(:support(_)) => "←→ slide  f fix/pin  Tab next  "
    some(:point(_)) => "←→ slide  ↑↓ size  Tab next  "
    some(:spread(_)) => "←→↑↓[] adjust  Tab next  "
    none => ""
  }

  "{for_selection},. cursor  p w s add  c compare  q quit"
}

// Shift makes an arrow go ten times as far.
fn steps(mods: tui.Mods) -> Int {
  if mods.has_shift { 10 } else { 1 }
}

// Returns false if the key means nothing here.
fn handle_key(edit app: App, event: tui.Event) -> Bool {
  app.notice.clear()
  match event {
    :key(:left, mods) => app.slide(-steps(mods))
    :key(:right, mods) => app.slide(steps(mods))
    :key(:up, mods) => app.resize(steps(mods))
    :key(:down, mods) => app.resize(-steps(mods))
    :key(:char('['), :plain) => app.widen(-1)
    :key(:char(']'), :plain) => app.widen(1)
    :key(:tab, mods) => app.select_next(if mods.has_shift { :left } else { :right })
    :key(:char('p'), :plain) => app.add_point_load()
    :key(:char('w'), :plain) => app.add_spread_load()
    :key(:char('s'), :plain) => app.add_support()
    :key(:char('f'), :plain) => app.toggle_hold()
    :key(:char('x') | :delete | :backspace, :plain) => app.remove_selected()
    :key(:char(','), :plain) => app.move_cursor(-1)
    :key(:char('.'), :plain) => app.move_cursor(1)
    :key(:char('<'), :plain) => app.jump_cursor(:left)
    :key(:char('>'), :plain) => app.jump_cursor(:right)
    :key(:char('g'), :plain) => app.next_step()
    :key(:char('c'), :plain) => app.toggle_comparison()
    :key(:char('u'), :plain) => app.undo()
    :key(:char('r'), :plain) => app.redo()
    :key(:char('e'), :plain) => app.next_example()
    :key(:char('q'), :plain) => ui.quit()
    else => return false
  }

  true
}
