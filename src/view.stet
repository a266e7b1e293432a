// What each key does, and the rows at the foot of the screen: the status line, the hints and the
// forms. screen.stet draws what's above them.
import extra/term_ui as ui
import extra/tui
import ./app { App }
import ./beam { Beam }
import ./drawing
import ./form { Form }
import ./pages
import ./saving { FileMemory, Question, Reply }
import ./screen
import ./wording

pub type Explorer {
  pub app: App,
  pub readonly file_memory: FileMemory,
  pub readonly mode: Mode = :exploring,
  // It's open only until the next key.
  question: Question? = none,
}

pub type Mode = exploring | typing(Form) | help | results

pub fn Explorer.with_opened(beam: Beam) -> Explorer {
  Explorer { app: App(beam), file_memory: FileMemory.of(beam) }
}

pub fn Explorer.with_first_example() -> Explorer {
  Explorer { app: App.with_first_example(), file_memory: FileMemory.of_missing_file() }
}

// This runs again after every key, so change the state only inside a handler. `path` is the file
// that S saves and q looks at.
pub fn Explorer.show(edit self, path: Path) {
  match edit @mode {
    :exploring => {
      unlabeled = main_screen(@app)
      status_line(@app)
      key_hints(@app, unlabeled)
      ui.intercept_keys(event => @handle_key(event, path))
    }
    :typing(open) => {
      _ = main_screen(@app)
      if show_form(edit open, edit @app) { @mode = :exploring }
    }
    :help => {
      pages.help()
      if is_closing_page() { @mode = :exploring }
    }
    :results => {
      pages.results(@app)
      if is_closing_page() { @mode = :exploring }
    }
  }
}

// Returns how many parts it drew without a label.
fn main_screen(app: App) -> Int {
  var unlabeled = 0
  ui.canvas((edit frame) => { unlabeled = screen.draw(edit frame, app) })
  unlabeled
}

fn is_closing_page() -> Bool {
  ui.is_pressed(:escape) or ['?', 't', 'q'].any(key => ui.is_pressed(:char(key)))
}

// A field needs room for the longest number, -999999999.999, and for the cursor after it.
const field_width = 15

// Returns true at Enter.
fn show_fields(edit fields: [form.Field]) -> Bool {
  var is_submitted = false
  ui.row(gap: 1, padding: (1, 0), () => {
    for edit field in fields {
      ui.label("{field.label}:", style: drawing.strong)
      if ui.text_input(field.label, edit field.typed, placeholder: field.placeholder()) {
        is_submitted = true
      }
    }
  })

  is_submitted
}

fn row_width(fields: [form.Field]) -> Int {
  1 + fields.sum(field => tui.display_width(" {field.label}: ") + field_width)
}

// At 80 by 24, four rows of fields could leave no room for the diagrams.
fn fields_per_row(fields: [form.Field], columns: Int) -> Int {
  if row_width(fields) <= columns { return fields.size }
  if fields.chunks(2).all(pair => row_width(pair) <= columns) { 2 } else { 1 }
}

// It takes the last rows, so the diagrams stay in view. Returns true once it's finished.
fn show_form(edit open: Form, edit app: App) -> Bool {
  var is_submitted = false
  ui.with_size(height: :fit, (columns, _) => {
    per_row = fields_per_row(open.fields, columns)
    for first in 0..open.fields.size by per_row {
      if show_fields(edit open.fields[first..first + per_row]) { is_submitted = true }
    }
  })

  if app.notice.is_empty() {
    message("Enter apply  Tab next  Esc cancel  A blank keeps its value.", drawing.faint)
  } else {
    message(app.notice, drawing.alarm)
  }

  is_canceled = ui.is_pressed(:escape)
  if not is_submitted and not is_canceled { return false }
  app.clear_notice()
  if is_canceled { return true }
  open.apply(edit app) catch e {
    match e {
      form.Mistake(mistake) => app.say(mistake.message)
      beam.Refusal(refusal) => app.say(refusal.message)
    }

    return false
  }

  true
}

// It wraps, since a number that's cut short would mislead.
fn message(text: Str, style: tui.Style) { ui.column(padding: (1, 0), () => ui.text(text, style)) }

fn status_line(app: App) {
  if not app.notice.is_empty() { return message(app.notice, drawing.strong) }
  part = app.selected_part() else return message("The beam is bare.", drawing.plain)
  message("Selected: {wording.part(part)}", tui.Style { color: drawing.selection.color })
}

// As many as fit, with the most useful first. A part with no label may be hidden under another, so
// a warning about those comes before them all.
fn key_hints(app: App, unlabeled: Int) {
  for_selection: List<Str> = match app.selected_part() {
    some(:support(_)) => ["←→ slide", "f fix/pin"]
    some(:point(_) | :couple(_)) => ["←→ slide", "↑↓ size"]
    some(:spread(_)) => ["←→ slide", "↑↓ size", "[] width"]
    some(:hinge(_)) => ["←→ slide"]
    none => []
  }

  others: List<Str> = [
    "Tab select", ",. cursor", "p w m s h add", "c compare", "q quit", "S save", "x remove",
    "t table", "e examples",
  ]
  var hints =
    (["? help"] + for_selection + others).map(hint => tui.Run { text: hint, style: drawing.faint })
  if unlabeled > 0 {
    hints.insert(0, tui.Run { text: "{unlabeled} unlabeled, see t", style: drawing.alarm })
  }

  ui.canvas(
    height: :fixed(1),
    (edit frame) => frame.put_row(0, 0, drawing.flow(hints, frame.columns)[0]),
  )
}

// Shift makes an arrow go ten times as far.
fn steps(mods: tui.Mods) -> Int {
  if mods.has_shift { 10 } else { 1 }
}

// Returns false if the key means nothing here. Any key closes an open question.
fn Explorer.handle_key(edit self, event: tui.Event, path: Path) -> Bool {
  edit app = @app
  app.clear_notice()
  asked = @question.take()
  match event {
    :key(:left, mods) => app.slide(-steps(mods))
    :key(:right, mods) => app.slide(steps(mods))
    :key(:up, mods) => app.resize(steps(mods))
    :key(:down, mods) => app.resize(-steps(mods))
    :key(:char('['), :plain) => app.widen(-1)
    :key(:char(']'), :plain) => app.widen(1)
    :key(:tab, mods) => app.select_next(if mods.has_shift { :left } else { :right })
    :key(:char('p'), :plain) => app.add_point_load()
    :key(:char('w'), :plain) => app.add_spread_load()
    :key(:char('m'), :plain) => app.add_couple()
    :key(:char('s'), :plain) => app.add_support()
    :key(:char('h'), :plain) => app.add_hinge()
    :key(:char('f'), :plain) => app.toggle_hold()
    :key(:char('='), :plain) => app.equalize_spans()
    :key(:char('x') | :delete | :backspace, :plain) => app.remove_selected()
    :key(:char(','), :plain) => app.move_cursor(-1)
    :key(:char('.'), :plain) => app.move_cursor(1)
    :key(:char('<'), :plain) => app.jump_cursor(:left)
    :key(:char('>'), :plain) => app.jump_cursor(:right)
    :key(:char('g'), :plain) => app.next_step()
    :key(:char('c'), :plain) => app.toggle_comparison()
    :key(:char('u'), :plain) => app.undo()
    :key(:char('r'), :plain) => app.redo()
    :key(:enter, :plain) => if app.selected_part() is some(part) {
      @mode = :typing(Form.for_part(part))
    }
    :key(:char('b'), :plain) => @mode = :typing(Form.for_beam(app))
    :key(:char('@'), :plain) => @mode = :typing(Form.for_cursor(app))
    :key(:char('e'), :plain) => {
      app.next_example()
      @file_memory.note_example_chosen()
    }
    :key(:char('t'), :plain) => @mode = :results
    :key(:char('?'), :plain) => @mode = :help
    :key(:char('S'), :plain) => {
      reply = @file_memory.save(app, path, asked)
      @tell(reply)
    }
    :key(:char('q'), :plain) => match @file_memory.quit_warning(app, path, asked) {
      some(warning) => @tell(warning)
      none => ui.quit()
    }
    else => return false
  }

  true
}

fn Explorer.tell(edit self, reply: Reply) {
  @app.say(reply.notice)
  @question = reply.question
}
