// beam [FILE]
//
// Explores a continuous beam on the whole terminal.
import cli
import error
import io
import screen_io { ScreenIo }
import terminal
import extra/term_ui as ui
import ./app { App }
import ./beam { Beam }
import ./setup_file
import ./view { Explorer }

// Explores the reactions, shear, bending moment and deflection of a beam. Press ? for the keys.
data Options {
  file: cli.File?,  // the setup to open if it exists, and to save when S is pressed (beam.json)
}

Options is cli.Cli { file as "FILE" }

// How long the program has to finish after a signal such as SIGTERM.
const time_to_stop = 5s

// The only way to change a file is to save the setup, at a path that has been read without fault.
// At the start, a link's folder is tried by a save that's never finished.
claim never uses files except [files.read, setup_file.save, setup_file.link_has_folder]
claim never uses setup_file.link_has_folder except [open]
claim never uses setup_file.save except [save]
claim never uses save except [run_on_screen]
claim before run_on_screen(_, path) { setup_file.load(path) returned _ }

fn open(path: Path, is_named: Bool) -> App {
  if setup_file.load(path) is some(beam) {
    var opened = App(beam)
    opened.say("Opened {path.display()}")
    return opened
  }

  if not setup_file.has_folder(path) { fail error.other("its folder is missing") }
  var app = App.with_first_example()
  if is_named {
    app.say("{path.display()} is new. This is an example, and S creates the file.")
  }

  app
}

// Looks at the file, and saves unless that would destroy something. `agreed` is a beam that the
// user has just agreed to replace. Returns the file's beam if it asks about that.
fn save(edit app: App, path: Path, agreed: Beam?) -> Beam? {
  spec was = old app

  // It only replaces a setup, and only one that's the user's own or that they agreed to lose.
  claim before setup_file.save(to, written) {
    written == was.current.beam and last setup_file.load(to) returned found and match found {
      none => true
      some(beam) =>
        beam == written or agreed == beam or (was.saved?.value == beam and not was.has_browsed)
    }
  }

  // Work only counts as saved once the beam that's on the screen is in the file.
  claim before App.mark_saved(marked) { setup_file.save(path, marked.current.beam) returned _ }

  app.mark_not_saved()  // This stands unless the write succeeds.
  in_file = setup_file.load_again(path) catch e {
    app.say("Not saved: {path.display()} can't be opened as a setup: {e}")
    return none
  }

  if in_file is some(found) and agreed != found and objection(app, found, path) is some(reason) {
    app.say("{reason} Another S replaces it.")
    return found
  }

  setup_file.save(path, app.current.beam) catch e {
    app.say("Not saved: {e}")
    return none
  }

  app.mark_saved()
  app.say("Saved in {path.display()}")
  none
}

// Why the user might not mean to replace the beam that was found in the file.
fn objection(app: App, found: Beam, path: Path) -> Text? {
  if found == app.current.beam { return none }
  if not app.was_last_saved(found) { return "Not saved: {path.display()} has changed." }
  if app.has_browsed {
    return "Not saved over {path.display()}: you pressed e for an example."
  }

  none
}

// Looks at the file, and says why it doesn't hold this beam. Returns none if it does.
fn look_for(work: Beam, path: Path) -> Text? {
  claim never uses files except [files.read]
  claim (result is none) == (last setup_file.load(path) returned found and found == work)

  in_file = setup_file.load_again(path) catch e {
    return "{path.display()} can't be opened as a setup: {e}"
  }

  if in_file is none { return "{path.display()} is missing" }
  if in_file == work { none } else { "{path.display()} has changed" }
}

// Takes over the terminal, runs the view until it ends, and then puts the terminal back.
fn run_on_screen(edit explorer: Explorer, path: Path) -> ui.Ending {
  claim before setup_file.save(to, _) { to == path }

  (ending, received) = terminal.full_screen(time_to_stop, screen => with ScreenIo = screen.io() {
    ui.run(edit explorer, (edit draft, edit provider) => with ui.View = edit provider {
      draft.show((edit app, agreed) => save(edit app, path, agreed), work => look_for(work, path))
    })
  })

  // If a signal stopped the program, it exits by that signal once main has returned.
  if received is some(signal) { Signals.exit_with_signal(signal) }
  ending
}

fn main() -> u8 {
  options = cli.read<Options>("beam") catch e { return cli.report(e) }
  path: Path = if options.file is some(file) { file.path() } else { "beam.json" }
  app = open(path, is_named: options.file is not none) catch e {
    return io.report(1, "beam: can't open {path.display()}: {e}")
  }

  var explorer = Explorer(app)
  ending = run_on_screen(edit explorer, path) catch e {
    return io.report(1, "beam: can't use the terminal: {e}")
  }

  match ending {
    :quit => 0
    :interrupted => 130  // as a shell reports Ctrl-C
  }
}
