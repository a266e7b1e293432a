// beam [FILE]
//
// Explores a continuous beam on the whole terminal.
import cli
import io
import screen_io { ScreenIo }
import terminal
import extra/term_ui as ui
import ./app { App }
import ./setup_file
import ./view { Explorer }

// Explores the reactions, shear, bending moment and deflection of a beam. Press ? for the keys.
data Options {
  file: cli.File?,  // the setup to open if it exists, and to save when S is pressed (beam.json)
}

Options is cli.Cli { file as "FILE" }

// How long the program has to finish after a signal such as SIGTERM.
const time_to_stop = 5s

// The only way to change a file is to save the setup, at a path that has been read without fault.
claim never uses files except [files.read, setup_file.save]
claim never uses setup_file.save except [run_on_screen]
claim before run_on_screen(_, path) { setup_file.load(path) returned _ }

fn open(path: Path) -> App {
  beam = setup_file.load(path) else return App.with_first_example()
  var app = App(beam)
  app.say("Opened {path.display()}")
  app
}

fn save(edit app: App, path: Path) {
  // Work only counts as saved once the beam that's on the screen is in the file.
  claim before App.mark_saved(marked) { setup_file.save(path, marked.current.beam) returned _ }

  setup_file.save(path, app.current.beam) catch e { return app.say("Not saved: {e}") }
  app.mark_saved()
  app.say("Saved in {path.display()}")
}

// Takes over the terminal, runs the view until it ends, and then puts the terminal back.
fn run_on_screen(edit explorer: Explorer, path: Path) -> ui.Ending {
  claim before setup_file.save(to, _) { to == path }

  (ending, received) = terminal.full_screen(time_to_stop, screen => with ScreenIo = screen.io() {
    ui.run(edit explorer, (edit draft, edit provider) => with ui.View = edit provider {
      draft.show((edit app) => save(edit app, path))
    })
  })

  // If a signal stopped the program, it exits by that signal once main has returned.
  if received is some(signal) { Signals.exit_with_signal(signal) }
  ending
}

fn main() -> u8 {
  options = cli.read<Options>("beam") catch e { return cli.report(e) }
  path: Path = if options.file is some(file) { file.path() } else { "beam.json" }
  app = open(path) catch e {
    return io.report(1, "beam: can't open {path.display()}: {e}")
  }

  var explorer = Explorer(app)
  ending = run_on_screen(edit explorer, path) catch e {
    return io.report(1, "beam: can't use the terminal: {e}")
  }

  match ending {
    :quit => 0
    :interrupted => 130  // as a shell reports Ctrl-C
  }
}
