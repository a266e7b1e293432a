// beam [FILE]
//
// Explores a continuous beam on the whole terminal.
import cli
import error
import io
import screen_io { ScreenIo }
import terminal
import extra/term_ui as ui
import ./saving { FileMemory }
import ./setup_file
import ./view { Explorer }

// Explores the reactions, shear, bending moment and deflection of a beam. Press ? for the keys.
data Options {
  file: cli.File?,  // the setup to open if it exists, and to save when S is pressed (beam.json)
}

Options is cli.Cli { file as "FILE" }

// How long the program has to finish after a signal such as SIGTERM.
const time_to_stop = 5s

// The only way to change a file is by the rules for S, at a path that has been read without fault.
// At the start, a link's folder is tried by a save that's never finished.
claim never uses files except [files.read, setup_file.save, setup_file.link_has_folder]
claim never uses setup_file.link_has_folder except [open]
claim never uses setup_file.save except [FileMemory.save]
claim never uses FileMemory.save except [run_on_screen]
claim before run_on_screen(_, path) { setup_file.load(path) returned _ }

fn open(path: Path, is_named: Bool) -> Explorer {
  if setup_file.load(path) is some(beam) {
    var opened = Explorer.with_opened(beam)
    opened.app.say("Opened {path.display()}")
    return opened
  }

  if not setup_file.has_folder(path) { fail error.other("its folder is missing") }
  var fresh = Explorer.with_first_example()
  if is_named {
    fresh.app.say("{path.display()} is new. This is an example, and S creates the file.")
  }

  fresh
}

// Takes over the terminal, runs the view until it ends, and then puts the terminal back.
fn run_on_screen(edit explorer: Explorer, path: Path) -> ui.Ending {
  claim before setup_file.save(to, _) { to == path }

  (ending, received) = terminal.full_screen(time_to_stop, screen => with ScreenIo = screen.io() {
    ui.run(edit explorer, (edit draft, edit provider) => with ui.View = edit provider {
      draft.show(path)
    })
  })

  // If a signal stopped the program, it exits by that signal once main has returned.
  if received is some(signal) { Signals.exit_with_signal(signal) }
  ending
}

fn main() -> u8 {
  options = cli.read<Options>("beam") catch e { return cli.report(e) }
  path: Path = if options.file is some(file) { file.path() } else { "beam.json" }
  var explorer = open(path, is_named: options.file is not none) catch e {
    return io.report(1, "beam: can't open {path.display()}: {e}")
  }

  ending = run_on_screen(edit explorer, path) catch e {
    return io.report(1, "beam: can't use the terminal: {e}")
  }

  match ending {
    :quit => 0
    :interrupted => 130  // as a shell reports Ctrl-C
  }
}
