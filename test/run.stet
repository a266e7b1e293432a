// Types into the built program, PROGRAM, on a terminal of its own, and checks what it draws.
import exec
import file_details
import io
import net
import settings
import tasks
import extra/tui

// Plays the program's output on `screen`, which is a terminal emulator, until that shows `text`.
fn wait_for(terminal: net.Conn, edit screen: tui.Pane, text: Str) {
  while not screen.frame(0).text().contains(text) {
    output = tasks.limit_waits(30s, () => terminal.next()) catch _ { none }
    _ = screen.push(output else panic("it didn't show {text}, but {screen.frame(0).text()}"))
  }
}

// Runs the program once. Each step is some keys, and the text that they should bring up.
fn session(program: exec.Command, steps: [(Str, Str)], on_start: fn() = do_nothing) {
  options = exec.Start {
    input: :terminal,
    output: :terminal,
    rows: 24,
    columns: 80,
    input_permit: exec.any_input(),
  }

  :started(child) = exec.start(program, options) else panic("it didn't start")
  terminal = Exec.stream(child, :input) else panic("it has no terminal")
  var screen = tui.Pane.new(80, 24, 0)
  wait_for(terminal, edit screen, "? help")
  on_start()
  for (keys, text) in steps {
    terminal.add(keys.bytes)
    wait_for(terminal, edit screen, text)
  }

  terminal.add("q".bytes)

  // Read to the end, since it can't end while the terminal's buffer is full.
  while tasks.limit_waits(30s, () => terminal.next()) is not none {}
  if not exec.wait_for_end(child) is :exited(0) { panic("it didn't end cleanly") }
}

fn do_nothing() {}

fn put_pipe(path: Path) {
  {
    io.remove(path)
    file_details.make_pipe(path, 0o600)
  } catch e {
    panic("no pipe: {e}")
  }
}

fn expect_missing_folder(program: exec.Command) {
  refused = exec.run(program, timeout: 30s)
  if refused.status is not :exited(1) or not refused.error.contains("folder is missing") {
    panic("a missing folder wasn't refused")
  }

  if io.exists("nowhere") { panic("it made the folder") }
}

// Far more spans than the screen has columns, each 6 m long under 12 kN/m.
fn long_viaduct() -> Text {
  var parts: List<Text> = [`{"spread":{"from":0,"to":1800,"intensity":12}}`]
  for at in 0..=1800 by 6 {
    parts.push(`{"support":{"hold":"pinned","at":` + "{at}" + "}}")
  }

  `{"length":1800,"stiffness":20000,"parts":[` + parts.join(",") + "]}"
}

// The same with a hinge over each inner pin, so that it's 300 simple spans, under a load that
// slopes.
fn hinged_viaduct() -> Text {
  var parts: List<Text> = [
    `{"spread":{"from":0,"to":1800,"intensity":0,"end_intensity":3600}}`,
    `{"couple":{"at":903,"moment":60}}`,
  ]
  for at in 0..=1800 by 6 {
    parts.push(`{"support":{"hold":"pinned","at":` + "{at}" + "}}")
    if 0 < at < 1800 { parts.push(`{"hinge":{"at":` + "{at}" + "}}") }
  }

  `{"length":1800,"stiffness":20000,"parts":[` + parts.join(",") + "]}"
}

fn main() {
  program = settings.program("PROGRAM") else panic("PROGRAM isn't set")
  session(program, [("\x1b[D", "min -31.288 at 4.9 m"), ("S", "Saved in beam.json")])
  session(program, [(".", "Selected: pinned support at 4.9 m")])

  // Far from its ends the moment over a support is wL²/12, and the first one's is wL²(3 - √3)/12.
  io.save("beam.json", long_viaduct())
  session(program, [("@900\r", "M -36.000 kN·m"), (".", "min -45.646 at 6 m")])

  // One more support by the left end moves all the inner ones, to spans of 1800/301 m.
  session(program, [("@1\rs=", "301 spans of about 5.980 m."), ("uu", "min -45.646 at 6 m")])

  // In the middle of a simple span the moment is wL²/8 for the mean load, and a couple splits
  // evenly.
  io.save("beam.json", hinged_viaduct())
  session(program, [("@3\r", "M +27 kN·m"), ("@903\r", "M +8097 → +8157 kN·m"), ("S", "Saved in")])

  // Only the built program is held to the limits, which don't list a file's folder.
  io.make_folders("week")
  session("{program} week/roof.json", [("", "week/roof.json is new"), ("S", "Saved in week/")])
  expect_missing_folder("{program} nowhere/roof.json")

  // A link into a missing folder is refused too, until the folder is made.
  io.remove("beam.json")
  file_details.make_symlink("nowhere/roof.json", "roof.json")
  file_details.make_symlink("roof.json", "beam.json")
  expect_missing_folder("{program} roof.json")
  expect_missing_folder(program)
  io.make_folders("nowhere")
  session("{program} roof.json", [("", "roof.json is new"), ("S", "Saved in roof.json")])
  if io.list_names("nowhere") != ["roof.json"]
      or file_details.link_target("roof.json") != "nowhere/roof.json".bytes {
    panic("it didn't save through the link")
  }

  // Reading a pipe would wait forever for something to write to it.
  session("{program} pipe.json", [("S", "Not saved")], on_start: () => put_pipe("pipe.json"))
  io.save("beam.json", long_viaduct())
  session(program, [("q", "can't be opened as a setup")], on_start: () => put_pipe("beam.json"))
}
