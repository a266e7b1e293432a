// How main treats its terminal, and a file's name that's a symbolic link. These tests call it with
// fakes that they can reach into. Time is simulated, so waiting takes no time.
import file_details
import io
import sockets { FakeSignals }
import system { FakeDisk, FakeEnv, FakeLog, FakeStdin, FakeStdout }
import unix { FakeTerminal }

with Env = FakeEnv.new(),
  Fs, Disk, FileInfo, FileControl = FakeDisk.new(),
  Log = FakeLog.new(),
  Signals = FakeSignals.new(),
  Stdin = FakeStdin { input: [], stays_open: true },
  Stdout, Console = FakeStdout.new(),
  Terminal = FakeTerminal.new()

// The terminal

test "q quits, and the terminal is put back" {
  // If the q were lost, the program would rightly keep running.
  run_as_written()
  Stdin.after(2s, "q")
  expect main() == 0 and Terminal.mode is :normal
  expect Stdout.out.contains("Beam")
}

test "Ctrl-C isn't a success" {
  run_as_written()
  Stdin.after(1s, "\x03")
  expect main() == 130
}

test "the terminal is put back after SIGTERM" {
  run_as_written()  // If the signal were lost, the program would rightly keep running.
  Signals.after(1s, :term)
  _ = main()
  expect Terminal.mode is :normal and Signals.exit_signal == :term
}

test "it says so if there's no terminal" {
  Terminal.attached = false
  expect main() == 1 and Log.lines.any(line => line.contains("can't use the terminal"))
}

// Symbolic links

fn all_names() -> List<Text> { io.walk(".", _ => true).map(entry => entry.name) }

test "wherever a link leads, it's refused at the start or saved by one S" {
  run_as_written()
  io.make_folders("a/b")
  name = each<Path>("beam.json", "roof.json")
  if name.display() != "beam.json" { Env.arguments = ["roof.json"] }
  target = each<Path>(
    "new.json",
    "a/b/new.json",
    "a/../new.json",
    "/here/a/new.json",
    "gone/new.json",
    "a/gone/new.json",
    "gone/b/new.json",
    "gone/../new.json",
    "/gone/new.json",
    "gone/",
  )
  file_details.make_symlink(target, "middle.json")
  file_details.make_symlink(each<Path>(target, "middle.json"), name)
  before = (all_names(), file_details.link_target(name))

  saves = each(false, true)
  Stdin.after(1s, if saves { "pSqq" } else { "q" })
  if target.display().contains("gone") {
    expect main() == 1 and Log.lines.any(line => line.contains("folder is missing"))
    expect all_names() == before.0
  } else {
    expect main() == 0 and (setup_file.load(target) is not none) == saves
    expect saves or all_names() == before.0
  }

  expect file_details.link_target(name) == before.1
}

test "a link into a folder that I can't write to isn't said to be missing its folder" {
  run_as_written()
  file_details.make_folder("locked", 0o555)
  file_details.make_symlink("locked/roof.json", "beam.json")
  Stdin.after(1s, "S")
  Stdin.after(2s, "q")
  expect main() == 0 and Stdout.out.contains("denied")
}
