// These tests run the real main on a fake terminal. Time is simulated, so waiting takes no time.
import file_details
import io
import sockets { FakeSignals }
import system { FakeDisk, FakeEnv, FakeLog, FakeStdin, FakeStdout }
import unix { FakeTerminal }
import ./beam { Beam, fixed, pin, point, spread }

with Env = FakeEnv.new(),
  Fs, Disk, FileInfo, FileControl = FakeDisk.new(),
  Log = FakeLog.new(),
  Signals = FakeSignals.new(),
  Stdin = FakeStdin { input: [], stays_open: true },
  Stdout, Console = FakeStdout.new(),
  Terminal = FakeTerminal.new()

test "q quits, and the terminal is put back" {
  // If the q were lost, the program would rightly keep running.
  run_as_written()
  Stdin.after(2s, "q")
  expect main() == 0 and Terminal.mode is :normal
  expect Stdout.out.contains("Beam")
}

test "Ctrl-C isn't a success" {
  run_as_written()
  Stdin.after(1s, "\x03")
  expect main() == 130
}

test "the terminal is put back after SIGTERM" {
  run_as_written()  // If the signal were lost, the program would rightly keep running.
  Signals.after(1s, :term)
  _ = main()
  expect Terminal.mode is :normal and Signals.exit_signal == :term
}

test "it says so if there's no terminal" {
  Terminal.attached = false
  expect main() == 1 and Log.lines.any(line => line.contains("can't use the terminal"))
}

test "a setup is saved, and the next run carries on from it" {
  run_as_written()
  Stdin.after(1s, "fp\r1.234\t-0.001\rSq")
  expect main() == 0
  Stdin.after(1s, "\tSq")
  expect main() == 0 and Stdout.out.contains("Opened")
  expect setup_file.load("beam.json")
    == Beam.of(10, 20_000, [fixed(5), pin(0), pin(10), spread(0, 10, 10), point(1.234, -0.001)])
}

test "a setup that's saved by name is indented, and no other file is touched" {
  run_as_written()
  Env.arguments = ["roof.json"]
  Fs.files["roof.json"] = copy `{"length":2.5,"stiffness":1}`.bytes
  Stdin.after(1s, "Sq")
  expect main() == 0 and not Fs.files.has("beam.json")
  expect Fs.files["roof.json"].starts_with("\{\n  \"length\": 2.500,\n")
}

test "nothing is saved without being asked" {
  run_as_written()
  Stdin.after(1s, "pqq")
  expect main() == 0 and not Fs.files.has("beam.json")
}

test "a save that fails says so, and the work still counts as unsaved" {
  run_as_written()
  Fs.free_bytes = 0
  Stdin.after(1s, "pS")
  Stdin.after(2s, "q")
  Stdin.after(3s, "\x03")
  expect main() == 130 and Stdout.out.contains("Not saved")
}

test "a save that fails says why, however long the path is" {
  run_as_written()
  folder = "coursework/structures-2/week-07/continuous-beams/problem-4"
  Env.arguments = ["{folder}/roof.json"]
  Fs.files["{folder}/notes.txt"] = []
  Fs.free_bytes = 0
  Stdin.after(1s, "S")
  Stdin.after(2s, "q")
  expect main() == 0 and Stdout.out.contains("Not saved") and Stdout.out.contains("full")
}

test "wherever a link leads, it's refused at the start or saved by one S" {
  run_as_written()
  io.make_folders("a/b")
  name = each<Path>("beam.json", "roof.json")
  if name.display() != "beam.json" { Env.arguments = ["roof.json"] }
  target = each<Path>(
    "new.json",
    "a/b/new.json",
    "a/../new.json",
    "/here/a/new.json",
    "gone/new.json",
    "a/gone/new.json",
    "gone/b/new.json",
    "gone/../new.json",
    "/gone/new.json",
    "gone/",
  )
  file_details.make_symlink(target, "middle.json")
  file_details.make_symlink(each<Path>(target, "middle.json"), name)
  before = (all_names(), file_details.link_target(name))

  saves = each(false, true)
  Stdin.after(1s, if saves { "pSqq" } else { "q" })
  if target.display().contains("gone") {
    expect main() == 1 and Log.lines.any(line => line.contains("folder is missing"))
    expect all_names() == before.0
  } else {
    expect main() == 0 and (setup_file.load(target) is not none) == saves
    expect saves or all_names() == before.0
  }

  expect file_details.link_target(name) == before.1
}

fn all_names() -> List<Text> { io.walk(".", _ => true).map(entry => entry.name) }

test "a link into a folder that I can't write to isn't said to be missing its folder" {
  run_as_written()
  file_details.make_folder("locked", 0o555)
  file_details.make_symlink("locked/roof.json", "beam.json")
  Stdin.after(1s, "S")
  Stdin.after(2s, "q")
  expect main() == 0 and Stdout.out.contains("denied")
}
