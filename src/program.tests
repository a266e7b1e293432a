// Keeps the real main running at 80 by 24 on a simulated machine, so that a test can look at its
// file, or change it, between keys.
import json
import extra/tui
import server/scenarios { HostProcess, read_file, start_command, wait, write_file }
import ./beam { Beam, pin, point }
import ./examples { Example }
import ./main

// Runs the scene on a new machine, where it can launch the program. The test has to be declared
// `with scenarios`.
pub fn play(scene: fn()) { scenarios.run(main.main, autostart: false, scene) }

pub fn launch(arguments: Str) -> HostProcess {
  program = start_command(arguments, has_terminal: true)
  wait(100ms)
  program
}

// Types the keys, and returns the words that are then on the screen.
pub fn press(program: HostProcess, keys: Str) -> Text {
  program.type_text(keys)
  wait(100ms)
  var pane = tui.Pane.new(80, 24, 0)
  _ = pane.push(program.terminal_output().bytes)
  pane.frame(0).text().words().list().join(" ")
}

// The first example, with a point load where p adds one.
pub fn example_with_load(force: beam.Weight) -> Beam {
  Beam.of(10, 20_000, Example.two_spans.beam().parts + [point(2.5, force)])
}

pub fn roof(force: beam.Weight) -> Beam { Beam.of(6, 20_000, [pin(0), pin(6), point(3, force)]) }

pub fn write_roof(beam: Beam) { write_file("roof.json", json.encode(beam)) }

// Returns none if the file is missing or isn't a setup.
pub fn read_setup(name: Str) -> Beam? { json.try_decode<Beam>(try read_file(name)) }

pub fn read_roof() -> Beam? { read_setup("roof.json") }

pub fn open_roof() -> HostProcess {
  write_roof(roof(12))
  launch("roof.json")
}
