// These tests keep the real main running at 80 by 24, so that its file can change between keys.
import json
import extra/tui
import server/scenarios { HostProcess, read_file, remove_file, start_command, wait, write_file }
import ./beam { Beam, pin, point }
import ./examples { Example }
import ./main

fn launch(arguments: Str) -> HostProcess {
  program = start_command(arguments, has_terminal: true)
  wait(100ms)
  program
}

// Types the keys, and returns the words that are then on the screen.
fn press(program: HostProcess, keys: Str) -> Text {
  program.type_text(keys)
  wait(100ms)
  var pane = tui.Pane.new(80, 24, 0)
  _ = pane.push(program.terminal_output().bytes)
  pane.frame(0).text().words().list().join(" ")
}

fn roof(force: beam.Weight) -> Beam { Beam.of(6, 20_000, [pin(0), pin(6), point(3, force)]) }

fn roof_with_new_load() -> Beam { Beam.of(6, 20_000, roof(12).parts + [point(1.5, 10)]) }

fn write_roof(beam: Beam) { write_file("roof.json", json.encode(beam)) }

fn read_roof() -> Beam? { json.try_decode<Beam>(try read_file("roof.json")) }

fn open_roof() -> HostProcess {
  write_roof(roof(12))
  launch("roof.json")
}

test "S asks before it puts an example in my file, and afresh after another key" with scenarios {
  scenarios.run(main.main, autostart: false, () => {
    program = open_roof()
    for keys in ["eS", ".S"] {
      shown = press(program, keys)
      expect read_roof() == roof(12)
      expect shown.contains("you pressed e") and shown.contains("Another S replaces it")
    }

    expect press(program, "S").contains("Saved in") and read_roof() == Example.two_spans.beam()
    expect press(program, "pS").contains("Saved in") and read_roof()?.parts.size == 5
  })
}

test "S asks about each setup that something else has written" with scenarios {
  scenarios.run(main.main, autostart: false, () => {
    program = open_roof()
    _ = press(program, "p")
    for force in [beam.Weight(15), 18] {
      write_roof(roof(force))
      shown = press(program, "S")
      expect read_roof() == roof(force)
      expect shown.contains("roof.json has changed") and shown.contains("Another S replaces it")
    }

    expect press(program, "S").contains("Saved in") and read_roof() == roof_with_new_load()
  })
}

test "S asks about a setup that has appeared, even the example that I began with" with scenarios {
  scenarios.run(main.main, autostart: false, () => {
    program = launch("roof.json")
    appeared = each(roof(15), Example.two_spans.beam())
    write_roof(appeared)
    expect press(program, "pS").contains("roof.json has changed") and read_roof() == appeared
    expect press(program, "S").contains("Saved in") and read_roof()?.parts.size == 5
  })
}

test "S never replaces a file that's no longer a setup" with scenarios {
  scenarios.run(main.main, autostart: false, () => {
    program = open_roof()
    _ = press(program, "p")
    write_file("roof.json", "my notes")
    for _ in 0..3 {
      shown = press(program, "S")
      expect read_file("roof.json") == "my notes"
      expect shown.contains("Not saved") and shown.contains("must be JSON")
    }

    expect press(program, "q").contains("isn't saved") and program.exit_code() is none
    remove_file("roof.json")
    expect press(program, "S").contains("Saved in") and read_roof() == roof_with_new_load()
  })
}

test "a beam that S didn't save is unsaved, even if it's just as I opened it" with scenarios {
  scenarios.run(main.main, autostart: false, () => {
    program = open_roof()
    write_file("roof.json", each("my notes", json.encode(roof(15))))
    expect press(program, "S").contains("Not saved")
    expect press(program, "q").contains("isn't saved") and program.exit_code() is none
    remove_file("roof.json")
    _ = press(program, "Sq")
    expect program.exit_code() == 0 and read_roof() == roof(12)
  })
}
