// When S saves, and when q asks first. saving_model.tests tries the same rules on random keys.
import json
import server/scenarios { read_file, remove_file, start_command, wait, write_file }
import ./beam { Beam, point }
import ./examples { Example }
import ./program { launch, open_roof, play, press, read_roof, roof, write_roof }

fn roof_with_new_load() -> Beam { Beam.of(6, 20_000, roof(12).parts + [point(1.5, 10)]) }

test "S asks before it puts an example in my file, and afresh after another key" with scenarios {
  play(() => {
    program = open_roof()
    for keys in ["eS", ".S"] {
      shown = press(program, keys)
      expect read_roof() == roof(12)
      expect shown.contains("you pressed e") and shown.contains("Another S replaces it")
    }

    expect press(program, "S").contains("Saved in") and read_roof() == Example.two_spans.beam()
    expect press(program, "pS").contains("Saved in") and read_roof()?.parts.size == 5
  })
}

test "S asks about each setup that something else has written" with scenarios {
  play(() => {
    program = open_roof()
    _ = press(program, "p")
    for force in [beam.Weight(15), 18] {
      write_roof(roof(force))
      shown = press(program, "S")
      expect read_roof() == roof(force)
      expect shown.contains("roof.json has changed") and shown.contains("Another S replaces it")
    }

    expect press(program, "S").contains("Saved in") and read_roof() == roof_with_new_load()
  })
}

test "S asks about a setup that has appeared, even the example that I began with" with scenarios {
  play(() => {
    program = launch("roof.json")
    appeared = each(roof(15), Example.two_spans.beam())
    write_roof(appeared)
    expect press(program, "pS").contains("roof.json has changed") and read_roof() == appeared
    expect press(program, "S").contains("Saved in") and read_roof()?.parts.size == 5
  })
}

test "S never replaces a file that's no longer a setup" with scenarios {
  play(() => {
    program = open_roof()
    _ = press(program, "p")
    write_file("roof.json", "my notes")
    for _ in 0..3 {
      shown = press(program, "S")
      expect read_file("roof.json") == "my notes"
      expect shown.contains("Not saved") and shown.contains("must be JSON")
    }

    expect press(program, "q").contains("isn't saved") and program.exit_code() is none
    remove_file("roof.json")
    expect press(program, "S").contains("Saved in") and read_roof() == roof_with_new_load()
  })
}

test "a beam that S didn't save is unsaved, even if it's just as I opened it" with scenarios {
  play(() => {
    program = open_roof()
    write_file("roof.json", each("my notes", json.encode(roof(15))))
    expect press(program, "S").contains("Not saved")
    expect press(program, "q").contains("isn't saved") and program.exit_code() is none
    remove_file("roof.json")
    _ = press(program, "Sq")
    expect program.exit_code() == 0 and read_roof() == roof(12)
  })
}

test "q asks if the file that I saved is gone, and one S puts it back" with scenarios {
  play(() => {
    program = launch("")
    _ = press(program, "pS")
    remove_file("beam.json")
    shown = press(program, "q")
    expect program.exit_code() is none and read_file("beam.json") is none
    expect shown.contains("beam.json is missing") and shown.contains("another q quits")
    expect press(program, "S").contains("Saved in beam.json")
    _ = press(program, "q")
    expect program.exit_code() == 0
  })
}

test "q asks if my file is no longer a setup, and a second q leaves it alone" with scenarios {
  play(() => {
    program = launch("")
    _ = press(program, "pS")
    write_file("beam.json", "my notes")
    expect press(program, "q").contains("can't be opened as a setup")
      and program.exit_code() is none
    _ = press(program, "q")
    expect program.exit_code() == 0 and read_file("beam.json") == "my notes"
  })
}

fn example_with_load(force: beam.Weight) -> Beam {
  Beam.of(10, 20_000, Example.two_spans.beam().parts + [point(2.5, force)])
}

test "q asks if my file has another beam, and that isn't agreeing to replace it" with scenarios {
  play(() => {
    program = launch("roof.json")
    keys = each("pS", "pSe")
    _ = press(program, keys)
    write_roof(example_with_load(15))
    shown = press(program, "q")
    expect shown.contains("roof.json has changed") and program.exit_code() is none
    expect shown.contains("u leads back") == (keys == "pSe")
    expect press(program, "S").contains("Another S") and read_roof() == example_with_load(15)
    expect press(program, "S").contains("Saved in")
    expect read_roof()
      == if keys == "pS" { example_with_load(10) } else { Example.simple_span.beam() }
  })
}

test "one q quits if I have no beam, or it's in the file however that's spaced" with scenarios {
  play(() => {
    program = launch("roof.json")
    (keys, is_respaced) = each(("", false), ("e", false), ("pS", false), ("pS", true))
    _ = press(program, keys)
    if is_respaced { write_roof(example_with_load(10)) }
    _ = press(program, "q")
    expect program.exit_code() == 0
  })
}
