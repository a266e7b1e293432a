// When S saves, asks or refuses. saving_model.tests tries the same rules on random keys.
import json
import server/scenarios { main_host, read_file, remove_file, write_file }
import ./beam { Beam, fixed, pin, point, spread }
import ./examples { Example }
import ./program {
  example_with_load, launch, open_roof, play, press, read_roof, read_setup, roof, write_roof,
}
import ./user { up }

test "a setup is saved, and the next run carries on from it" with scenarios {
  play(() => {
    first = launch("")
    _ = press(first, "fp\r1.234\t-0.001\rSq")
    second = launch("")
    expect first.exit_code() == 0 and press(second, "").contains("Opened")
    _ = press(second, "\tSq")
    expect second.exit_code() == 0
    expect read_setup("beam.json")
      == Beam.of(10, 20_000, [fixed(5), pin(0), pin(10), spread(0, 10, 10), point(1.234, -0.001)])
  })
}

test "a setup that's saved by name is indented, and no other file is touched" with scenarios {
  play(() => {
    write_file("roof.json", `{"length":2.5,"stiffness":1}`)
    program = launch("roof.json")
    _ = press(program, "Sq")
    expect program.exit_code() == 0 and read_file("beam.json") is none
    expect read_file("roof.json")?.starts_with("\{\n  \"length\": 2.500,\n") == true
  })
}

test "nothing is saved without being asked" with scenarios {
  play(() => {
    program = launch("")
    _ = press(program, "pqq")
    expect program.exit_code() == 0 and read_file("beam.json") is none
  })
}

fn fill_disk() {
  main_host().edit_disk(disk => { disk.free_bytes = 0 })
}

test "a save that fails says so, and the work still counts as unsaved" with scenarios {
  play(() => {
    program = launch("")
    fill_disk()
    expect press(program, "pS").contains("Not saved")
    expect press(program, "q").contains("isn't saved") and program.exit_code() is none
    _ = press(program, "\x03")
    expect program.exit_code() == 130
  })
}

test "a save that fails says why, however long the path is" with scenarios {
  play(() => {
    folder = "coursework/structures-2/week-07/continuous-beams/problem-4"
    write_file("{folder}/notes.txt", "")
    program = launch("{folder}/roof.json")
    fill_disk()
    shown = press(program, "S")
    expect shown.contains("Not saved") and shown.contains("full")
    _ = press(program, "q")
    expect program.exit_code() == 0
  })
}

fn roof_with_new_load() -> Beam { Beam.of(6, 20_000, roof(12).parts + [point(1.5, 10)]) }

test "S asks before it puts an example in my file, and afresh after another key" with scenarios {
  play(() => {
    program = open_roof()
    for keys in ["eS", ".S"] {
      shown = press(program, keys)
      expect read_roof() == roof(12)
      expect shown.contains("you pressed e") and shown.contains("Another S replaces it")
    }

    expect press(program, "S").contains("Saved in") and read_roof() == Example.two_spans.beam()
    expect press(program, "pS").contains("Saved in") and read_roof()?.parts.size == 5
  })
}

test "S asks after e even if the example is undone, and a q isn't an answer" with scenarios {
  play(() => {
    program = launch("")
    question = "Not saved over beam.json: you pressed e for an example. Another S replaces it."
    expect press(program, "pSeu{up}S").contains(question)
    expect press(program, "q").contains("This setup isn't saved.")
    expect press(program, "S").contains(question)
    expect read_setup("beam.json") == example_with_load(10)
    expect press(program, "S").contains("Saved in")
    expect read_setup("beam.json") == example_with_load(11)
  })
}

test "S asks about each setup that something else has written" with scenarios {
  play(() => {
    program = open_roof()
    _ = press(program, "p")
    for force in [beam.Weight(15), 18] {
      write_roof(roof(force))
      shown = press(program, "S")
      expect read_roof() == roof(force)
      expect shown.contains("roof.json has changed") and shown.contains("Another S replaces it")
    }

    expect press(program, "S").contains("Saved in") and read_roof() == roof_with_new_load()
  })
}

test "S asks about a setup that has appeared, even the example that I began with" with scenarios {
  play(() => {
    program = launch("roof.json")
    appeared = each(roof(15), Example.two_spans.beam())
    write_roof(appeared)
    expect press(program, "pS").contains("roof.json has changed") and read_roof() == appeared
    expect press(program, "S").contains("Saved in") and read_roof()?.parts.size == 5
  })
}

test "S never replaces a file that's no longer a setup" with scenarios {
  play(() => {
    program = open_roof()
    _ = press(program, "p")
    write_file("roof.json", "my notes")
    for _ in 0..3 {
      shown = press(program, "S")
      expect read_file("roof.json") == "my notes"
      expect shown.contains("Not saved") and shown.contains("must be JSON")
    }

    expect press(program, "q").contains("isn't saved") and program.exit_code() is none
    remove_file("roof.json")
    expect press(program, "S").contains("Saved in") and read_roof() == roof_with_new_load()
  })
}

test "a beam that S didn't save is unsaved, even if it's just as I opened it" with scenarios {
  play(() => {
    program = open_roof()
    write_file("roof.json", each("my notes", json.encode(roof(15))))
    expect press(program, "S").contains("Not saved")
    expect press(program, "q").contains("isn't saved") and program.exit_code() is none
    remove_file("roof.json")
    _ = press(program, "Sq")
    expect program.exit_code() == 0 and read_roof() == roof(12)
  })
}
