// These tests keep the real main running at 80 by 24, so that its file can change between keys.
import json
import random { Rng }
import extra/tui
import server/scenarios { HostProcess, read_file, remove_file, start_command, wait, write_file }
import ./beam { Beam, couple, fixed, hinge, pin, point, sloping }
import ./examples { Example }
import ./main

fn launch(arguments: Str) -> HostProcess {
  program = start_command(arguments, has_terminal: true)
  wait(100ms)
  program
}

// Types the keys, and returns the words that are then on the screen.
fn press(program: HostProcess, keys: Str) -> Text {
  program.type_text(keys)
  wait(100ms)
  var pane = tui.Pane.new(80, 24, 0)
  _ = pane.push(program.terminal_output().bytes)
  pane.frame(0).text().words().list().join(" ")
}

fn roof(force: beam.Weight) -> Beam { Beam.of(6, 20_000, [pin(0), pin(6), point(3, force)]) }

fn roof_with_new_load() -> Beam { Beam.of(6, 20_000, roof(12).parts + [point(1.5, 10)]) }

fn write_roof(beam: Beam) { write_file("roof.json", json.encode(beam)) }

fn read_roof() -> Beam? { json.try_decode<Beam>(try read_file("roof.json")) }

fn open_roof() -> HostProcess {
  write_roof(roof(12))
  launch("roof.json")
}

test "S asks before it puts an example in my file, and afresh after another key" with scenarios {
  scenarios.run(main.main, autostart: false, () => {
    program = open_roof()
    for keys in ["eS", ".S"] {
      shown = press(program, keys)
      expect read_roof() == roof(12)
      expect shown.contains("you pressed e") and shown.contains("Another S replaces it")
    }

    expect press(program, "S").contains("Saved in") and read_roof() == Example.two_spans.beam()
    expect press(program, "pS").contains("Saved in") and read_roof()?.parts.size == 5
  })
}

test "S asks about each setup that something else has written" with scenarios {
  scenarios.run(main.main, autostart: false, () => {
    program = open_roof()
    _ = press(program, "p")
    for force in [beam.Weight(15), 18] {
      write_roof(roof(force))
      shown = press(program, "S")
      expect read_roof() == roof(force)
      expect shown.contains("roof.json has changed") and shown.contains("Another S replaces it")
    }

    expect press(program, "S").contains("Saved in") and read_roof() == roof_with_new_load()
  })
}

test "S asks about a setup that has appeared, even the example that I began with" with scenarios {
  scenarios.run(main.main, autostart: false, () => {
    program = launch("roof.json")
    appeared = each(roof(15), Example.two_spans.beam())
    write_roof(appeared)
    expect press(program, "pS").contains("roof.json has changed") and read_roof() == appeared
    expect press(program, "S").contains("Saved in") and read_roof()?.parts.size == 5
  })
}

test "S never replaces a file that's no longer a setup" with scenarios {
  scenarios.run(main.main, autostart: false, () => {
    program = open_roof()
    _ = press(program, "p")
    write_file("roof.json", "my notes")
    for _ in 0..3 {
      shown = press(program, "S")
      expect read_file("roof.json") == "my notes"
      expect shown.contains("Not saved") and shown.contains("must be JSON")
    }

    expect press(program, "q").contains("isn't saved") and program.exit_code() is none
    remove_file("roof.json")
    expect press(program, "S").contains("Saved in") and read_roof() == roof_with_new_load()
  })
}

test "a beam that S didn't save is unsaved, even if it's just as I opened it" with scenarios {
  scenarios.run(main.main, autostart: false, () => {
    program = open_roof()
    write_file("roof.json", each("my notes", json.encode(roof(15))))
    expect press(program, "S").contains("Not saved")
    expect press(program, "q").contains("isn't saved") and program.exit_code() is none
    remove_file("roof.json")
    _ = press(program, "Sq")
    expect program.exit_code() == 0 and read_roof() == roof(12)
  })
}

test "q asks if the file that I saved is gone, and one S puts it back" with scenarios {
  scenarios.run(main.main, autostart: false, () => {
    program = launch("")
    _ = press(program, "pS")
    remove_file("beam.json")
    shown = press(program, "q")
    expect program.exit_code() is none and read_file("beam.json") is none
    expect shown.contains("beam.json is missing") and shown.contains("another q quits")
    expect press(program, "S").contains("Saved in beam.json")
    _ = press(program, "q")
    expect program.exit_code() == 0
  })
}

test "q asks if my file is no longer a setup, and a second q leaves it alone" with scenarios {
  scenarios.run(main.main, autostart: false, () => {
    program = launch("")
    _ = press(program, "pS")
    write_file("beam.json", "my notes")
    expect press(program, "q").contains("can't be opened as a setup")
      and program.exit_code() is none
    _ = press(program, "q")
    expect program.exit_code() == 0 and read_file("beam.json") == "my notes"
  })
}

fn example_with_load(force: beam.Weight) -> Beam {
  Beam.of(10, 20_000, Example.two_spans.beam().parts + [point(2.5, force)])
}

test "q asks if my file has another beam, and that isn't agreeing to replace it" with scenarios {
  scenarios.run(main.main, autostart: false, () => {
    program = launch("roof.json")
    keys = each("pS", "pSe")
    _ = press(program, keys)
    write_roof(example_with_load(15))
    shown = press(program, "q")
    expect shown.contains("roof.json has changed") and program.exit_code() is none
    expect shown.contains("u leads back") == (keys == "pSe")
    expect press(program, "S").contains("Another S") and read_roof() == example_with_load(15)
    expect press(program, "S").contains("Saved in")
    expect read_roof()
      == if keys == "pS" { example_with_load(10) } else { Example.simple_span.beam() }
  })
}

test "one q quits if I have no beam, or it's in the file however that's spaced" with scenarios {
  scenarios.run(main.main, autostart: false, () => {
    program = launch("roof.json")
    (keys, is_respaced) = each(("", false), ("e", false), ("pS", false), ("pS", true))
    _ = press(program, keys)
    if is_respaced { write_roof(example_with_load(10)) }
    _ = press(program, "q")
    expect program.exit_code() == 0
  })
}

// The rules for S and q, kept apart from the code. `versions` ends with the beam on the screen.
type Model {
  versions: List<Beam>,
  last_opened_or_saved: Beam?,
  example: Example?,
  has_pressed_e: Bool = false,
  asked_about: Beam? = none,
  // Whether S has since refused to save the beam that was last opened or saved.
  was_refused: Bool = false,
}

// Usually puts a setup in the file first.
fn Model.at_start(edit rng: Rng) -> Model {
  if rng.chance(0.7) { write_roof(roof(12)) } else { remove_file("roof.json") }
  opened = read_roof()
  Model {
    versions: [opened else Example.two_spans.beam()],
    last_opened_or_saved: opened,
    example: if opened is none { :two_spans } else { none },
  }
}

// Changes the file to one of only a few things, so that it often returns to an earlier one.
fn meddle(edit rng: Rng, model: Model) {
  match rng.below(6) {
    0 => remove_file("roof.json")
    1 => write_file(
      "roof.json",
      rng.choice<Text>(["", "my notes", `{"length":0,"stiffness":1}`]) else "",
    )
    2 => write_roof(model.versions[rng.below(model.versions.size)])
    3 => write_roof(model.last_opened_or_saved else roof(12))
    else => write_roof(roof(if rng.chance(0.5) { 15 } else { 18 }))
  }
}

fn Model.press_other_key(edit self, edit rng: Rng, program: HostProcess) {
  @asked_about = none
  var next = copy @versions[@versions.size - 1]
  match rng.below(4) {
    0 => {
      _ = press(program, "e")
      example = @example?.next() else Example.two_spans
      (next, @example, @has_pressed_e) = (example.beam(), example, true)
    }
    1 => {
      stiffness = beam.Amount.units(rng.between(1, 3))
      _ = press(program, "b\t{stiffness}\r")
      next = Beam.of(next.length, stiffness, next.parts)
    }
    2 => {
      _ = press(program, "u")
      @versions.truncate(max(@versions.size - 1, 1))
      return
    }
    // z means nothing, Ctrl-L redraws, and the last one is a paste.
    else => {
      _ = press(program, rng.choice<Text>([".", "z", "tt", "\x0c", "\x1b[200~S\x1b[201~"]) else "")
    }
  }

  if next != @versions[@versions.size - 1] { @versions.push(next) }
}

fn Model.press_save(edit self, program: HostProcess) {
  (text, found) = (read_file("roof.json"), read_roof())
  on_screen = copy @versions[@versions.size - 1]
  was_asked = @asked_about.take() == found
  refusal: Text? = if text is none or found == on_screen {
    none
  } else if found is none {
    "can't be opened"
  } else if was_asked {
    none
  } else if found != @last_opened_or_saved {
    "roof.json has changed"
  } else if @has_pressed_e {
    "you pressed e"
  } else {
    none
  }

  shown = press(program, "S")
  if refusal is some(reason) {
    expect read_file("roof.json") == text and shown.contains(reason)
    expect shown.contains("Another S replaces it") == (found is not none)
    @asked_about = found
    if @last_opened_or_saved == on_screen { @was_refused = true }
  } else {
    expect read_roof() == on_screen and shown.contains("Saved in roof.json")
    (@last_opened_or_saved, @has_pressed_e, @was_refused) = (on_screen, false, false)
  }
}

test "whatever happens to the file between keys, S follows the rules" (seed: u64) with scenarios {
  set_time_limit(120s)
  scenarios.run(main.main, autostart: false, () => {
    var rng = random.new(seed)
    var model = Model.at_start(edit rng)
    program = launch("roof.json")
    for _ in 0..30 {
      match rng.below(4) {
        0 => meddle(edit rng, model)
        1 => model.press_other_key(edit rng, program)
        else => model.press_save(program)
      }
    }
  })
}

fn Model.press_quit(edit self, program: HostProcess) {
  @asked_about = none
  (text, found) = (read_file("roof.json"), read_roof())
  built_in = Example.all.map(example => example.beam())
  own: Beam? = @versions.last_where(version => not built_in.has(version))
  question: Text? = if own is none {
    none
  } else if own != @last_opened_or_saved or @was_refused {
    "isn't saved"
  } else if text is none {
    "roof.json is missing"
  } else if found is none {
    "roof.json can't be opened as a setup"
  } else if found != own {
    "roof.json has changed"
  } else {
    none
  }

  shown = press(program, "q")
  expect read_file("roof.json") == text
  expect program.exit_code() is none or own is none or found == own
  if question is some(reason) {
    expect shown.contains(reason) and shown.contains("nother q quits")
    expect shown.contains("u leads back") == (own != @versions[@versions.size - 1])
  } else {
    expect program.exit_code() == 0
  }
}

test "whatever happens to the file, one q quits only if my beam is there" (seed: u64)
    with scenarios {
  set_time_limit(120s)
  scenarios.run(main.main, autostart: false, () => {
    var rng = random.new(seed)
    for _ in 0..3 {
      var model = Model.at_start(edit rng)
      program = launch("roof.json")
      while program.exit_code() is none {
        for _ in 0..rng.below(3) { model.press_save(program) }
        if rng.chance(0.7) { meddle(edit rng, model) }
        model.press_other_key(edit rng, program)
        model.press_quit(program)
        if program.exit_code() is none and rng.chance(0.3) {
          meddle(edit rng, model)
          _ = press(program, "q")
          expect program.exit_code() == 0
        }
      }
    }
  })
}

test "a file in a missing folder is refused at the start" with scenarios {
  scenarios.run(main.main, autostart: false, () => {
    program = launch("nowhere/roof.json")
    expect program.exit_code() == 1 and program.stderr().contains("folder is missing")
    expect read_file("nowhere/roof.json") is none
  })
}

test "a name that doesn't exist is said to be new, if I gave it" with scenarios {
  scenarios.run(main.main, autostart: false, () => {
    expect press(launch(""), "").contains("Selected: pinned support at 5 m")
    program = launch("rof.json")
    shown = press(program, "")
    expect shown.contains("rof.json is new") and shown.contains("↑62.5 kN")
    expect read_file("rof.json") is none
    expect press(program, "S").contains("Saved in rof.json") and read_file("rof.json") is not none
  })
}

test "any name is either refused, or named on the screen and saved by one S" with scenarios {
  scenarios.run(main.main, autostart: false, () => {
    for existing in ["roof.json", "a/roof.json", "a/b/roof.json"] {
      write_file(existing, json.encode(roof(12)))
    }

    folder = each("", "./", "a/", "a/b/", "a/../", "gone/", "a/gone/", "gone/b/", "gone/../")
    file = each("roof.json", "new.json", "gone/")
    name = "{folder}{file}"
    program = launch(name)
    if name.contains("gone") {
      expect program.exit_code() == 1 and program.stderr().contains("folder is missing")
    } else {
      greeting = if file == "new.json" { "{name} is new" } else { "Opened {name}" }
      expect press(program, "").contains(greeting) and press(program, "pS").contains("Saved in")
    }
  })
}

test "a beam with every kind of part is solved, saved and opened again" with scenarios {
  scenarios.run(main.main, autostart: false, () => {
    loads = [point(3, 20), sloping(2, 10, 6, 18), couple(10, -15)]
    mixed = Beam.of(12, 20_000, [fixed(0), pin(8), pin(12), hinge(3)][..] + loads[..])
    write_roof(mixed)
    program = launch("roof.json")
    shown = press(program, "@10\r")
    for words in [
      "indeterminate, 1 redundant",
      "↑41.160 kN ↺ 120.231 kN·m",
      "↑83.327 kN ↓8.487 kN",
      "max +12.445 at 4.649 m",
      "min -17.804 at 3 m",
      "M -1.974 → -16.974 kN·m",
    ] {
      expect shown.contains(words)
    }

    remove_file("roof.json")
    _ = press(program, "Sq")
    expect read_roof() == mixed and press(launch("roof.json"), "@10\r") == shown
  })
}

test "a lone pin's explanation counts a file's couples and sloping loads" with scenarios {
  scenarios.run(main.main, autostart: false, () => {
    write_roof(Beam.of(6, 20_000, [pin(3), sloping(0, 6, 0, 12), couple(1, -10)]))
    expect press(launch("roof.json"), "").contains("The loads tip it clockwise with 26 kN·m.")
  })
}
