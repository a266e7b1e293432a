// Presses random keys while something else changes the file, and checks each S and q.
import random { Rng }
import server/scenarios { HostProcess, read_file, remove_file, write_file }
import ./beam { Beam }
import ./examples { Example }
import ./program { launch, play, press, read_roof, roof, write_roof }

// The rules for S and q, kept apart from the code. `versions` ends with the beam on the screen.
type Referee {
  versions: List<Beam>,
  last_opened_or_saved: Beam?,
  example: Example?,
  has_pressed_e: Bool = false,
  asked_about: Beam? = none,
  // Whether S has since refused to save the beam that was last opened or saved.
  was_refused: Bool = false,
}

// Usually puts a setup in the file first.
fn Referee.at_start(edit rng: Rng) -> Referee {
  if rng.chance(0.7) { write_roof(roof(12)) } else { remove_file("roof.json") }
  opened = read_roof()
  Referee {
    versions: [opened else Example.two_spans.beam()],
    last_opened_or_saved: opened,
    example: if opened is none { :two_spans } else { none },
  }
}

// Changes the file to one of only a few things, so that it often returns to an earlier one.
fn meddle(edit rng: Rng, referee: Referee) {
  match rng.below(6) {
    0 => remove_file("roof.json")
    1 => write_file(
      "roof.json",
      rng.choice<Text>(["", "my notes", `{"length":0,"stiffness":1}`]) else "",
    )
    2 => write_roof(referee.versions[rng.below(referee.versions.size)])
    3 => write_roof(referee.last_opened_or_saved else roof(12))
    else => write_roof(roof(if rng.chance(0.5) { 15 } else { 18 }))
  }
}

fn Referee.press_other_key(edit self, edit rng: Rng, program: HostProcess) {
  @asked_about = none
  var next = copy @versions[@versions.size - 1]
  match rng.below(4) {
    0 => {
      _ = press(program, "e")
      example = @example?.next() else Example.two_spans
      (next, @example, @has_pressed_e) = (example.beam(), example, true)
    }
    1 => {
      stiffness = beam.Amount.units(rng.between(1, 3))
      _ = press(program, "b\t{stiffness}\r")
      next = Beam.of(next.length, stiffness, next.parts)
    }
    2 => {
      _ = press(program, "u")
      @versions.truncate(max(@versions.size - 1, 1))
      return
    }
    // z means nothing, Ctrl-L redraws, and the last one is a paste.
    else => {
      _ = press(program, rng.choice<Text>([".", "z", "tt", "\x0c", "\x1b[200~S\x1b[201~"]) else "")
    }
  }

  if next != @versions[@versions.size - 1] { @versions.push(next) }
}

fn Referee.press_save(edit self, program: HostProcess) {
  (text, found) = (read_file("roof.json"), read_roof())
  on_screen = copy @versions[@versions.size - 1]
  was_asked = @asked_about.take() == found
  refusal: Text? = if text is none or found == on_screen {
    none
  } else if found is none {
    "can't be opened"
  } else if was_asked {
    none
  } else if found != @last_opened_or_saved {
    "roof.json has changed"
  } else if @has_pressed_e {
    "you pressed e"
  } else {
    none
  }

  shown = press(program, "S")
  if refusal is some(reason) {
    expect read_file("roof.json") == text and shown.contains(reason)
    expect shown.contains("Another S replaces it") == (found is not none)
    @asked_about = found
    if @last_opened_or_saved == on_screen { @was_refused = true }
  } else {
    expect read_roof() == on_screen and shown.contains("Saved in roof.json")
    (@last_opened_or_saved, @has_pressed_e, @was_refused) = (on_screen, false, false)
  }
}

test "whatever happens to the file between keys, S follows the rules" (seed: u64) with scenarios {
  set_time_limit(120s)
  play(() => {
    var rng = random.new(seed)
    var referee = Referee.at_start(edit rng)
    program = launch("roof.json")
    for _ in 0..30 {
      match rng.below(4) {
        0 => meddle(edit rng, referee)
        1 => referee.press_other_key(edit rng, program)
        else => referee.press_save(program)
      }
    }
  })
}

fn Referee.press_quit(edit self, program: HostProcess) {
  @asked_about = none
  (text, found) = (read_file("roof.json"), read_roof())
  built_in = Example.all.map(example => example.beam())
  own: Beam? = @versions.last_where(version => not built_in.has(version))
  question: Text? = if own is none {
    none
  } else if own != @last_opened_or_saved or @was_refused {
    "isn't saved"
  } else if text is none {
    "roof.json is missing"
  } else if found is none {
    "roof.json can't be opened as a setup"
  } else if found != own {
    "roof.json has changed"
  } else {
    none
  }

  shown = press(program, "q")
  expect read_file("roof.json") == text
  expect program.exit_code() is none or own is none or found == own
  if question is some(reason) {
    expect shown.contains(reason) and shown.contains("nother q quits")
    expect shown.contains("u leads back") == (own != @versions[@versions.size - 1])
  } else {
    expect program.exit_code() == 0
  }
}

test "whatever happens to the file, one q quits only if my beam is there" (seed: u64)
    with scenarios {
  set_time_limit(120s)
  play(() => {
    var rng = random.new(seed)
    for _ in 0..3 {
      var referee = Referee.at_start(edit rng)
      program = launch("roof.json")
      while program.exit_code() is none {
        for _ in 0..rng.below(3) { referee.press_save(program) }
        if rng.chance(0.7) { meddle(edit rng, referee) }
        referee.press_other_key(edit rng, program)
        referee.press_quit(program)
        if program.exit_code() is none and rng.chance(0.3) {
          meddle(edit rng, referee)
          _ = press(program, "q")
          expect program.exit_code() == 0
        }
      }
    }
  })
}
