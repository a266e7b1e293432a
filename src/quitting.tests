// When q asks before it quits. saving_model.tests tries the same rules on random keys.
import random
import system { FakeDisk }
import server/scenarios { read_file, remove_file, write_file }
import ./beam { Beam }
import ./examples { Example }
import ./program { example_with_load, launch, play, press, read_roof, roof, write_roof }
import ./samples
import ./setup_file
import ./user { User, says, screen_after }

test "q asks again only if work would be lost"
    with Fs, Disk, FileInfo, FileControl = FakeDisk.new() {
  run_as_written()
  (keys, quits) = each(
    ("q", true),
    ("eq", true),
    ("pq", false),
    ("pqq", true),
    ("pq.q", false),
    ("pSq", true),
    ("puq", true),
    ("peq", false),
    ("peqq", true),
    ("pSeq", true),
  )
  var user = User()
  _ = user.press(keys)
  expect user.session.has_quit() == quits
}

test "q says that u leads back to work that an example has replaced" {
  var user = User()
  expect says(user.press("peeq"), "u leads back to it") and not user.session.has_quit()
  expect user.press("uu") == screen_after("p")
}

fn user_who_opened(beam: Beam) -> User {
  setup_file.save("beam.json", beam)
  User.with_beam(beam, (100, 4))
}

test "q doesn't ask about the beam that was opened, behind an example"
    with Fs, Disk, FileInfo, FileControl = FakeDisk.new() {
  run_as_written()
  var user = user_who_opened(roof(12))
  _ = user.press("eq")
  expect user.session.has_quit()
}

test "q asks just when the latest beam of my own that u reaches isn't saved" (seed: u64)
    with Fs, Disk, FileInfo, FileControl = FakeDisk.new() {
  run_as_written()
  set_time_limit(120s)
  var rng = random.new(seed), user = User((100, 4)), saved: Beam? = none
  if rng.chance(0.5) {
    user = user_who_opened(samples.any_beam(edit rng, max_parts: 3))
    saved = user.explorer.app.current.beam
  }

  built_in = Example.all.map(example => example.beam())
  for _ in 0..12 {
    // After e, it takes a second S to save.
    keys = rng.choice<Text>(["p", "x", "e", "e", "u", "r", "SS"]) else ""
    _ = user.press(keys)
    if keys == "SS" { saved = user.explorer.app.current.beam }

    var undoing = copy user.explorer.app
    undoing.clear_notice()
    while built_in.has(undoing.current.beam) and undoing.notice.is_empty() { undoing.undo() }
    own = undoing.current.beam
    is_at_risk = not built_in.has(own) and saved != own

    var quitter = User { ..User((100, 4)), explorer: user.explorer }
    shown = quitter.press("q")
    expect quitter.session.has_quit() == not is_at_risk
    expect says(shown, "u leads back") == (is_at_risk and own != user.explorer.app.current.beam)
    _ = quitter.press("q")
    expect quitter.session.has_quit()
  }
}

// What q finds when it looks at the file

test "q asks if the file that I saved is gone, and one S puts it back" with scenarios {
  play(() => {
    program = launch("")
    _ = press(program, "pS")
    remove_file("beam.json")
    shown = press(program, "q")
    expect program.exit_code() is none and read_file("beam.json") is none
    expect shown.contains("beam.json is missing") and shown.contains("another q quits")
    expect press(program, "S").contains("Saved in beam.json")
    _ = press(program, "q")
    expect program.exit_code() == 0
  })
}

test "q asks if my file is no longer a setup, and a second q leaves it alone" with scenarios {
  play(() => {
    program = launch("")
    _ = press(program, "pS")
    write_file("beam.json", "my notes")
    expect press(program, "q").contains("can't be opened as a setup")
      and program.exit_code() is none
    _ = press(program, "q")
    expect program.exit_code() == 0 and read_file("beam.json") == "my notes"
  })
}

test "q asks if my file has another beam, and that isn't agreeing to replace it" with scenarios {
  play(() => {
    program = launch("roof.json")
    keys = each("pS", "pSe")
    _ = press(program, keys)
    write_roof(example_with_load(15))
    shown = press(program, "q")
    expect shown.contains("roof.json has changed") and program.exit_code() is none
    expect shown.contains("u leads back") == (keys == "pSe")
    expect press(program, "S").contains("Another S") and read_roof() == example_with_load(15)
    expect press(program, "S").contains("Saved in")
    expect read_roof()
      == if keys == "pS" { example_with_load(10) } else { Example.simple_span.beam() }
  })
}

test "one q quits if I have no beam, or it's in the file however that's spaced" with scenarios {
  play(() => {
    program = launch("roof.json")
    (keys, is_respaced) = each(("", false), ("e", false), ("pS", false), ("pS", true))
    _ = press(program, keys)
    if is_respaced { write_roof(example_with_load(10)) }
    _ = press(program, "q")
    expect program.exit_code() == 0
  })
}

test "once S is refused, q asks until S succeeds, even if the file is put back" with scenarios {
  play(() => {
    program = launch("")
    _ = press(program, "pS")
    saved = read_file("beam.json") else panic("it was saved")
    write_file("beam.json", "my notes")
    expect press(program, "S").contains("Not saved")
    write_file("beam.json", saved)
    expect press(program, "q").contains("This setup isn't saved. S saves it, and another q quits.")
    expect press(program, "eq")
      .contains("An earlier setup isn't saved. u leads back to it, and another q quits.")
    expect press(program, "uS").contains("Saved in beam.json")
    _ = press(program, "q")
    expect program.exit_code() == 0
  })
}
