// What the program opens at the start, and what it refuses.
import json
import server/scenarios { read_file, remove_file, write_file }
import ./beam { Beam, couple, fixed, hinge, pin, point, sloping }
import ./program { launch, play, press, read_roof, roof, write_roof }

test "a name that doesn't exist is said to be new, if I gave it" with scenarios {
  play(() => {
    expect press(launch(""), "").contains("Selected: pinned support at 5 m")
    program = launch("rof.json")
    shown = press(program, "")
    expect shown.contains("rof.json is new") and shown.contains("↑62.5 kN")
    expect read_file("rof.json") is none
    expect press(program, "S").contains("Saved in rof.json") and read_file("rof.json") is not none
  })
}

test "a file in a missing folder is refused at the start" with scenarios {
  play(() => {
    program = launch("nowhere/roof.json")
    expect program.exit_code() == 1 and program.stderr().contains("folder is missing")
    expect read_file("nowhere/roof.json") is none
  })
}

test "any name is either refused, or named on the screen and saved by one S" with scenarios {
  play(() => {
    for existing in ["roof.json", "a/roof.json", "a/b/roof.json"] {
      write_file(existing, json.encode(roof(12)))
    }

    folder = each("", "./", "a/", "a/b/", "a/../", "gone/", "a/gone/", "gone/b/", "gone/../")
    file = each("roof.json", "new.json", "gone/")
    name = "{folder}{file}"
    program = launch(name)
    if name.contains("gone") {
      expect program.exit_code() == 1 and program.stderr().contains("folder is missing")
    } else {
      greeting = if file == "new.json" { "{name} is new" } else { "Opened {name}" }
      expect press(program, "").contains(greeting) and press(program, "pS").contains("Saved in")
    }
  })
}

test "a beam with every kind of part is solved, saved and opened again" with scenarios {
  play(() => {
    loads = [point(3, 20), sloping(2, 10, 6, 18), couple(10, -15)]
    mixed = Beam.of(12, 20_000, [fixed(0), pin(8), pin(12), hinge(3)][..] + loads[..])
    write_roof(mixed)
    program = launch("roof.json")
    shown = press(program, "@10\r")
    for words in [
      "indeterminate, 1 redundant",
      "↑41.160 kN ↺ 120.231 kN·m",
      "↑83.327 kN ↓8.487 kN",
      "max +12.445 at 4.649 m",
      "min -17.804 at 3 m",
      "M -1.974 → -16.974 kN·m",
    ] {
      expect shown.contains(words)
    }

    remove_file("roof.json")
    _ = press(program, "Sq")
    expect read_roof() == mixed and press(launch("roof.json"), "@10\r") == shown
  })
}

test "a lone pin's explanation counts a file's couples and sloping loads" with scenarios {
  play(() => {
    write_roof(Beam.of(6, 20_000, [pin(3), sloping(0, 6, 0, 12), couple(1, -10)]))
    expect press(launch("roof.json"), "").contains("The loads tip it clockwise with 26 kN·m.")
  })
}

// Expects the program to stop and leave the file alone. Returns its message.
fn refusal_of(text: Str) -> Text {
  write_file("beam.json", text)
  program = launch("")
  expect program.exit_code() == 1 and read_file("beam.json") == text
  program.stderr()
}

test "a file that isn't a sound beam is refused and left alone" with scenarios {
  start = `{"length":5,"stiffness":1,"parts":[`
  support = `{"support":{"at":1,"hold":"pinned"}}`
  text = each<Text>(
    "shopping list",
    `{"length":0,"stiffness":1}`,
    `{"length":5,"stiffness":1,"part":[]}`,
    start + `{"point":{"at":6,"force":1}}]}`,
    start + `{"spread":{"from":2,"to":2,"intensity":1}}]}`,
    start + support + "," + support + "]}",
    "",
    start + support,
    start + `{"point":{"at":1.0005,"force":1}}]}`,
    start + `{"point":{"at":1,"force":1000000000.001}}]}`,
    start + `{"spread":{"from":1,"to":2,"intensity":1,"end_intensity":-1000000000.001}}]}`,
    start + `{"spread":{"from":1,"to":2,"end_intensity":1}}]}`,
    start + `{"point":{"at":1,"force":1,"angle":30}}]}`,
    start + `{"point":{"at":1,"force":1,"force":2}}]}`,
  )
  play(() => { expect refusal_of(text).contains("can't open") })
}

test "a file's bad part is named, with what's wrong with it" with scenarios {
  pinned = `{"support":{"at":0,"hold":"pinned"}}`
  clamped = `{"support":{"at":2,"hold":"fixed"}}`
  (sound, bad, reason) = each(
    (pinned, `{"point":{"at":7,"force":1}}`, "it's off the beam"),
    (pinned, `{"support":{"at":0,"hold":"fixed"}}`, "it shares a place with another support"),
    (pinned, `{"spread":{"from":4,"to":2,"intensity":1}}`, "it doesn't end after it starts"),
    (clamped, `{"hinge":{"at":2}}`, "it's a hinge that shares a place with a fixed support"),
    (clamped, `{"hinge":{"at":6}}`, "it's a hinge at an end of the beam"),
    (clamped, `{"couple":{"at":7,"moment":1}}`, "it's off the beam"),
  )
  text = `{"length":6,"stiffness":1,"parts":[` + "{sound},{bad}]}"
  play(() => { expect refusal_of(text).contains("\"parts[1]\": {reason}") })
}

test "a file's first misplaced part is named before any other fault" with scenarios {
  roller = `{"support":{"at":0,"hold":"roller"}}`
  off_the_end = `{"point":{"at":7,"force":1}}`
  (parts, message) = each<(Text, Text)>(
    (
      `{"couple":{"at":3,"moment":1}},{"hinge":{"at":3}},` + off_the_end,
      `"parts[1]": it's a hinge that shares a place with a couple`,
    ),
    (`{"spread":{"from":9,"to":8,"intensity":1}}`, `"parts[0]": it doesn't end after it starts`),
    (roller, `"parts[0].support.hold": must be pinned or fixed`),
    ("{roller},{off_the_end}", `"parts[1]": it's off the beam`),
  )
  text = `{"length":6,"stiffness":1,"parts":[` + parts + "]}"
  play(() => { expect refusal_of(text).contains(message) })
}
