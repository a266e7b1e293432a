import random { Rng }
import sim
import system { FakeDisk }
import ./beam { Amount, couple, fixed, hinge, pin, point, sloping, spread }
import ./samples

with Fs, Disk, FileInfo, FileControl = FakeDisk.new()

test "a beam with uniform loads is written and read as it was before loads could slope" {
  old_file = `{"length":6.000,"stiffness":1.000,"parts":[{"support":{"at":0.000,"hold":"fixed"}},`
    + `{"point":{"at":1.000,"force":2.000}},{"spread":{"from":3.000,"to":4.000,"intensity":5.000}}]}`
  uniform = Beam.of(6, 1, [fixed(0), point(1, 2), spread(3, 4, 5)])
  expect parse(old_file) == uniform and contents(uniform) == "{json.pretty(old_file)}\n"
}

test "end_intensity is written only if it differs" {
  start = `{"length":6,"stiffness":1,"parts":[{"spread":{"from":0,"to":6,"intensity":5,`
  end: beam.Weight = each(-5, 0, 5)
  opened = parse(start + `"end_intensity":` + "{end}" + "}}]}")
  expect opened.parts == [sloping(0, 6, 5, end)]
  expect contents(opened).contains("end_intensity") == (end != 5)
}

test "a couple and a hinge are written as README.md shows" {
  parts = `[{"couple":{"at":2.000,"moment":30.000}},{"hinge":{"at":6.000}}]`
  text = `{"length":8.000,"stiffness":1.000,"parts":` + parts + "}"
  both = Beam.of(8, 1, [couple(2, 30), hinge(6)])
  expect parse(text.replace(".000", "")) == both and json.encode(both) == text
}

// Every kind of part, at an end, inside the beam or off it.
fn any_part_text() -> (Str, Int, Text) {
  (kind, at) = (each("pinned", "fixed", "point", "couple", "hinge"), each(0, 2, 6, 7))
  text = match kind {
    "pinned" | "fixed" => "\{\"support\":\{\"at\":{at},\"hold\":\"{kind}\"}}"
    "hinge" => "\{\"hinge\":\{\"at\":{at}}}"
    else => written(kind, "\"at\":{at}")
  }

  (kind, at, text)
}

test "a file of any two parts opens just if they can be there, or else names the bad one" {
  (first, second) = (any_part_text(), any_part_text())
  misplaced = [first, second].find_where(((kind, at, _)) => at > 6 or (kind == "hinge" and at != 2))
  kinds = [first.0, second.0].sorted().join(" ")
  clashes = first.1 == second.1
    and kinds is "fixed fixed" | "fixed pinned" | "pinned pinned" | "hinge hinge" | "fixed hinge"
      | "couple hinge"

  text = "\{\"length\":6,\"stiffness\":1,\"parts\":[{first.2},{second.2}]}"
  outcome = "{parse(text).parts.size} parts" catch e { "{e}" }
  if misplaced is some(index) {
    is_off = [first.1, second.1][index] > 6
    expect outcome
      == "\"parts[{index}]\": it's {if is_off { "off" } else { "a hinge at an end of" }} the beam"
  } else if clashes {
    expect outcome.starts_with("\"parts[1]\"") and outcome.contains("shares a place with")
    expect kinds.words()
      .all(kind => outcome.contains(if kind is "pinned" | "fixed" { "support" } else { kind }))
  } else {
    expect outcome == "2 parts"
  }
}

// A part's JSON, which needn't be sound. `places` has its position, or its two ends.
fn written(kind: Str, places: Str) -> Text {
  rest = match kind {
    "support" => `"hold":"pinned"`
    "point" => `"force":1`
    "couple" => `"moment":1`
    else => `"intensity":1`
  }

  "\{\"{kind}\":\{{places},{rest}}}"
}

// A part that this beam can't have, and why not.
fn bad_part(edit rng: Rng, sound: Beam) -> (Text, Text) {
  (first, second) = (samples.place(edit rng, sound.length), samples.place(edit rng, sound.length))
  beyond = Amount.units(Int(10).pow(rng.between(0, 12)))
  (before, after) = (-beyond, sound.length + beyond)
  outside = if rng.chance(0.5) { before } else { after }
  off = "it's off the beam"
  match rng.below(7) {
    0 => (written("support", "\"at\":{outside}"), off)
    1 => (written("point", "\"at\":{outside}"), off)
    2 => (written("spread", "\"from\":{before},\"to\":{first}"), off)
    3 => (written("spread", "\"from\":{first},\"to\":{after}"), off)
    4 if rng.choice(sound.supports()) is some(other) =>
      (written("support", "\"at\":{other.at}"), "it shares a place with another support")
    5 => (written("couple", "\"at\":{outside}"), off)
    else => (
      written("spread", "\"from\":{max(first, second)},\"to\":{min(first, second)}"),
      "it doesn't end after it starts",
    )
  }
}

test "whatever part is bad, wherever it's listed, the error names it and says why" (seed: u64) {
  var rng = random.new(seed)
  sound = samples.any_beam(edit rng)
  (bad, reason) = bad_part(edit rng, sound)
  var parts = json.parse(contents(sound)).at("parts").items().map(part => part.json())

  // Of two supports in one place, the later is named.
  earliest = if reason.contains("shares") {
    1 + (sound.parts.find_last_where(part => part is :support(_)) else panic("it has one"))
  } else {
    0
  }

  index = rng.between(earliest, parts.size)
  parts.insert(index, bad)
  text = "\{\"length\":{sound.length},\"stiffness\":1,\"parts\":[{parts.join(",")}]}"
  message = "{parse(text).length}" catch e { "{e}" }
  expect message == "\"parts[{index}]\": {reason}"
}

test "any beam reads back from its file" (beam: Beam) {
  run_as_written()
  save("beam.json", beam)
  expect load("beam.json") == beam
}

test "a crash or a failing disk leaves the old setup or the new one" {
  before = Beam.of(5, 1000, [fixed(0)])
  after = Beam.of(8, 1000, [pin(0), pin(8), point(3, 2)])
  save("beam.json", before)
  simulate(() => sim.with_crashes(() => {
    save("beam.json", after) catch _ {}
  }))

  Disk.restart(Sim.below(9))

  found = load("beam.json")
  expect found == before or found == after
}
