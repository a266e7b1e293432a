import random { Rng }
import ./beam { Amount }
import ./samples

// A part's JSON, which needn't be sound. `places` has its position, or its two ends.
fn written(kind: Str, places: Str) -> Text {
  rest = match kind {
    "support" => `"hold":"pinned"`
    "point" => `"force":1`
    else => `"intensity":1`
  }

  "\{\"{kind}\":\{{places},{rest}}}"
}

// A part that this beam can't have, and why not.
fn bad_part(edit rng: Rng, sound: Beam) -> (Text, Text) {
  (first, second) = (samples.place(edit rng, sound.length), samples.place(edit rng, sound.length))
  beyond = Amount.units(Int(10).pow(rng.between(0, 12)))
  (before, after) = (-beyond, sound.length + beyond)
  outside = if rng.chance(0.5) { before } else { after }
  off = "it's off the beam"
  match rng.below(6) {
    0 => (written("support", "\"at\":{outside}"), off)
    1 => (written("point", "\"at\":{outside}"), off)
    2 => (written("spread", "\"from\":{before},\"to\":{first}"), off)
    3 => (written("spread", "\"from\":{first},\"to\":{after}"), off)
    4 if rng.choice(sound.supports()) is some(other) =>
      (written("support", "\"at\":{other.at}"), "it shares a place with another support")
    else => (
      written("spread", "\"from\":{max(first, second)},\"to\":{min(first, second)}"),
      "it doesn't end after it starts",
    )
  }
}

test "whatever part is bad, wherever it's listed, the error names it and says why" (seed: u64) {
  var rng = random.new(seed)
  sound = samples.any_beam(edit rng)
  (bad, reason) = bad_part(edit rng, sound)
  var parts = json.parse(contents(sound)).at("parts").items().map(part => part.json())

  // Of two supports in one place, the later is named.
  earliest = if reason.contains("shares") {
    1 + (sound.parts.find_last_where(part => part is :support(_)) else panic("it has one"))
  } else {
    0
  }

  index = rng.between(earliest, parts.size)
  parts.insert(index, bad)
  text = "\{\"length\":{sound.length},\"stiffness\":1,\"parts\":[{parts.join(",")}]}"
  message = "{parse(text).length}" catch e { "{e}" }
  expect message == "\"parts[{index}]\": {reason}"
}
