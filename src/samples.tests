// Random beams for the tests. Generated values lean small, so these are drawn from a seed.
import random { Rng }
import ./beam {
  Amount, Beam, Length, Part, Position, Weight, couple, fixed, hinge, pin, point, sloping, spread,
}

// From 0.001 to the largest number. Half are of an everyday size, and many are round.
fn magnitude(edit rng: Rng) -> Length {
  digits = if rng.chance(0.5) { rng.between(4, 5) } else { rng.between(0, 12) }
  units = rng.between(1, Int(10).pow(digits))
  Amount.units(
    if rng.chance(0.5) { units.round_up(Int(10).pow(max(digits - 2, 0))) } else { units }
  )
}

fn weight(edit rng: Rng) -> Weight {
  if rng.chance(0.05) { return 0 }
  size = Amount(magnitude(edit rng))
  if rng.chance(0.3) { -size } else { size }
}

// Parts often meet each other or an end, or miss by a millimeter.
pub fn place(edit rng: Rng, length: Length) -> Position {
  on_grid = length.units * rng.between(0, 6) / 6
  Amount.units(match rng.below(5) {
    0 => length.units * rng.below(2)
    1 => on_grid
    2 => (on_grid + rng.between(-1, 1)).clamp(0, length.units)
    else => rng.between(0, length.units)
  })
}

fn part(edit rng: Rng, length: Length) -> Part {
  at = place(edit rng, length)
  other = place(edit rng, length)
  match rng.below(10) {
    0 | 1 => pin(at)
    2 => fixed(at)
    3 | 4 if at != other => spread(min(at, other), max(at, other), weight(edit rng))
    5 if at != other => {
      left = weight(edit rng)
      right = match rng.below(4) {
        0 => 0
        1 => -left
        else => weight(edit rng)
      }

      sloping(min(at, other), max(at, other), left, right)
    }
    6 => couple(at, weight(edit rng))
    7 if 0 < at < length => hinge(at)
    else => point(at, weight(edit rng))
  }
}

// It has any length and EI, and may not be held.
pub fn any_beam(edit rng: Rng, max_parts: Int = 12) -> Beam {
  length = magnitude(edit rng)
  var built = Beam(length, magnitude(edit rng))
  for _ in 0..rng.between(1, max_parts) {
    built.add(part(edit rng, length)) catch _ {}
  }

  built
}

fn mirrored(original: Part, length: Length) -> Part {
  match original.moved_to(length - original.end()) {
    :spread(load) => sloping(load.from, load.to, load.end_intensity, load.intensity)
    :couple(load) => couple(load.at, -load.moment)
    moved => moved
  }
}

// Each part has a mirror image.
pub fn symmetric_beam(edit rng: Rng) -> Beam {
  half = any_beam(edit rng, max_parts: 6)
  var built = Beam(half.length, half.stiffness)
  for each in half.parts {
    for side in [each, mirrored(each, half.length)] {
      built.add(side) catch _ {}
    }
  }

  built
}

// It has many hinges, and about enough supports to hold them, so it's often only just held or
// loose.
pub fn hinged_beam(edit rng: Rng) -> Beam {
  length = magnitude(edit rng)
  var built = Beam(length, magnitude(edit rng))
  hinges = rng.between(1, 4)
  for index in 0..2 * hinges + rng.between(2, 5) {
    at = place(edit rng, length)
    built.add(
      if index < hinges { hinge(at) } else if rng.chance(0.25) { fixed(at) } else { pin(at) }
    ) catch _ {}
  }

  for _ in 0..4 {
    built.add(part(edit rng, length)) catch _ {}
  }

  built
}

// It's held, and all its numbers have many digits. The first part is a fixed support.
pub fn wordy_beam(edit rng: Rng) -> Beam {
  most = Int(10).pow(rng.between(6, 12))
  length = Amount.units(rng.between(most / 2, most))
  var built = Beam(length, Amount.units(rng.between(1, 1_000_000_000_000)))
  for index in 0..7 {
    from = rng.between(0, length.units - 1)
    (at, to) = (Amount.units(from), Amount.units(rng.between(from + 1, length.units)))
    size = Amount.units(rng.between(-most, most))
    part = match index % 3 {
      0 if index == 6 => couple(at, size)
      0 => fixed(at)
      1 => point(at, size)
      2 if index == 2 => spread(at, to, size)
      else => sloping(at, to, size, Amount.units(rng.between(-most, most)))
    }

    built.add(part) catch :support_in_the_way {}
  }

  built
}
