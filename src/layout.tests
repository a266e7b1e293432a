// Whether numbers fit on the screen whole, whatever their size or the terminal's.
import random
import ./beam { Beam, fixed, hinge, pin, point, sloping, spread }
import ./figures
import ./samples
import ./user { User, all_keys, says }
import ./wording

test "the peaks, units and signs are the same at every size" {
  var user = User()
  for size in [(80, 24), (50, 30), (81, 25), (133, 47), (400, 120)] {
    user.session.resize(size)
    shown = user.press("")
    expect says(shown, "Shear V kN, left side up + max +31.25 at 5 m min -31.25 at 5 m")
    expect says(shown, "Moment M kN·m, sagging + max +17.578 at 1.875 m min -31.25 at 5 m")
    expect says(shown, "Deflection δ mm, up + max 0 at 0 m min -1.693 at 2.108 m")
  }
}

test "a terminal that's too small shows no numbers" {
  var user = User(each((49, 40), (80, 12), (1, 1), (0, 0)))
  shown = user.press("")
  expect not shown.contains("kN") and (shown.size < 10 or says(shown, "Make the terminal larger"))
}

test "the largest and smallest numbers fit on an ordinary screen" {
  huge: beam.Length = beam.largest
  extreme = each(
    Beam.of(huge, 0.001, [point(huge, huge), pin(0), pin(0.001), spread(0, huge, huge)]),
    Beam.of(huge, huge, [spread(0.001, 0.002, -0.001), fixed(0), fixed(0.003), pin(huge)]),
    Beam.of(0.001, huge, [spread(0, 0.001, 0.001), pin(0), fixed(0.001)]),
  )
  var user = User.with_beam(extreme)
  expect user.press("").contains("Deflection")
  expect user.press("c>").contains("Deflection")
  for key in all_keys { _ = user.press(key) }
}

test "a chain of levers is solved and drawn, though its numbers outgrow a float" {
  // Each piece rests on a pin that's 1 mm from its left hinge, and multiplies the force by 10⁹.
  var parts: List<beam.Part> = [fixed(0), sloping(0, 1, 5, -5), point(40_000_001.04, 1)]
  for index in 0..40 {
    at = 1 + beam.Amount(1_000_000.001) * index
    parts.extend([hinge(at), pin(at + 0.001)])
  }

  var user = User.with_beam(Beam.of(40_000_001.04, 1000, parts))
  shown = user.press("c>")
  expect says(shown, "max +1e360 at 0 m") and says(shown, "min -1.000e360 at 0 m")
  expect shown.contains("Deflection") and user.press("t").contains("Results")
}

test "80 by 24 is enough even if every line of numbers wraps" {
  supports = [fixed(12_345.678), fixed(52_345.678), pin(1000.5), pin(92_345.678)]
  loads = [spread(0, 123_456.789, 0.001), point(33_333.333, 12.345), point(3333.333, 1234.5)]
  long = Beam.of(123_456.789, 123_456_789.123, supports[..] + loads[..])
  var user = User.with_beam(long)
  expect user.press("c@12345.678\r").contains("Deflection")
}

test "80 by 24 is enough for any long numbers, whatever is selected or being typed" (seed: u64) {
  set_time_limit(120s)
  var rng = random.new(seed)
  wordy = samples.wordy_beam(edit rng)
  var user = User.with_beam(wordy)

  // On a fixed support, the cursor has two jumps to read for each of the two arrangements.
  _ = user.press("ggc@{figures.given(wordy.parts[0].start())}\r")
  for _ in wordy.parts {
    for keys in ["\t", "\r", "?\r", "\x1b"] { expect user.press(keys).contains("Deflection") }
  }
}

test "a narrow terminal shows the selection's numbers whole, in its form too" {
  narrow = Beam.of(123.456, 1000, [spread(100.125, 123.456, -1234.567), fixed(0)])
  var user = User.with_beam(narrow, (50, 30))
  expect says(user.press(""), "up from 100.125 to 123.456 m")
  expect says(user.press("\r"), "kN/m down: -1234.567")
}

// Whether the screen has all of this text, and no line ends inside one of its numbers.
fn shows_whole(shown: Str, text: Str) -> Bool {
  shown.words().list().join("").contains(text.words().list().join(""))
    and text.words().all(word => word.to_float() is none or shown.words().has(word))
}

fn expect_whole_form(edit user: User, key: Str) {
  opened = user.press(key)
  :typing(open) = copy user.explorer.mode else panic("the key opens a form")
  for field in open.fields {
    expect shows_whole(
      opened,
      "{field.label}: {field.current.map(value => figures.given(value)) else "same"}",
    )
  }

  refused = user.press("-999999999.999\r")
  expect shows_whole(refused, ": -999999999.999") and shows_whole(refused, user.explorer.app.notice)
  _ = user.press("\x1b")
}

test "at any width, the selection, its form and a notice are shown whole" (seed: u64) {
  set_time_limit(120s)
  var rng = random.new(seed)
  wordy = samples.wordy_beam(edit rng)
  var user = User.with_beam(wordy, (rng.between(30, 100), rng.between(10, 30)))

  for _ in wordy.parts {
    shown = user.press("\t")
    part = user.explorer.app.selected_part() else panic("it has parts")
    expect shows_whole(shown, wording.part(part))
    expect_whole_form(edit user, "\r")
  }

  for key in ["b", "@"] { expect_whole_form(edit user, key) }
  shown = user.press("e")
  expect shows_whole(shown, user.explorer.app.notice)
}
