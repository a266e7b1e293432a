// Typing exact numbers.
import random
import ./beam { pin, sloping, spread }
import ./samples
import ./user { User, says, screen_after, shift_left, up }

test "Enter takes exact numbers for the selection, and a blank keeps its value" {
  expect says(screen_after("\r3.125\r"), "Selected: pinned support at 3.125 m")
  expect says(screen_after("p\r\t-7.5\r"), "point load of 7.5 kN up at 2.5 m")
  expect says(screen_after("w\r1\t9\t2\r"), "spread load of 2 kN/m down from 1 to 9 m")
  expect says(screen_after("@7.777\r"), "Cursor 7.777 m")
}

test "b sets the length and the stiffness" {
  expect says(screen_after("b\t10000\r"), "min -3.385 at 2.108 m")
  expect says(screen_after("b12\r\t"), "from 0 to 12 m")
}

test "a triangular load is typed with the diagrams in view, and ↑ raises both its ends" {
  var user = User.with_simple_span()
  for keys in ["w\r", "0\t", "6\t", "0\t", "12"] { expect user.press(keys).contains("Deflection") }
  shown = user.press("\r")
  expect says(shown, "↑12 kN ↑24 kN") and says(shown, "max +27.713 at 3.464 m")
  expect says(shown, "min -5.072 at 3.116 m")

  raised = user.press(up)
  expect says(raised, "spread load from 1 kN/m down at 0 m to 13 kN/m down at 6 m")
  expect says(raised, "↑15 kN ↑27 kN")
}

test "a blank right end keeps a uniform load uniform, and keeps a sloping load's value" {
  var user = User.with_simple_span()
  expect says(user.press("w\r0\t6\t8\t\r"), "↑24 kN ↑24 kN")
  for (keys, part) in [
    ("\r\t\t\t2\r", sloping(0, 6, 8, 2)),
    ("\r\t\t-5\r", sloping(0, 6, -5, 2)),
    ("\r\t\t2\r", spread(0, 6, 2)),
    ("\r\t\t3\r", spread(0, 6, 3)),
  ] {
    _ = user.press(keys)
    expect user.explorer.app.selected_part() == part
  }
}

test "a blank keeps the cursor on its peak" { expect screen_after("<@\r") == screen_after("<") }

test "any form that's sent blank changes nothing at all" (seed: u64) {
  set_time_limit(120s)
  var rng = random.new(seed)
  drawn = samples.any_beam(edit rng, max_parts: 6)
  var user = User.with_beam(drawn, (40, 4))
  for _ in 0..4 {
    _ = user.press("\t{rng.choice<Text>(["<", ">"]) else ""}")
    before = copy user.explorer
    for keys in ["\r\r", "b\r", "@\r", "@ \r"] {
      _ = user.press(keys)
      expect user.explorer == before
    }
  }
}

test "a mistake is explained, and changes nothing" {
  (keys, message) = each(
    ("\r10.5\r", "At m: give 0 to 10, with up to 3 decimals."),
    ("\r1.0005\r", "At m: give 0 to 10"),
    ("\rquit\r", "At m: give 0 to 10"),
    ("\r10\r", "There's already a support there."),
    ("\t\r6\t6\r", "has to end to the right of its start"),
    ("\t\r1\t\t1e30\r", "kN/m down: give -1000000000 to 1000000000"),
    ("\t\r1\t\t\tten\r", "Right kN/m: give -1000000000 to 1000000000"),
    ("b0\r", "Length m: give 0.001 to"),
    ("b12\t-5\r", "EI kN·m²: give 0.001 to"),
    ("b4\r", "something past the end"),
    ("@-1\r", "Cursor at m: give 0 to 10"),
  )
  var user = User()
  expect says(user.press(keys), message)
  expect says(user.press("\x1b"), "Selected:")
  expect user.explorer.app.current.beam == User().explorer.app.current.beam
}

test "in a form, = is just a character" {
  var user = User()
  expect says(user.press("{shift_left}\r="), "At m: =") and user.supports()[1] == pin(4)
}
