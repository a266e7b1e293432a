// The keys that select, add, slide, resize and remove parts.
import ./beam { couple, fixed, hinge, pin, point, sloping }
import ./user {
  User, down, left, right, says, screen_after, shift_down, shift_left, shift_right, shift_tab,
  shift_up, up,
}

test "Tab goes along the beam and round again" {
  expect says(screen_after("\t"), "Selected: spread load of 10 kN/m down from 0 to 10 m")
  expect says(screen_after("\t\t\t"), "Selected: pinned support at 0 m")
  expect says(screen_after(shift_tab), "Selected: pinned support at 0 m")
}

test "x, Delete and Backspace each remove the selection, and u brings it back" {
  var user = User()
  shown = user.press(each("x", "\x1b[3~", "\x7f"))
  expect says(shown, "↑50 kN ↑50 kN") and says(shown, "max +125 at 5 m")
  expect says(shown, "min -65.104 at 5 m") and says(shown, "Selected: pinned support at 0 m")
  expect says(user.press("u"), "Selected: pinned support at 5 m")
  expect user.supports() == [pin(0), pin(5), pin(10)]
}

test "a key that doesn't suit the selection says what it's for" {
  var user = User()
  user.expect_refusal(up, "Only a load has a size. Tab selects one.")
  user.expect_refusal("]", "Only a spread load has a width.")
  _ = user.press("\t")
  user.expect_refusal("f", "Only a support can be pinned or fixed. Tab selects one.")
  expect says(user.press("cc"), "The comparison is gone.")
  user.expect_refusal("u", "There's nothing to undo.")
}

test "keys do no harm on a bare beam" {
  expect says(screen_after("xxxxx\t{left}{up}]f<>g"), "The beam is bare.")
}

test "an arrow moves the middle support, and the moment follows" {
  // By the three-moment equation, M = -w (a³ + b³) / 8 (a + b).
  expect says(screen_after(left), "min -31.288 at 4.9 m")
  expect says(screen_after(shift_left), "min -35 at 4 m")
  expect says(screen_after(right), "Selected: pinned support at 5.1 m")
}

test "a support hops over another, but can't share the end with one" {
  var user = User.of(10, [pin(5), pin(5.1), pin(5.2), pin(10)])
  expect says(user.press(right), "support at 5.3 m")
  expect says(user.press("ggg{right.repeat(5)}"), "There's already a support there.")
  expect user.explorer.app.selected_part() == pin(9.3)
}

test "a sliding part hops over just the places that it can't share" {
  kinds = [pin(0), fixed(0), point(0, 1), couple(0, 1), hinge(0)]
  (mover, other) = (each(0..5), each(0..5))
  hops =
    (min(mover, other), max(mover, other)) is (0, 0) | (0, 1) | (1, 1) | (1, 4) | (3, 4) | (4, 4)
  (key, from, beyond) =
    each<(Text, beam.Position, beam.Position)>((right, 4.9, 5.1), (left, 5.1, 4.9))
  var user = User.of(10, [kinds[mover].moved_to(from), kinds[other].moved_to(5)])
  _ = user.press(key)
  expect user.explorer.app.selected_part() == kinds[mover].moved_to(if hops { beyond } else { 5 })
}

// Point loads and spread loads

test "a point load is added at the cursor, and can be resized until it pushes up" {
  expect says(screen_after("p{up}{up}{right}"), "point load of 12 kN down at 2.6 m")
  expect says(screen_after("p{down.repeat(13)}"), "point load of 3 kN up at 2.5 m")
  var user = User.of(1, [point(0, beam.largest)])
  expect says(user.press(up), "the largest load")
}

test "g changes how much a key resizes a load, and Shift takes ten steps" {
  var user = User()
  _ = user.press("p")
  for (key, step, load) in [
    (up, "0.01", "10.1 kN down"),
    (up, "0.001", "10.11 kN down"),
    (down, "1", "0.11 kN down"),
    (shift_down, "0.1", "9.89 kN up"),
  ] {
    shown = user.press("g{key}")
    expect says(shown, "step {step} m") and says(shown, "point load of {load} at 2.5 m")
  }

  moved = user.press(shift_right)
  expect says(moved, "up at 3.5 m") and says(moved, "↑16.666 kN ↑53.812 kN ↑19.633 kN")
}

test "a spread load that's added near the right end starts early enough to fit" {
  shown = screen_after("@9\rw")
  expect says(shown, "10 kN/m 10 kN/m @8–10 m") and says(shown, "down from 8 to 10 m")
  expect says(shown, "↑17.83 kN ↑68.34 kN ↑33.83 kN")
}

test "a spread load slides, widens and narrows within the beam" {
  expect says(screen_after("w{up}]]{left}"), "spread load of 11 kN/m down from 2.4 to 4.6 m")
  expect says(screen_after("wggg{right.repeat(6)}]"), "from 7 to 10 m")
  expect says(screen_after("wggg[["), "as narrow as this step allows")
  expect says(screen_after("\t{right}"), "It's at the end of the beam.")
}

test "a load that changes direction has its shear's peak there" {
  var user = User.of(6, [pin(0), pin(6), sloping(0, 6, -12, 12)])
  shown = user.press("")
  expect says(shown, "↑12 to ↓12 kN/m ↑↑↑")
    and says(shown, "↓↓↓ ━")
    and says(shown, "↓12 kN ↑12 kN")
  expect says(shown, "max +6 at 3 m min -12 at 0 m")
  expect says(shown, "max +6.928 at 4.732 m min -6.928 at 1.268 m")
}

test "sliding, widening and a new length keep both ends of a sloping load" {
  (keys, from, to) = each<(Text, beam.Position, beam.Position)>(
    (left, 1.9, 5.9),
    ("]", 1.9, 6),
    ("[", 2, 5.9),
    ("b8\r", 2, 8),
  )
  var user = User.of(6, [sloping(2, 6, -3, 7)])
  _ = user.press(keys)
  expect user.explorer.app.selected_part() == sloping(from, to, -3, 7)
}

test "neither end of a sloping load changes if one is at the limit" {
  part = each(sloping(0, 1, 0, beam.largest), sloping(0, 1, beam.largest, 0))
  var user = User.of(1, [part])
  expect says(user.press(shift_up), "the largest load")
    and user.explorer.app.selected_part() == part
}

// Couples

test "m adds a couple, and both sides of the moment's jump count as peaks" {
  var user = User.with_simple_span()
  shown = user.press("@2\rm{shift_up}{shift_up}")
  expect says(shown, "↻ 30 kN·m") and says(shown, "━↻━") and says(shown, "↓5 kN ↑5 kN")
  expect says(shown, "M -10 → +20 kN·m") and says(shown, "max +20 at 2 m min -10 at 2 m")
  expect says(user.press("t"), "couple of 30 kN·m clockwise at 2 m")
}

test "a couple bends a cantilever from its tip, but not from its support" {
  var user = User.of(4, [couple(4, 10), fixed(0)])
  shown = user.press("")
  expect says(shown, "█ 0 kN ↺ 10 kN·m") and says(shown, "min -4 at 4 m")
  on_support = user.press("\r0\r")
  expect says(on_support, "█ 0 kN ↺ 10 kN·m")
  expect on_support.words().list().join(" ").count("max 0 at 0 m min 0 at 0 m") == 3
}

test "a couple slides, turns counterclockwise below zero, and can be typed, removed and undone" {
  turned = screen_after("m{down.repeat(13)}{right}")
  expect says(turned, "couple of 3 kN·m counterclockwise at 2.6 m") and says(turned, "↺ 3 kN·m")
  expect says(screen_after("m\r7\t-1.5\r"), "couple of 1.5 kN·m counterclockwise at 7 m")
  expect not screen_after("mx").contains("↻") and screen_after("mxu") == screen_after("m")
  expect says(screen_after("mc{shift_left}"), "━↻━━━━━━━↷━")
}

// Hinges

test "h adds a hinge, which takes a redundant and leaves no moment" {
  var user = User()
  shown = user.press("c@6\rh")
  expect says(shown, "kN·m² determinate")
    and says(shown, "━○━")
    and says(shown, "Selected: hinge at 6 m")
  expect ["↑20 kN ↑60 kN hinge ↑20 kN", "V +20 kN M 0 kN·m δ +0.125 mm", "min -25 at 5 m"].all(
    words => says(shown, words)
  )
  listed = user.press("t")
  expect says(listed, "hinge at 6 m") and says(listed, "min -31.25 at 5 m")

  for (keys, row) in [
    ("t\r5\r", "↑25 kN hinge @5 m ↑50 kN ↑25 kN"),
    ("\r6.25\r", "↑18.75 kN ↑62.5 kN hinge ↑18.75 kN"),
  ] {
    expect says(user.press(keys), row)
  }
}

test "a key, a form or a length that would misplace a hinge is refused, with the reason" {
  (setup, keys, reason) = each<(Text, Text, Text)>(
    ("@5\rh", "h", "There's already a hinge there."),
    ("@5\rh", "m", "A hinge and a couple can't share a place."),
    ("@5\rh@0\r", "h", "A hinge can't be at an end of the beam."),
    ("@5\rh@10\r", "h", "A hinge can't be at an end of the beam."),
    ("@5\rh\t\t\t", "f", "A hinge and a fixed support can't share a place."),
    ("f@5\r", "h", "A hinge and a fixed support can't share a place."),
    ("@9.9\rh", right, "A hinge can't be at an end of the beam."),
    ("@0.5\rh", shift_left, "A hinge can't be at an end of the beam."),
    ("@9.9\rm@9.8\rh", right, "A hinge can't be at an end of the beam."),
    ("@6\rh", "b6\r", "A hinge can't be at an end of the beam."),
    ("@6\rh", "\r0\r", "A hinge can't be at an end of the beam."),
    ("@6\rh,m", "\r6\r", "A hinge and a couple can't share a place."),
  )
  var user = User()
  _ = user.press(setup)
  user.expect_refusal(keys, reason)
}

test "a hinge is jumped to, removed and undone, and stays in the comparison" {
  expect says(screen_after("h@2.4\r>"), "Cursor 2.5 m")
  expect says(screen_after("hx"), "1 redundant") and screen_after("hxu") == screen_after("h")
  expect says(screen_after("hc{shift_left}"), "━○━━━━━━━◌━")
}
