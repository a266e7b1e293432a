import random
import ./beam { couple, fixed, pin, point, sloping, spread }
import ./fraction
import ./samples
import ./user { User, says, screen_after, shift_left }

fn spaced_parts(length: beam.Length, parts: [Part]) -> List<Part> {
  with_equal_spans(Beam.of(length, 1000, parts)).parts
}

test "each support goes to its nearest millimeter, and a half goes to the right" {
  expect spaced_parts(1, [pin(0), pin(0.001), pin(0.002), pin(0.003), pin(0.006)])
    == [pin(0), pin(0.002), pin(0.003), pin(0.005), pin(0.006)]
  expect spaced_parts(beam.largest, [pin(0.001), pin(1), pin(beam.largest)])
    == [pin(0.001), pin(500_000_000.001), pin(beam.largest)]
}

test "a support can go where another stood, or past it, in whatever order they were added" {
  expect spaced_parts(12, [fixed(1), pin(12), pin(each(2, 4)), pin(0)])
    == [fixed(4), pin(12), pin(8), pin(0)]
  expect spaced_parts(12, [fixed(11), pin(12), pin(each(8, 10)), pin(0)])
    == [fixed(8), pin(12), pin(4), pin(0)]
}

test "a pin can land under a hinge or leave one, but a fixed support can't land on one" {
  expect spaced_parts(10, [pin(0), pin(3), pin(10), hinge(3), hinge(5)])
    == [pin(0), pin(5), pin(10), hinge(3), hinge(5)]
  expect spaced_parts(10, [pin(0), fixed(3), pin(10), couple(5, 1), point(5, 1)])
    == [pin(0), fixed(5), pin(10), couple(5, 1), point(5, 1)]
  (first, second) = each((hinge(5), fixed(3)), (fixed(3), hinge(5)))
  expect spaced_parts(10, [pin(0), pin(10), first, second]) fails :hinge_on_fixed_support
}

// Where = should put one part, worked out in millimeters and with no sorting.
fn expected_part(part: Part, parts: [Part]) -> Part {
  if part is not :support(_) { return part }
  places = parts.filter(other => other is :support(_)).map(other => other.start().units)
  (some(first), some(last)) = (places.min(), places.max()) else panic("it has supports")
  spans = places.size - 1
  scaled = (last - first) * places.count(place => place < part.start().units)
  part.moved_to(Amount.units(first + scaled / spans + Int(2 * (scaled % spans) >= spans)))
}

test "any beam is spaced by the plain rule, or refused for a fixed support on a hinge" (seed: u64) {
  var rng = random.new(seed)
  for drawn in [samples.any_beam(edit rng, max_parts: 40), samples.hinged_beam(edit rng)] {
    if drawn.supports().size < 2 { continue }
    expected = drawn.parts.map(part => expected_part(part, drawn.parts))
    if expected.any(part => part is :hinge(joint) and expected.has(fixed(joint.at))) {
      expect with_equal_spans(drawn) fails :hinge_on_fixed_support
    } else {
      expect with_equal_spans(drawn) == Beam.of(drawn.length, drawn.stiffness, expected)
    }
  }
}

// The = key

test "= puts the middle support back, and a second = isn't a step to undo" {
  var user = User()
  shown = user.press("{shift_left}c=")
  expect says(shown, "2 equal spans of 5 m.") and user.supports() == [pin(0), pin(5), pin(10)]
  expect says(shown, "↑18.75 kN ↑62.5 kN ↑18.75 kN") and says(shown, "1.875 m min -31.25 at 5 m")
  (_, kept) = user.press("t").cut_text("Kept for comparison")
  expect says(kept else "", "min -35 at 4 m")
  expect says(user.press("t="), "already evenly spaced")
  expect says(user.press("u"), "Selected: pinned support at 4 m")
}

test "= keeps the selection and the cursor, and is one step to undo and redo" {
  var user = User()
  shown = user.press("b12\r@2\rs=")
  expect says(shown, "3 equal spans of 4 m.") and says(shown, "↑16 kN ↑44 kN ↑44 kN ↑16 kN")
  expect says(shown, "max +12.8 at 1.6 m min -16 at 4 m") and says(shown, "Cursor 2 m")
  expect user.explorer.app.selected_part() == pin(4)
  expect user.supports() == [pin(0), pin(4), pin(8), pin(12)]
  _ = user.press("u")
  expect user.supports() == [pin(0), pin(2), pin(5), pin(12)]
  _ = user.press("r")
  expect user.supports() == [pin(0), pin(4), pin(8), pin(12)]
}

test "= says when the spans are only about equal" {
  var user = User()
  shown = user.press("@2.5\rs=")
  expect user.supports() == [pin(0), pin(3.333), pin(6.667), pin(10)]
  expect says(shown, "↑13.331 kN ↑36.669 kN ↑36.669 kN ↑13.331 kN")
  expect says(shown, "3 spans of about 3.333 m.")
  expect says(user.press("b12.001\r="), "3 spans of about 4.000 m.")
}

test "= leaves an overhang, and takes half a millimeter to the right" {
  var user = User.of(11, [pin(0), pin(2), pin(10.001), spread(0, 11, 10)])
  shown = user.press("=")
  expect user.supports() == [pin(0), pin(5.001), pin(10.001)]
  expect says(shown, "↑19.004 kN ↑61.009 kN ↑29.986 kN")
    and says(shown, "2 spans of about 5.001 m.")
}

test "= keeps a support fixed, and leaves the loads and the selected couple" {
  loads: List<beam.Part> = [couple(10, 15), point(3, 20), sloping(5, 14, 0, 9)]
  var user = User.of(14, loads + [pin(1), fixed(3), pin(10), pin(13)])
  expect says(user.press("="), "↑6.25 kN ↑13.681 kN ↻ 16.159 kN·m ↑16.349 kN ↑24.221 kN")
  expect user.explorer.app.current.beam.parts == loads + [pin(1), fixed(5), pin(9), pin(13)]
  expect user.explorer.app.selected_part() == couple(10, 15)
}

test "= works on a beam that isn't held, and leaves its hinges" {
  supports: List<beam.Part> = [pin(0), pin(1), pin(4), pin(12)]
  var user = User.of(12, supports + [hinge(5), hinge(7), spread(0, 12, 10)])
  expect says(user.press(""), "unstable") and says(user.press(""), "It can move from 5 to 12 m")
  shown = user.press("=")
  expect says(shown, "kN·m² determinate") and user.supports() == [pin(0), pin(4), pin(8), pin(12)]
  expect says(shown.replace("hinge", ""), "↑16.25 kN ↑43.75 kN ↑43.75 kN ↑16.25 kN")
  expect says(shown, "min -15 at 4 m")
}

test "= takes three supports" {
  var user = User()
  expect says(user.press("x="), "takes three supports") and user.supports() == [pin(0), pin(10)]
  expect user.press("u") == screen_after("")
}

test "an = that moves nothing says why, and leaves the cursor and what there is to redo" {
  (setup, reason) = each<(Text, Text)>(
    ("", "The supports are already evenly spaced."),
    ("x", "It takes three supports to make the spans equal."),
    ("xxxx", "It takes three supports to make the spans equal."),
    ("fs@6.667\rh", "A hinge and a fixed support can't share a place."),
  )
  var user = User()
  _ = user.press("{setup}pu<")
  user.expect_refusal("=", reason)
}

test "= moves a support that's a millimeter out, and puts the cursor on a millimeter" {
  var user = User.of(10, [pin(0), pin(3.333), pin(6.666), pin(10), spread(0, 10, 10)])
  _ = user.press("<")
  nearest = fraction.exact(user.explorer.app.cursor_position())
  expect user.explorer.app.cursor.at != nearest
  _ = user.press("=")
  expect user.supports()[2] == pin(6.667) and user.explorer.app.cursor.at == nearest
}
