// What the screen says of a beam's supports, and why one isn't held.
import ./beam { couple, fixed, hinge, pin, point, sloping, spread }
import ./user { User, says, screen_after, screen_of }

test "the heading counts the redundant reactions" {
  (parts, verdict) = each<(List<beam.Part>, Text)>(
    ([point(1, 5)], "unstable"),
    ([pin(3), point(1, 5)], "unstable"),
    ([fixed(3)], "determinate"),
    ([pin(0), pin(6)], "determinate"),
    ([pin(6), fixed(0)], "indeterminate, 1 redundant"),
    ([fixed(0), fixed(6)], "indeterminate, 2 redundant"),
    ([fixed(0), pin(2), point(3, 1), pin(4), fixed(6)], "indeterminate, 4 redundant"),
  )
  var user = User.of(6, parts)
  expect says(user.press(""), "kN·m² {verdict} step") and says(user.press("t"), "kN·m², {verdict} ")
}

test "arrows give each reaction's direction" {
  expect says(screen_of(4, [fixed(0), point(4, 10)]), "↑10 kN ↺ 40 kN·m")
  expect says(screen_of(4, [fixed(4), point(0, 10)]), "↑10 kN ↻ 40 kN·m")
  expect says(screen_of(6, [pin(0), pin(4), point(6, 10)]), "↓5 kN ↑15 kN")
}

test "a beam that isn't held is explained" {
  expect says(screen_of(6, [point(1, 5)]), "can't hold this beam. It has no supports")
  expect says(screen_of(6, [pin(3), point(1, 5)]), "tip it counterclockwise with 10 kN·m")
  expect says(screen_of(6, [pin(1), spread(0, 6, 2)]), "tip it clockwise with 24 kN·m")
  expect says(screen_of(6, [pin(3), sloping(0, 6, 0, 12)]), "tip it clockwise with 36 kN·m")
  expect says(screen_of(6, [pin(3), sloping(1, 4, 6, -2)]), "counterclockwise with 9 kN·m")
  expect says(
    screen_of(6, [pin(3), sloping(0, 6, 0, 12), couple(1, -10)]),
    "tip it clockwise with 26 kN·m",
  )
  expect says(screen_of(6, [pin(3), spread(0, 6, 2)]), "the slightest nudge would tip it")
}

test "a beam that isn't held has no diagrams or reactions" {
  shown = screen_of(6, [pin(3), point(1, 5)])
  expect not shown.contains("Moment") and not shown.contains("↑")
}

test "a lone pin is explained until it's fixed or given a partner" {
  lone_pin = "xx"
  expect says(screen_after("xxx"), "can't hold this beam")
  expect says(screen_after(lone_pin), "Its only support is the pin at 10 m")
  expect says(screen_after("{lone_pin}f"), "↑100 kN ↻ 500 kN·m")
  expect says(screen_after("{lone_pin}s"), "↑66.667 kN ↑33.333 kN")
}

test "a beam with a loose piece is unstable, whatever its count of redundants" {
  parts = [fixed(0), pin(2), pin(4), pin(12), hinge(6), hinge(8)]
  var user = User.of(12, parts)
  shown = user.press("")
  expect says(shown, "unstable") and says(shown, "It can move from 6 to 12 m without bending")
  expect says(shown, "Press s to add a support there") and not shown.contains("max")
  expect says(user.press("c"), "Only a beam that's held")
  expect says(user.press("@10\rs"), "indeterminate, 2 redundant")
}

test "the leftmost stretch of loose pieces is named" {
  (parts, stretch) = each<(List<beam.Part>, Text)>(
    ([pin(0), pin(5), pin(10), hinge(4), hinge(6)], "0 to 10"),
    ([pin(0), pin(5), pin(10), hinge(6), hinge(8)], "6 to 10"),
    ([fixed(5), hinge(2), hinge(8)], "0 to 2"),
    ([pin(5), hinge(5)], "0 to 10"),
    ([hinge(5)], "0 to 10"),
    ([fixed(0), fixed(10), hinge(2), hinge(5), hinge(7)], "2 to 7"),
  )
  expect says(screen_of(10, parts), "It can move from {stretch} m")
}
