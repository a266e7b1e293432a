// Where the cursor goes, and what it reads there.
import random
import ./beam { pin, sloping }
import ./figures
import ./fraction
import ./samples
import ./user { User, says, screen_after, shift_left }

test "the cursor reads all three diagrams" {
  expect says(screen_after(""), "Cursor 2.5 m V -6.25 kN M +15.625 kN·m δ -1.628 mm")
  expect says(screen_after("....."), "Cursor 3 m V -11.25 kN M +11.25 kN·m")
  expect says(screen_after("g,"), "Cursor 2.49 m") and says(screen_after("gg."), "Cursor 2.501 m")
}

test "the cursor stops at the ends, and on a shorter beam" {
  expect says(screen_after("ggg,,,,"), "Cursor 0 m V +18.75 kN M 0 kN·m δ 0 mm")
  expect says(screen_after("ggg........."), "Cursor 10 m V -18.75 kN")
  expect says(screen_after("ggg.........ee"), "Cursor 4 m")
}

test "the cursor's place shows while the beam falls, since a new support goes there" {
  expect says(screen_after("xx."), "Cursor 2.6 m")
}

test "the cursor jumps to peaks and supports" {
  expect says(screen_after("<"), "Cursor 2.108 m") and says(screen_after("<"), "δ -1.693 mm")
  expect says(screen_after("<<"), "Cursor 1.875 m V 0 kN M +17.578 kN·m")
  expect says(screen_after(">"), "Cursor 5 m V -31.25 → +31.25 kN M -31.25 kN·m δ 0 mm")
  expect says(screen_after(">>>>>"), "Cursor 10 m")
}

test "the cursor jumps while the beam isn't held" {
  expect says(screen_after("xx>"), "Cursor 10 m")
  expect says(screen_after("xx<s"), "↑50 kN ↑50 kN")
}

test "the cursor reads a deflection's peak that isn't the one in the heading" {
  twin = screen_after(">>")
  expect says(twin, "Cursor 7.892 m V +2.327 kN M +17.307 kN·m δ -1.693 mm")
  expect says(twin, "min -1.693 at 2.108 m")
  expect says(
    screen_after("{shift_left}<<"),
    "Cursor 0.8987 m V +2.263 kN M +6.072 kN·m δ -0.09533 mm",
  )
}

test "the cursor reads no shear at a moment's peak, though its place is irrational" {
  var user = User.of(6, [pin(0), pin(6), sloping(0, 6, 0, 12)])
  expect says(user.press("c>>"), "Cursor 3.464 m V 0 kN M +27.713 kN·m")
  expect says(user.press(""), "was V 0 kN")
  expect says(user.press("@3.464\r"), "Cursor 3.464 m V +7.04e-4 kN")
}

test "a part that's added at a peak is under the cursor" {
  expect says(screen_after("<s"), "δ 0 mm Selected: pinned support at 2.108 m")
  expect says(screen_after("<p"), "Cursor 2.108 m V +2.587 → -7.413 kN")
}

// Presses the key until the cursor stops moving, and returns where it began and each place after.
fn User.stops(edit self, key: Str) -> List<fraction.Fraction> {
  var visited = List<fraction.Fraction>()
  while not visited.has(@explorer.app.cursor.at) {
    visited.push(@explorer.app.cursor.at)
    _ = @press(key)
  }

  visited
}

test "the cursor stops at each turn of the deflection, and retraces its stops" {
  (keys, places) = each<(Text, Text)>(
    ("", "0 1.875 2.108 5 7.892 8.125 10"),
    ("\tx", "0 5 10"),
    (shift_left, "0 0.8987 1.125 3.177 4 7.310 7.583 10"),
  )
  var user = User()
  _ = user.press("{keys}@0\r")
  stops = user.stops(">")
  expect stops.map(at => figures.rounded(at)).join(" ") == places
  expect user.stops("<") == stops.reversed()
}

test "on any beam, jumps either way stop at both ends, every part and every peak" (seed: u64) {
  set_time_limit(120s)
  var rng = random.new(seed)
  drawn = samples.any_beam(edit rng, max_parts: 6)
  var user = User.with_beam(drawn, (40, 4))
  var wanted = [fraction.zero, fraction.exact(drawn.length)][..]
    + drawn.parts.map(part => fraction.exact(part.start()))
    + drawn.parts.map(part => fraction.exact(part.end()))
  if user.explorer.app.current.outcome is :held(found) {
    for curve in [found.shear, found.moment, found.deflection] {
      wanted.extend([curve.highest.at, curve.lowest.at])
    }
  }

  _ = user.press("@0\r")
  for key in [">", "<"] {
    visited = user.stops(key)
    expect wanted.all(place => visited.has(place))
  }
}
