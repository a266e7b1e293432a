// The help, and the results that t lists.
import random
import ./beam { pin, point }
import ./samples
import ./user { User, down, left, says, screen_after }

test "? explains the keys and the signs, and q only closes it" {
  var user = User()
  shown = user.press("?")
  expect says(shown, "m h add a couple (↻ ↺) or a hinge (○) at the cursor")
  expect says(shown, "= make the spans equal") and says(shown, "save the setup; quit")
  expect says(shown, "narrow or widen a spread load") and says(shown, "no weight of its own")
  expect user.press("q") == screen_after("") and not user.session.has_quit()
}

test "t lists the reactions that are too crowded to label, and the comparison's" {
  var user = User.of(10, [pin(0), pin(0.001), pin(0.002), point(0.001, 7)])
  shown = user.press("cxt")
  expect says(shown, "pinned support at 0.001 m: ↑7 kN")
    and says(shown, "pinned support at 0 m: 0 kN")
  expect says(
    screen_after("t"),
    "Moment M kN·m, sagging +: max +17.578 at 1.875 m, min -31.25 at 5 m",
  )
}

test "t keeps the units and signs in view however it's scrolled, or shows no results" {
  (columns, rows) = (each(8, 49, 50, 64, 80), each(3, 7, 8, 12, 24))
  var user = User((columns, rows))
  _ = user.press("c{left}t")
  var pages = ""
  for _ in 0..40 {
    shown = user.press("")
    if columns < 50 or rows < 8 {
      expect says("Make the terminal larger. 80 by 24 is enough.", shown.words().list().join(" "))
    } else {
      expect ["kN, left side up +", "kN·m, sagging +", "mm, up +", "Positions in m"].all(
        signs => shown.contains(signs)
      )
    }

    pages.add(shown)
    _ = user.press(down)
  }

  expect columns < 50 or rows < 8 or ["-31.288", "↑62.5", "-1.693"].all(n => pages.contains(n))
  expect user.press("\x1b") != "" and user.explorer.mode is :exploring
}

test "t explains a beam that isn't held, and lists no results for it" {
  shown = screen_after("xxt")
  expect says(shown, "Its only support is the pin at 10 m") and not shown.contains("max")
}

// The lines inside the page's border.
fn page_lines(shown: Str) -> List<Text> {
  shown.lines().filter(line => line.starts_with("│")).map(line => "{line.replace("│", "").trim()}")
}

test "t lists the supports of a beam that isn't held, with no reactions" {
  shown = screen_after("h.h@7\rs.s.s.s.st")
  pins = ["0", "5", "7", "7.1", "7.2", "7.3", "7.4", "10"].map(at => "pinned support at {at} m")
  others: List<Text> = [
    "spread load of 10 kN/m down from 0 to 10 m",
    "hinge at 2.5 m",
    "hinge at 2.6 m",
  ]
  expect page_lines(shown)[1..12] == others + pins and says(shown, "It can move from 0 to 2.6 m")
  expect page_lines(screen_after("xxt")).has("pinned support at 10 m")
}

test "t lists every part of any beam once, with the supports from left to right" (seed: u64) {
  set_time_limit(120s)
  var rng = random.new(seed)
  drawn = if rng.chance(0.5) { samples.any_beam(edit rng) } else { samples.hinged_beam(edit rng) }
  var user = User.with_beam(drawn, (160, 40))
  lines = page_lines(user.press("t"))
  for part in drawn.parts {
    expect lines.count(line => line.cut(':').0 == wording.part(part))
      == drawn.parts.count(other => other == part)
  }

  supports = lines.filter(line => line.starts_with("pinned") or line.starts_with("fixed"))
  is_held = user.explorer.app.current.outcome is :held(_)
  expect supports.map(line => "{line.cut(':').0}")
    == user.supports().map(part => wording.part(part))
  expect supports.all(line => line.contains("kN") == is_held)
}
