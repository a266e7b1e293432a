// The arrangement that c keeps. plot.tests has its curves.
import ./beam { couple, fixed, pin, point, spread }
import ./user { User, says, screen_after, shift_left }

test "README.md's example runs as shown" {
  shown = screen_after("c{shift_left}")
  for line in [
    "▲ ▲ △ ▲ ↑11.25 kN ↑64.583 kN ↑24.167 kN",
    "max +35.833 at 4 m min -28.75 at 4 m",
    "max +29.201 at 7.583 m min -35 at 4 m",
    "max +0.3543 at 3.177 m min -4.568 at 7.310 m",
    "Cursor 2.5 m V -13.75 kN M -3.125 kN·m δ +0.2344 mm",
    "was V -6.25 kN M +15.625 kN·m δ -1.628 mm Selected: pinned support at 4 m",
  ] {
    expect says(shown, line)
  }
}

test "the comparison keeps its supports and its values while the beam changes" {
  var user = User((100, 40))
  shown = user.press("c{shift_left}")
  expect says(shown, "▲ ▲ △ ▲")
  expect says(shown, "min -35 at 4 m was max +17.578 at 1.875 m min -31.25 at 5 m")
  expect says(shown, "was V -6.25 kN M +15.625 kN·m δ -1.628 mm")
  expect not user.press("c").contains("was")
}

test "the comparison keeps a mark for each part, and its values, once they're all removed" {
  loads = [point(3, 20), point(7, -5), spread(4, 6, 2), couple(8, -10)]
  var user = User.of(10, [fixed(0), pin(10)][..] + loads[..])
  shown = user.press("cxxxxxx")
  expect says(shown, "The beam is bare.") and says(shown, "▽ {"·".repeat(16)} △ ━")
  expect says(shown, "━↶━") and says(shown, "━ ░ △ ")
  expect says(user.press("e"), "was V +19.568 kN M +8.244 kN·m δ -3.808 mm")
}

test "the comparison can be longer or shorter than the beam" {
  expect says(screen_after("ce"), "━┄")
  expect says(screen_after("eece>>>>>"), "was past the end")
}

test "a beam that isn't held can't be kept for comparison" {
  expect says(screen_after("xxc"), "Only a beam that's held")
}
