// A Session runs the view with no terminal.
import ./beam { Beam, fixed, pin, point, spread }

type Explorer { app: App, session: ui.Session }

fn Explorer.new(size: (Int, Int) = (80, 24)) -> Explorer {
  Explorer { app: App.with_first_example(), session: ui.Session.new(size) }
}

fn Explorer.of(length: beam.Length, parts: [beam.Part]) -> Explorer {
  Explorer { ..Explorer(), app: App(Beam.of(length, 1000, parts)) }
}

// Types the keys, and returns the text that's then on the screen.
fn Explorer.press(edit self, keys: Str) -> Text {
  @session.send_keys(keys, uses_alt: false)
  edit app = @app
  @session.render((edit provider) => with ui.View = edit provider { show(edit app) }).text()
}

fn screen_after(keys: Str) -> Text {
  var explorer = Explorer()
  explorer.press(keys)
}

fn screen_of(length: beam.Length, parts: [beam.Part]) -> Text {
  var explorer = Explorer.of(length, parts)
  explorer.press("")
}

// Whether the screen has these words, however they're spaced or wrapped.
fn says(shown: Str, words: Str) -> Bool { shown.words().list().join(" ").contains(words) }

test "the first screen has two spans, with 3wL/8 and 5wL/4 under them" {
  shown = screen_after("")
  expect says(shown, "Beam 10 m EI 20000 kN·m² indeterminate, 1 redundant")
  expect says(shown, "10 kN/m") and says(shown, "▲ ▲ ▲ ↑18.75 kN ↑62.5 kN ↑18.75 kN")
}

test "arrows give each reaction's direction" {
  expect says(screen_of(4, [fixed(0), point(4, 10)]), "↑10 kN ↺ 40 kN·m")
  expect says(screen_of(4, [fixed(4), point(0, 10)]), "↑10 kN ↻ 40 kN·m")
  expect says(screen_of(6, [pin(0), pin(4), point(6, 10)]), "↓5 kN ↑15 kN")
}

test "a beam that isn't held is explained" {
  expect says(screen_of(6, [point(1, 5)]), "can't hold this beam. It has no supports")
  expect says(screen_of(6, [pin(3), point(1, 5)]), "tip it counterclockwise with 10 kN·m")
  expect says(screen_of(6, [pin(1), spread(0, 6, 2)]), "tip it clockwise with 24 kN·m")
  expect says(screen_of(6, [pin(3), spread(0, 6, 2)]), "the slightest nudge would tip it")
}

test "e goes through the examples and back to the first" {
  expect says(screen_after("ee"), "Example: a cantilever")
  expect says(screen_after("eeeeeeee"), "↑62.5 kN")
}

test "the peaks, units and signs are the same at every size" {
  var explorer = Explorer()
  for size in [(80, 24), (50, 30), (81, 25), (133, 47), (400, 120)] {
    explorer.session.resize(size)
    shown = explorer.press("")
    expect says(shown, "Shear V kN, left side up + max +31.25 at 5 m min -31.25 at 5 m")
    expect says(shown, "Moment M kN·m, sagging + max +17.578 at 1.875 m min -31.25 at 5 m")
    expect says(shown, "Deflection δ mm, up + max 0 at 0 m min -1.693 at 2.108 m")
  }
}

test "a terminal that's too small shows no numbers" {
  var explorer = Explorer(each((49, 40), (80, 12), (1, 1), (0, 0)))
  shown = explorer.press("")
  expect not shown.contains("kN") and (shown.size < 10 or says(shown, "Make the terminal larger"))
}

test "a beam that isn't held has no diagrams or reactions" {
  shown = screen_of(6, [pin(3), point(1, 5)])
  expect not shown.contains("Moment") and not shown.contains("↑")
}

test "the cursor reads all three diagrams" {
  expect says(screen_after(""), "Cursor 2.5 m V -6.25 kN M +15.625 kN·m δ -1.628 mm")
  expect says(screen_after("....."), "Cursor 3 m V -11.25 kN M +11.25 kN·m")
  expect says(screen_after("g,"), "Cursor 2.49 m") and says(screen_after("gg."), "Cursor 2.501 m")
}

test "the cursor stops at the ends, and on a shorter beam" {
  expect says(screen_after("ggg,,,,"), "Cursor 0 m V +18.75 kN M 0 kN·m δ 0 mm")
  expect says(screen_after("ggg........."), "Cursor 10 m V -18.75 kN")
  expect says(screen_after("ggg.........ee"), "Cursor 4 m")
}

test "the cursor jumps to peaks and supports" {
  expect says(screen_after("<"), "Cursor 2.108 m") and says(screen_after("<"), "δ -1.693 mm")
  expect says(screen_after("<<"), "Cursor 1.875 m V 0 kN M +17.578 kN·m")
  expect says(screen_after(">"), "Cursor 5 m V -31.25 → +31.25 kN M -31.25 kN·m δ 0 mm")
  expect says(screen_after(">>>>>"), "Cursor 10 m")
}
