import random
import ./beam { couple, fixed, hinge, pin, point, sloping, spread }
import ./examples { Example }
import ./figures
import ./fraction
import ./samples
import ./user {
  User, all_keys, down, left, right, says, screen_after, screen_of, shift_left, shift_tab, shift_up,
  up,
}

test "the first screen has two spans, with 3wL/8 and 5wL/4 under them" {
  shown = screen_after("")
  expect says(shown, "Beam 10 m EI 20000 kN·m² indeterminate, 1 redundant")
  expect says(shown, "10 kN/m") and says(shown, "▲ ▲ ▲ ↑18.75 kN ↑62.5 kN ↑18.75 kN")
}

test "the heading counts the redundant reactions" {
  (parts, verdict) = each<(List<beam.Part>, Text)>(
    ([point(1, 5)], "unstable"),
    ([pin(3), point(1, 5)], "unstable"),
    ([fixed(3)], "determinate"),
    ([pin(0), pin(6)], "determinate"),
    ([pin(6), fixed(0)], "indeterminate, 1 redundant"),
    ([fixed(0), fixed(6)], "indeterminate, 2 redundant"),
    ([fixed(0), pin(2), point(3, 1), pin(4), fixed(6)], "indeterminate, 4 redundant"),
  )
  var user = User.of(6, parts)
  expect says(user.press(""), "kN·m² {verdict} step") and says(user.press("t"), "kN·m², {verdict} ")
}

test "arrows give each reaction's direction" {
  expect says(screen_of(4, [fixed(0), point(4, 10)]), "↑10 kN ↺ 40 kN·m")
  expect says(screen_of(4, [fixed(4), point(0, 10)]), "↑10 kN ↻ 40 kN·m")
  expect says(screen_of(6, [pin(0), pin(4), point(6, 10)]), "↓5 kN ↑15 kN")
}

test "a beam that isn't held is explained" {
  expect says(screen_of(6, [point(1, 5)]), "can't hold this beam. It has no supports")
  expect says(screen_of(6, [pin(3), point(1, 5)]), "tip it counterclockwise with 10 kN·m")
  expect says(screen_of(6, [pin(1), spread(0, 6, 2)]), "tip it clockwise with 24 kN·m")
  expect says(screen_of(6, [pin(3), sloping(0, 6, 0, 12)]), "tip it clockwise with 36 kN·m")
  expect says(screen_of(6, [pin(3), sloping(1, 4, 6, -2)]), "counterclockwise with 9 kN·m")
  expect says(
    screen_of(6, [pin(3), sloping(0, 6, 0, 12), couple(1, -10)]),
    "tip it clockwise with 26 kN·m",
  )
  expect says(screen_of(6, [pin(3), spread(0, 6, 2)]), "the slightest nudge would tip it")
}

test "a beam with a loose piece is unstable, whatever its count of redundants" {
  parts = [fixed(0), pin(2), pin(4), pin(12), hinge(6), hinge(8)]
  var user = User.of(12, parts)
  shown = user.press("")
  expect says(shown, "unstable") and says(shown, "It can move from 6 to 12 m without bending")
  expect says(shown, "Press s to add a support there") and not shown.contains("max")
  expect says(user.press("c"), "Only a beam that's held")
  expect says(user.press("@10\rs"), "indeterminate, 2 redundant")
}

test "the leftmost stretch of loose pieces is named" {
  (parts, stretch) = each<(List<beam.Part>, Text)>(
    ([pin(0), pin(5), pin(10), hinge(4), hinge(6)], "0 to 10"),
    ([pin(0), pin(5), pin(10), hinge(6), hinge(8)], "6 to 10"),
    ([fixed(5), hinge(2), hinge(8)], "0 to 2"),
    ([pin(5), hinge(5)], "0 to 10"),
    ([hinge(5)], "0 to 10"),
    ([fixed(0), fixed(10), hinge(2), hinge(5), hinge(7)], "2 to 7"),
  )
  expect says(screen_of(10, parts), "It can move from {stretch} m")
}

test "e goes through the examples and back to the first" {
  expect says(screen_after("ee"), "Example: a cantilever")
  expect says(screen_after("e".repeat(8)), "↑42 kN ↺ 120 kN·m hinge ↑18 kN")
  expect says(screen_after("e".repeat(9)), "↻ 27 kN·m 0 to ↓12 kN/m")
  expect says(screen_after("e".repeat(9)), "↑15 kN ↑39 kN")
  expect says(screen_after("e".repeat(10)), "↑62.5 kN")
}

test "a beam that isn't held has no diagrams or reactions" {
  shown = screen_of(6, [pin(3), point(1, 5)])
  expect not shown.contains("Moment") and not shown.contains("↑")
}

test "a spread load's label moves aside for a point load's" {
  expect says(screen_of(10, [pin(0), pin(10), spread(0, 10, 15), point(5, 150)]), "15 kN/m 150 kN")
}

test "a reaction says whose it is, unless it stands under its own support alone" {
  shown = screen_of(10, [spread(0, 10, 10), pin(0), pin(4), pin(4.8), pin(5.4), pin(10)])
  expect shown.lines()[4].trim_end()
    == " ▲                              ▲     ▲    ▲                                  ▲"
  expect shown.lines()[5]
    == "↑15.602 kN       ↑62.289 kN @4 m ↓82.755 kN ↑87.081 kN @5.4 m         ↑17.783 kN"
}

test "reactions move sideways, and give their places once they've left their supports" {
  expect says(screen_after("\r1.9\r"), "▲ ↓25.914 kN ↑93.722 kN ↑32.193 kN Shear")
  expect says(screen_after("\r0.1\r"), "▲ ↓1212.375 kN @0 m ↑1275.126 kN @0.1 m ↑37.249 kN Shear")
}

test "the first example has all its labels, wherever the middle support slides" {
  set_time_limit(120s)
  var user = User()
  var shown = user.press("\r0.1\r")
  for tenths in 1..=99 {
    expect user.explorer.app.selected_part() == pin(beam.Amount.units(100 * tenths))
    expect shown.contains("Shear") and not shown.contains("unlabeled")
    shown = user.press(right)
  }
}

test "a load that's hidden under another isn't passed over in silence" {
  expect says(screen_after("pp"), "1 unlabeled, see t")
  expect not screen_after("p").contains("unlabeled")
}

test "of two opposite loads in one place, the mark is the labeled one's" {
  var user = User.of(10, [pin(0), pin(10), point(4, 20), point(4, -30)])
  for _ in 0..4 {
    shown = user.press("\t")
    expect says(shown, "↓20 kN ▼ ━") or says(shown, "↑30 kN ▲ ━")
    expect says(shown, "↓6 kN ↓4 kN") and says(shown, "1 unlabeled, see t")
  }
}

test "every part has a label, or is counted among those that don't" (seed: u64) {
  set_time_limit(120s)
  var rng = random.new(seed)
  drawn = samples.any_beam(edit rng)
  var user = User.with_beam(drawn, (rng.between(50, 160), rng.between(32, 50)))

  shown = user.press("")

  // Each label has just one of these words, and the heading has none.
  (picture, _) = shown.cut_text(if shown.contains("Shear") { "Shear" } else { "can't hold" })

  // A couple's has "kN·m", as a fixed support's does below the beam.
  (above, _) = picture.cut_text("━")
  labeled = picture.words()
      .list()
      .count(word => word is "kN" | "kN/m" | "pinned" | "fixed" | "hinge")
    + above.words().list().count(word => word == "kN·m")
  missing = drawn.parts.size - labeled
  if missing == 0 {
    expect not shown.contains("unlabeled")
  } else {
    expect says(shown, " {missing} unlabeled, see t")
  }
}

test "an arrow moves the middle support, and the moment follows" {
  // By the three-moment equation, M = -w (a³ + b³) / 8 (a + b).
  expect says(screen_after(left), "min -31.288 at 4.9 m")
  expect says(screen_after(shift_left), "min -35 at 4 m")
  expect says(screen_after(right), "Selected: pinned support at 5.1 m")
}

test "a support hops over another, but can't share the end with one" {
  var user = User.of(10, [pin(5), pin(5.1), pin(5.2), pin(10)])
  expect says(user.press(right), "support at 5.3 m")
  expect says(user.press("ggg{right.repeat(5)}"), "There's already a support there.")
  expect user.explorer.app.selected_part() == pin(9.3)
}

test "Tab goes along the beam and round again" {
  expect says(screen_after("\t"), "Selected: spread load of 10 kN/m down from 0 to 10 m")
  expect says(screen_after("\t\t\t"), "Selected: pinned support at 0 m")
  expect says(screen_after(shift_tab), "Selected: pinned support at 0 m")
}

test "a point load is added at the cursor, and can be resized until it pushes up" {
  expect says(screen_after("p{up}{up}{right}"), "point load of 12 kN down at 2.6 m")
  expect says(screen_after("p{down.repeat(13)}"), "point load of 3 kN up at 2.5 m")
  var user = User.of(1, [point(0, beam.largest)])
  expect says(user.press(up), "the largest load")
}

test "m adds a couple, and both sides of the moment's jump count as peaks" {
  var user = User.with_simple_span()
  shown = user.press("@2\rm{shift_up}{shift_up}")
  expect says(shown, "↻ 30 kN·m") and says(shown, "━↻━") and says(shown, "↓5 kN ↑5 kN")
  expect says(shown, "M -10 → +20 kN·m") and says(shown, "max +20 at 2 m min -10 at 2 m")
  expect says(user.press("t"), "couple of 30 kN·m clockwise at 2 m")
}

test "a couple bends a cantilever from its tip, but not from its support" {
  var user = User.of(4, [couple(4, 10), fixed(0)])
  shown = user.press("")
  expect says(shown, "█ 0 kN ↺ 10 kN·m") and says(shown, "min -4 at 4 m")
  on_support = user.press("\r0\r")
  expect says(on_support, "█ 0 kN ↺ 10 kN·m")
  expect on_support.words().list().join(" ").count("max 0 at 0 m min 0 at 0 m") == 3
}

test "a couple slides, turns counterclockwise below zero, and can be typed, removed and undone" {
  turned = screen_after("m{down.repeat(13)}{right}")
  expect says(turned, "couple of 3 kN·m counterclockwise at 2.6 m") and says(turned, "↺ 3 kN·m")
  expect says(screen_after("m\r7\t-1.5\r"), "couple of 1.5 kN·m counterclockwise at 7 m")
  expect not screen_after("mx").contains("↻") and screen_after("mxu") == screen_after("m")
  expect says(screen_after("mc{shift_left}"), "━↻━━━━━━━↷━")
}

test "a couple or a hinge that's hidden counts as unlabeled, however tall the terminal" {
  var user = User((80, each(24, 50)))
  expect says(user.press(each("mm", "ggh.h", "ggh.m", "ggm.h")), "1 unlabeled, see t")
}

test "a spread load slides, widens and narrows within the beam" {
  expect says(screen_after("w{up}]]{left}"), "spread load of 11 kN/m down from 2.4 to 4.6 m")
  expect says(screen_after("wggg{right.repeat(6)}]"), "from 7 to 10 m")
  expect says(screen_after("wggg[["), "as narrow as this step allows")
  expect says(screen_after("\t{right}"), "It's at the end of the beam.")
}

test "h adds a hinge, which takes a redundant and leaves no moment" {
  var user = User()
  shown = user.press("c@6\rh")
  expect says(shown, "kN·m² determinate")
    and says(shown, "━○━")
    and says(shown, "Selected: hinge at 6 m")
  expect ["↑20 kN ↑60 kN hinge ↑20 kN", "V +20 kN M 0 kN·m δ +0.125 mm", "min -25 at 5 m"].all(
    words => says(shown, words)
  )
  listed = user.press("t")
  expect says(listed, "hinge at 6 m") and says(listed, "min -31.25 at 5 m")

  for (keys, row) in [
    ("t\r5\r", "↑25 kN hinge @5 m ↑50 kN ↑25 kN"),
    ("\r6.25\r", "↑18.75 kN ↑62.5 kN hinge ↑18.75 kN"),
  ] {
    expect says(user.press(keys), row)
  }
}

test "a key, a form or a length that would misplace a hinge is refused, with the reason" {
  (setup, keys, reason) = each<(Text, Text, Text)>(
    ("@5\rh", "h", "There's already a hinge there."),
    ("@5\rh", "m", "A hinge and a couple can't share a place."),
    ("@5\rh@0\r", "h", "A hinge can't be at an end of the beam."),
    ("@5\rh@10\r", "h", "A hinge can't be at an end of the beam."),
    ("@5\rh\t\t\t", "f", "A hinge and a fixed support can't share a place."),
    ("f@5\r", "h", "A hinge and a fixed support can't share a place."),
    ("@9.9\rh", right, "A hinge can't be at an end of the beam."),
    ("@0.5\rh", shift_left, "A hinge can't be at an end of the beam."),
    ("@9.9\rm@9.8\rh", right, "A hinge can't be at an end of the beam."),
    ("@6\rh", "b6\r", "A hinge can't be at an end of the beam."),
    ("@6\rh", "\r0\r", "A hinge can't be at an end of the beam."),
    ("@6\rh,m", "\r6\r", "A hinge and a couple can't share a place."),
  )
  var user = User()
  _ = user.press(setup)
  user.expect_refusal(keys, reason)
}

test "a sliding part hops over just the places that it can't share" {
  kinds = [pin(0), fixed(0), point(0, 1), couple(0, 1), hinge(0)]
  (mover, other) = (each(0..5), each(0..5))
  hops =
    (min(mover, other), max(mover, other)) is (0, 0) | (0, 1) | (1, 1) | (1, 4) | (3, 4) | (4, 4)
  (key, from, beyond) =
    each<(Text, beam.Position, beam.Position)>((right, 4.9, 5.1), (left, 5.1, 4.9))
  var user = User.of(10, [kinds[mover].moved_to(from), kinds[other].moved_to(5)])
  _ = user.press(key)
  expect user.explorer.app.selected_part() == kinds[mover].moved_to(if hops { beyond } else { 5 })
}

test "a hinge is jumped to, removed and undone, and stays in the comparison" {
  expect says(screen_after("h@2.4\r>"), "Cursor 2.5 m")
  expect says(screen_after("hx"), "1 redundant") and screen_after("hxu") == screen_after("h")
  expect says(screen_after("hc{shift_left}"), "━○━━━━━━━◌━")
}

test "a lone pin is explained until it's fixed or given a partner" {
  lone_pin = "xx"
  expect says(screen_after("xxx"), "can't hold this beam")
  expect says(screen_after(lone_pin), "Its only support is the pin at 10 m")
  expect says(screen_after("{lone_pin}f"), "↑100 kN ↻ 500 kN·m")
  expect says(screen_after("{lone_pin}s"), "↑66.667 kN ↑33.333 kN")
}

test "keys do no harm on a bare beam" {
  expect says(screen_after("xxxxx\t{left}{up}]f<>g"), "The beam is bare.")
}

test "undo and redo retrace the changes, and a new change ends the redo" {
  expect screen_after("{left}pxeuuuu") == screen_after("")
  expect screen_after("{left}puurr") == screen_after("{left}p")
  expect says(screen_after("pusr"), "nothing to redo")
}

test "a refused change leaves nothing to undo" {
  expect says(screen_after(">su"), "nothing to undo")
}

test "the comparison keeps its supports and its values while the beam changes" {
  var user = User((100, 40))
  shown = user.press("c{shift_left}")
  expect says(shown, "▲ ▲ △ ▲")
  expect says(shown, "min -35 at 4 m was max +17.578 at 1.875 m min -31.25 at 5 m")
  expect says(shown, "was V -6.25 kN M +15.625 kN·m δ -1.628 mm")
  expect not user.press("c").contains("was")
}

test "the comparison can be longer or shorter than the beam" {
  expect says(screen_after("ce"), "━┄")
  expect says(screen_after("eece>>>>>"), "was past the end")
}

test "a beam that isn't held can't be kept for comparison" {
  expect says(screen_after("xxc"), "Only a beam that's held")
}

test "a load that changes direction has its shear's peak there" {
  var user = User.of(6, [pin(0), pin(6), sloping(0, 6, -12, 12)])
  shown = user.press("")
  expect says(shown, "↑12 to ↓12 kN/m ↑↑↑")
    and says(shown, "↓↓↓ ━")
    and says(shown, "↓12 kN ↑12 kN")
  expect says(shown, "max +6 at 3 m min -12 at 0 m")
  expect says(shown, "max +6.928 at 4.732 m min -6.928 at 1.268 m")
}

test "sliding, widening and a new length keep both ends of a sloping load" {
  (keys, from, to) = each<(Text, beam.Position, beam.Position)>(
    (left, 1.9, 5.9),
    ("]", 1.9, 6),
    ("[", 2, 5.9),
    ("b8\r", 2, 8),
  )
  var user = User.of(6, [sloping(2, 6, -3, 7)])
  _ = user.press(keys)
  expect user.explorer.app.selected_part() == sloping(from, to, -3, 7)
}

test "neither end of a sloping load changes if one is at the limit" {
  part = each(sloping(0, 1, 0, beam.largest), sloping(0, 1, beam.largest, 0))
  var user = User.of(1, [part])
  expect says(user.press(shift_up), "the largest load")
    and user.explorer.app.selected_part() == part
}

test "q asks again only if work would be lost" {
  (keys, quits) = each(
    ("q", true),
    ("eq", true),
    ("pq", false),
    ("pqq", true),
    ("pq.q", false),
    ("pSq", true),
    ("puq", true),
    ("peq", false),
    ("peqq", true),
    ("pSeq", true),
  )
  var user = User()
  _ = user.press(keys)
  expect user.session.has_quit() == quits
}

test "q says that u leads back to work that an example has replaced" {
  var user = User()
  expect says(user.press("peeq"), "u leads back to it") and not user.session.has_quit()
  expect user.press("uu") == screen_after("p")
}

test "q doesn't ask about the beam that was opened, behind an example" {
  var user = User.of(6, [pin(0), pin(6), point(3, 12)])
  _ = user.press("eq")
  expect user.session.has_quit()
}

test "q asks just when the latest beam of my own that u reaches isn't saved" (seed: u64) {
  set_time_limit(120s)
  var rng = random.new(seed), user = User((100, 4)), saved: Beam? = none
  if rng.chance(0.5) {
    user = User.with_beam(samples.any_beam(edit rng, max_parts: 3), (100, 4))
    saved = user.explorer.app.current.beam
  }

  built_in = Example.all.map(example => example.beam())
  for _ in 0..12 {
    key = rng.choice<Text>(["p", "x", "e", "e", "u", "r", "S"]) else ""
    _ = user.press(key)
    if key == "S" { saved = user.explorer.app.current.beam }

    var undoing = copy user.explorer.app
    undoing.clear_notice()
    while built_in.has(undoing.current.beam) and undoing.notice.is_empty() { undoing.undo() }
    own = undoing.current.beam
    is_at_risk = not built_in.has(own) and saved != own

    var quitter = User { ..User((100, 4)), explorer: user.explorer }
    shown = quitter.press("q")
    expect quitter.session.has_quit() == not is_at_risk
    expect says(shown, "u leads back") == (is_at_risk and own != user.explorer.app.current.beam)
    _ = quitter.press("q")
    expect quitter.session.has_quit()
  }
}

type Choices = List<u8> where it.size <= 80
type Columns = Int where 0 <= it <= 140
type Rows = Int where 0 <= it <= 50

test "whatever is typed, results come with their signs and the comparison stays put" (
  choices: Choices,
  columns: Columns,
  rows: Rows,
) {
  set_time_limit(120s)
  var user = User((columns, rows))
  for choice in choices {
    key = all_keys[Int(choice) % all_keys.size]
    before = copy user.explorer.app
    shown = user.press(key)
    app = user.explorer.app
    expect key == "c" or app.earlier == before.earlier
    expect app.selected_part() is not none or app.current.beam.parts.is_empty()
    expect app.cursor.sign() >= 0
      and not fraction.exact(app.current.beam.length).is_below(app.cursor)
    if shown.contains("max ") {
      expect ["kN, left side up +", "kN·m, sagging +", "mm, up +"].all(
        signs => shown.contains(signs)
      )
    }
  }
}

// A key, or a form that's filled in and sent. Many of them are refused.
fn any_action(edit rng: random.Rng, current: Beam) -> Text {
  if rng.chance(0.7) {
    keys: List<Text> = [left, right, up, down, shift_left, shift_tab]
      + "[]\t\tpwmsshhf=x,.<>gceuuurr".char_list().map(key => "{key}")
    return keys[rng.below(keys.size)]
  }

  fields = List.filled_by(rng.between(1, 4), _ => match rng.below(6) {
    0 => ""
    1 => rng.choice<Text>(["-1", "0", "1.0005", "1000000000", "1000000001", "ten"]) else ""
    2 => figures.given(rng.choice(current.parts)?.start() else 0)
    else => figures.given(samples.place(edit rng, current.length))
  })

  "{rng.choice<Text>(["\r", "\r", "b", "@"]) else ""}{fields.join("\t")}\r"
}

fn expect_hinges_in_place(shown: Beam) {
  for part in shown.parts {
    :hinge(joint) = part else continue
    here = shown.parts.filter(other => other.start() == joint.at)
    expect 0 < joint.at < shown.length and here.count(other => other is :hinge(_)) == 1
    expect not here.has(fixed(joint.at)) and not here.any(other => other is :couple(_))
  }
}

test "a refused key changes nothing, and undo and redo follow a plain list" (seed: u64) {
  set_time_limit(120s)
  var rng = random.new(seed)
  start = samples.any_beam(edit rng, max_parts: 6)
  var user = User.with_beam(start, (40, 4))
  var versions: List<Beam> = [start], at = 0
  for _ in 0..40 {
    before = copy user.explorer.app
    action = any_action(edit rng, before.current.beam)
    if action.starts_with("\r") and before.selected_part() is none { continue }
    _ = user.press(action)
    after = copy user.explorer.app

    // A form stays open only to explain a mistake.
    if user.explorer.mode is :typing(_) {
      expect not after.notice.is_empty()
      _ = user.press("\x1b")
    }

    // Any notice but these is a refusal.
    has_spaced = action == "=" and after.notice.contains(" spans of ")
    is_news = has_spaced or action == "e" or after.earlier != before.earlier
    expect not has_spaced or after.current.beam != before.current.beam
    if not after.notice.is_empty() and not is_news {
      var expected = before
      expected.say(after.notice)
      expect after == expected
    }

    if action == "u" {
      expect after.notice.is_empty() == (at > 0)
      at = max(at - 1, 0)
    } else if action == "r" {
      expect after.notice.is_empty() == (at + 1 < versions.size)
      at = min(at + 1, versions.size - 1)
    } else if after.current.beam != versions[at] {
      at += 1
      versions.truncate(at)
      versions.push(after.current.beam)
    }

    expect user.explorer.app.current.beam == versions[at]
    expect_hinges_in_place(versions[at])
  }

  _ = user.press("r".repeat(versions.size))
  for version in reverse versions {
    expect user.explorer.app.current.beam == version
    _ = user.press("u")
  }

  expect user.explorer.app.notice == "There's nothing to undo."
}
