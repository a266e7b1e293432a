import random
import ./beam { pin, point, spread }
import ./fraction
import ./samples
import ./user { User, all_keys, right, says, screen_after, screen_of }

test "the first screen has two spans, with 3wL/8 and 5wL/4 under them" {
  shown = screen_after("")
  expect says(shown, "Beam 10 m EI 20000 kN·m² indeterminate, 1 redundant")
  expect says(shown, "10 kN/m") and says(shown, "▲ ▲ ▲ ↑18.75 kN ↑62.5 kN ↑18.75 kN")
}

test "e goes through the examples and back to the first" {
  expect says(screen_after("ee"), "Example: a cantilever")
  expect says(screen_after("e".repeat(8)), "↑42 kN ↺ 120 kN·m hinge ↑18 kN")
  expect says(screen_after("e".repeat(9)), "↻ 27 kN·m 0 to ↓12 kN/m")
  expect says(screen_after("e".repeat(9)), "↑15 kN ↑39 kN")
  expect says(screen_after("e".repeat(10)), "↑62.5 kN")
}

test "a spread load's label moves aside for a point load's" {
  expect says(screen_of(10, [pin(0), pin(10), spread(0, 10, 15), point(5, 150)]), "15 kN/m 150 kN")
}

test "a reaction says whose it is, unless it stands under its own support alone" {
  shown = screen_of(10, [spread(0, 10, 10), pin(0), pin(4), pin(4.8), pin(5.4), pin(10)])
  expect shown.lines()[4].trim_end()
    == " ▲                              ▲     ▲    ▲                                  ▲"
  expect shown.lines()[5]
    == "↑15.602 kN       ↑62.289 kN @4 m ↓82.755 kN ↑87.081 kN @5.4 m         ↑17.783 kN"
}

test "reactions move sideways, and give their places once they've left their supports" {
  expect says(screen_after("\r1.9\r"), "▲ ↓25.914 kN ↑93.722 kN ↑32.193 kN Shear")
  expect says(screen_after("\r0.1\r"), "▲ ↓1212.375 kN @0 m ↑1275.126 kN @0.1 m ↑37.249 kN Shear")
}

test "the first example has all its labels, wherever the middle support slides" {
  set_time_limit(120s)
  var user = User()
  var shown = user.press("\r0.1\r")
  for tenths in 1..=99 {
    expect user.explorer.app.selected_part() == pin(beam.Amount.units(100 * tenths))
    expect shown.contains("Shear") and not shown.contains("unlabeled")
    shown = user.press(right)
  }
}

test "a load that's hidden under another isn't passed over in silence" {
  expect says(screen_after("pp"), "1 unlabeled, see t")
  expect not screen_after("p").contains("unlabeled")
}

test "of two opposite loads in one place, the mark is the labeled one's" {
  var user = User.of(10, [pin(0), pin(10), point(4, 20), point(4, -30)])
  for _ in 0..4 {
    shown = user.press("\t")
    expect says(shown, "↓20 kN ▼ ━") or says(shown, "↑30 kN ▲ ━")
    expect says(shown, "↓6 kN ↓4 kN") and says(shown, "1 unlabeled, see t")
  }
}

test "every part has a label, or is counted among those that don't" (seed: u64) {
  set_time_limit(120s)
  var rng = random.new(seed)
  drawn = samples.any_beam(edit rng)
  var user = User.with_beam(drawn, (rng.between(50, 160), rng.between(32, 50)))

  shown = user.press("")

  // Each label has just one of these words, and the heading has none.
  (picture, _) = shown.cut_text(if shown.contains("Shear") { "Shear" } else { "can't hold" })

  // A couple's has "kN·m", as a fixed support's does below the beam.
  (above, _) = picture.cut_text("━")
  labeled = picture.words()
      .list()
      .count(word => word is "kN" | "kN/m" | "pinned" | "fixed" | "hinge")
    + above.words().list().count(word => word == "kN·m")
  missing = drawn.parts.size - labeled
  if missing == 0 {
    expect not shown.contains("unlabeled")
  } else {
    expect says(shown, " {missing} unlabeled, see t")
  }
}

test "a couple or a hinge that's hidden counts as unlabeled, however tall the terminal" {
  var user = User((80, each(24, 50)))
  expect says(user.press(each("mm", "ggh.h", "ggh.m", "ggm.h")), "1 unlabeled, see t")
}

type Choices = List<u8> where it.size <= 80
type Columns = Int where 0 <= it <= 140
type Rows = Int where 0 <= it <= 50

test "whatever is typed, results come with their signs and the comparison stays put" (
  choices: Choices,
  columns: Columns,
  rows: Rows,
) {
  set_time_limit(120s)
  var user = User((columns, rows))
  for choice in choices {
    key = all_keys[Int(choice) % all_keys.size]
    before = copy user.explorer.app
    shown = user.press(key)
    app = user.explorer.app
    expect key == "c" or app.earlier == before.earlier
    expect app.selected_part() is not none or app.current.beam.parts.is_empty()
    expect app.cursor.sign() >= 0
      and not fraction.exact(app.current.beam.length).is_below(app.cursor)
    if shown.contains("max ") {
      expect ["kN, left side up +", "kN·m, sagging +", "mm, up +"].all(
        signs => shown.contains(signs)
      )
    }
  }
}
