// The screen that the program starts with, and what holds whatever is typed.
import ./fraction
import ./user { User, all_keys, says, screen_after }

test "the first screen has two spans, with 3wL/8 and 5wL/4 under them" {
  shown = screen_after("")
  expect says(shown, "Beam 10 m EI 20000 kN·m² indeterminate, 1 redundant")
  expect says(shown, "10 kN/m") and says(shown, "▲ ▲ ▲ ↑18.75 kN ↑62.5 kN ↑18.75 kN")
}

test "e goes through the examples and back to the first" {
  expect says(screen_after("ee"), "Example: a cantilever")
  expect says(screen_after("e".repeat(8)), "↑42 kN ↺ 120 kN·m hinge ↑18 kN")
  expect says(screen_after("e".repeat(9)), "↻ 27 kN·m 0 to ↓12 kN/m")
  expect says(screen_after("e".repeat(9)), "↑15 kN ↑39 kN")
  expect says(screen_after("e".repeat(10)), "↑62.5 kN")
}

type Choices = List<u8> where it.size <= 80
type Columns = Int where 0 <= it <= 140
type Rows = Int where 0 <= it <= 50

test "whatever is typed, results come with their signs and the comparison stays put" (
  choices: Choices,
  columns: Columns,
  rows: Rows,
) {
  set_time_limit(120s)
  var user = User((columns, rows))
  for choice in choices {
    key = all_keys[Int(choice) % all_keys.size]
    before = copy user.explorer.app
    shown = user.press(key)
    app = user.explorer.app
    expect key == "c" or app.earlier == before.earlier
    expect app.selected_part() is not none or app.current.beam.parts.is_empty()
    expect app.cursor.at.sign() >= 0
      and not fraction.exact(app.current.beam.length).is_below(app.cursor.at)
    if shown.contains("max ") {
      expect ["kN, left side up +", "kN·m, sagging +", "mm, up +"].all(
        signs => shown.contains(signs)
      )
    }
  }
}
