// Draws random beams at many sizes, and reads the numbers back.
import random { Rng }
import ./app { Direction }
import ./beam { Beam }
import ./fraction { Fraction, zero }
import ./macaulay { Model }
import ./reader { Words, is_signed, is_written }
import ./samples

const headings: List<Text> = [
  "Shear V kN, left side up +",
  "Moment M kN·m, sagging +",
  "Deflection δ mm, up +",
]

// The keys and the status line take two of the terminal's rows.
const ordinary = (80, 22)
const spacious = (200, 70)

// Most have a comparison. The cursor is often at a part, an end or a peak.
fn any_app(edit rng: Rng) -> App {
  var app = App(samples.any_beam(edit rng))
  app.toggle_comparison()
  beam = samples.any_beam(edit rng)
  app.change(beam, rng.below(beam.parts.size))
  app.put_cursor(samples.place(edit rng, beam.length))
  if rng.chance(0.4) { app.jump_cursor(Direction.all[rng.below(2)]) }
  app
}

test "at any size, the screen has the same true peaks and the model's readings" (seed: u64) {
  set_time_limit(120s)
  var rng = random.new(seed)
  app = any_app(edit rng)
  now = Model.of(app.current.beam)
  before = app.earlier.map(kept => Model.of(kept.beam) else panic("it's held"))
  for size in [ordinary, spacious]
      + List.filled_by(6, _ => (rng.between(40, 140), rng.between(10, 50))) {
    var frame = Frame.new(size)
    _ = draw(edit frame, app)
    var words = Words(frame.text())
    if words.accept("Make the terminal larger. 80 by 24 is enough.") {
      expect words.next_word() == "" and (size.0 < ordinary.0 or size.1 < ordinary.1)
      continue
    }

    model = now else {
      expect frame.text().contains("can't hold this beam")
      expect ["max", "Shear", "Moment", "Deflection", "δ"].all(
        word => not frame.text().contains(word)
      )
      continue
    }

    for quantity in Quantity.all {
      expect words.skip_past(headings[Int(quantity)])
      expect_peaks(edit words, app.current.beam, quantity)
      if words.accept("was") {
        expect_peaks(edit words, app.earlier?.beam else panic("nothing was kept"), quantity)
      } else {
        expect app.earlier is none or size != spacious
      }
    }

    expect words.skip_past("Cursor")
      and is_written(words.next_word(), app.cursor.at)
      and words.accept("m")
    bounds = cursor_bounds(app, model)
    expect_readings(edit words, model, bounds)
    if before is some(kept) {
      expect words.accept("was")
      expect_readings(edit words, kept, bounds)
    }

    expect words.next_word() == ""
  }
}

// A new Study has never seen a screen, and study.tests checks its peaks against the model.
fn expect_peaks(edit words: Words, beam: Beam, quantity: Quantity) {
  study = Study(beam)
  curve = study.diagram(quantity) else panic("it's held")
  for (name, peak) in [("max", curve.highest), ("min", curve.lowest)] {
    expect words.accept(name) and is_signed(words.next_word(), peak.value)
    expect words.accept("at") and is_written(words.next_word(), peak.at) and words.accept("m")
  }
}

// If the cursor is at a peak whose place was rounded, these are very close to the model's true
// peak, on either side. Otherwise both are the cursor's place.
fn cursor_bounds(app: App, model: Model) -> (Fraction, Fraction) {
  at = app.cursor.at
  turning = Quantity.all.first_where(
    quantity => app.current.diagram(quantity)?.turns().any(turn => turn.at == at) == true
  ) else return (at, at)
  if model.value(turning, at, :right, 1) == zero { return (at, at) }

  nudge = (model.breaks().map(x => x.minus(at).abs()).min_by(gap => gap.to_float())
    else panic("a beam has ends")).shifted(-8)
  var low = at.minus(nudge), high = at.plus(nudge)
  sign = model.value(turning, low, :right, 1).sign()
  expect sign * model.value(turning, high, :right, 1).sign() < 0
  for _ in 0..200 {
    middle = low.plus(high).scaled(1, 2)
    if model.value(turning, middle, :right, 1).sign() == sign {
      low = middle
    } else {
      high = middle
    }
  }

  (low, high)
}

fn expect_readings(edit words: Words, model: Model, bounds: (Fraction, Fraction)) {
  (at, beyond) = bounds
  if model.breaks().all(each => each.is_below(at)) {
    expect words.accept("past the end")
    return
  }

  for (quantity, symbol, unit) in [
    (Quantity.shear, "V", "kN"),
    (Quantity.moment, "M", "kN·m"),
    (Quantity.deflection, "δ", "mm"),
  ] {
    is_zero =
      model.value(quantity, at, :right).sign() != model.value(quantity, beyond, :right).sign()
    (left, right) = if is_zero { (zero, zero) } else { model.sides(quantity, at) }

    expect words.accept(symbol) and is_signed(words.next_word(), left)
    if left != right {
      expect words.accept("→") and is_signed(words.next_word(), right)
    }

    expect words.accept(unit)
  }
}
