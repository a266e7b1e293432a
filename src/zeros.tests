// Random beams almost never have a value that's zero, or nearly, at a peak. So these tests build
// beams that do. The random ones choose the deflection first, and work out the loads that give it,
// so their answers need no solver.
import random { Rng }
import extra/tui { Frame }
import ./app { App }
import ./beam { Amount, Beam, Stiffness, couple, fixed, pin, point, sloping, spread }
import ./diagram { Quantity }
import ./fraction { Fraction, exact }
import ./reader { Words, is_signed }
import ./screen
import ./user { User, says }

// A polynomial's coefficients, in thousandths, with the constant first.
type Terms = List<Int>

fn product(one: [Int], other: [Int]) -> Terms {
  var terms = List.filled(one.size + other.size - 1, 0)
  for i, left in one {
    for j, right in other { terms[i + j] += left * right }
  }

  terms
}

// The coefficients have to be multiples of 120.
fn integral(terms: [Int], times: Int) -> Terms {
  if times == 0 { return terms }
  integral(
    List.filled_by(terms.size + 1, i => if i == 0 { 0 } else { terms[i - 1] / i }),
    times - 1,
  )
}

fn derivative_at(terms: [Int], order: Int, x: Int) -> Int {
  var sum = 0
  for power in order..terms.size {
    var term = terms[power] * x.pow(power - order)
    for i in 0..order { term *= power - i }
    sum += term
  }

  sum
}

// A cantilever that has this deflection, times EI, from 0 to 2 m. It's fixed at 3 m.
fn bent_as(terms: [Int], stiffness: Stiffness) -> Beam {
  start = List.filled_by(5, order => Amount.units(derivative_at(terms, order, 0)))
  end = List.filled_by(5, order => Amount.units(derivative_at(terms, order, 2)))

  // These start the cubic that comes level at the support.
  (moment, shear) = (-(end[0] * 6 + end[1] * 4), end[0] * 12 + end[1] * 6)
  Beam.of(3, stiffness, [
    fixed(3),
    sloping(0, 2, -start[4], -end[4]),
    point(0, -start[3]),
    couple(0, start[2]),
    point(2, end[3] - shear),
    couple(2, moment - end[2]),
  ])
}

// It's axⁿ - b, with its root, which is between 0 and 2 and may be round, recurring or irrational.
fn any_factor(edit rng: Rng, degree: Int) -> (Terms, F64) {
  a = rng.between(1, 7)
  b = rng.between(1, a * Int(2).pow(degree) - 1)
  var terms = List.filled(degree + 1, 0)
  (terms[0], terms[degree]) = (-b, a)
  (terms, (F64(b) / F64(a)).pow(1 / F64(degree)))
}

fn any_stiffness(edit rng: Rng) -> Stiffness { Amount.units(3 * Int(10).pow(rng.between(0, 11))) }

// Jumps from the left end to the stop that's at this place, and returns the screen.
fn screen_at(edit app: App, place: F64) -> Words {
  app.put_cursor(0)
  while app.cursor.at.to_float() < place - 1e-7 { app.jump_cursor(:right) }
  expect app.cursor.at.to_float() < place + 1e-7
  var frame = Frame.new((80, 22))
  _ = screen.draw(edit frame, app)
  Words(frame.text())
}

test "a peak that's zero reads 0, and one that's barely more keeps its digits" (seed: u64) {
  var rng = random.new(seed)
  (factor, root) = any_factor(edit rng, rng.between(1, 2))
  (sign, excess) = (if rng.chance(0.5) { 1 } else { -1 }, rng.below(2))
  stiffness = any_stiffness(edit rng)
  var terms = product(product(factor, factor), [-sign * Int(10).pow(rng.between(0, 7))])
  terms[0] += sign * excess
  peak = Fraction.whole(sign * excess).over(exact(stiffness))

  var app = App(bent_as(terms, stiffness))
  var words = screen_at(edit app, root)
  expect words.skip_past("Deflection") and words.skip_past(if sign > 0 { "max" } else { "min" })
  expect is_signed(words.next_word(), peak)
  expect words.skip_past("δ") and is_signed(words.next_word(), peak)
}

// How many integrals lead from it to the deflection.
table integrals(quantity: Quantity) -> Int {
  :shear      => 3
  :moment     => 2
  :deflection => 0
}

test "at a peak, the comparison reads 0 just if it's zero, and otherwise its digits" (seed: u64) {
  var rng = random.new(seed)
  (factor, root) = any_factor(edit rng, rng.between(1, 2))
  (quantity, excess) = (Quantity.all[rng.below(3)], 120 * rng.between(-1, 1))
  var terms = product(factor, [120 * Int(10).pow(rng.between(0, 6))])
  if quantity is not :shear { terms = product(terms, [rng.between(-3, 3), 1]) }
  terms[0] += excess

  // With this EI, a deflection in mm has the same number as its polynomial.
  var app = App(bent_as(integral(terms, integrals(quantity)), 1000))
  app.toggle_comparison()

  // The factor is the current beam's shear or its slope.
  times = if rng.chance(0.5) { 3 } else { 1 }
  app.change(bent_as(integral(product(factor, [120]), times), any_stiffness(edit rng)), 0)
  var words = screen_at(edit app, root)
  expect ["Cursor", "was", quantity.symbol].all(word => words.skip_past(word))
  shown = words.next_word()
  expect if excess == 0 { shown == "0" } else { shown.to_float() == F64(excess) / 1000 }
}

// With a couple of 12.2 kN·m, its deflection is -0.045 (x - 1/3)² (x - 2)² mm.
fn User.with_touching_cantilever(moment: beam.Weight) -> User {
  User.of(2, [fixed(2), spread(0, 2, 21.6), point(0, -25.2), couple(0, -moment)])
}

test "a deflection that just touches zero has a max of 0, and the cursor reads 0 there" {
  var user = User.with_touching_cantilever(12.2)
  expect says(user.press(""), "max 0 at 0.3333 m min -0.02170 at 1.167 m")
  expect says(user.press("t"), "max 0 at 0.3333 m, min -0.02170 at 1.167 m")
  shown = user.press("t<")
  expect says(shown, "Cursor 0.3333 m") and says(shown, "δ 0 mm")
}

test "a deflection that just passes zero keeps its digits, and one that falls short isn't the max" {
  (moment, keys, peak) = each<(beam.Weight, Text, Text)>(
    (12.199, "", "+6.946e-5 at 0.3330"),
    (12.199, "b\t1000000000\r", "+1.389e-9 at 0.3330"),
    (12.201, "", "0 at 2"),
  )
  var user = User.with_touching_cantilever(moment)
  expect says(user.press(keys), "mm, up + max {peak} m")
}

test "the comparison reads 0 at a peak where it's exactly zero" {
  var user = User.of(10, [couple(10, 10), fixed(0), pin(10)])
  shown = user.press("c\r5\r\tf>")
  expect says(shown, "Cursor 3.333 m") and says(shown, "δ +0.2315 mm")
  expect says(shown, "was V -1.5 kN M 0 kN·m δ +0.9259 mm")
}
