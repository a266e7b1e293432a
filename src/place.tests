import ./fraction { zero }

fn whole(coefficients: [Int]) -> Polynomial {
  Polynomial(coefficients.map(each => Fraction.whole(each)))
}

fn root(coefficients: [Int], start: Int, end: Int) -> Place {
  Place.root(whole(coefficients), Fraction.whole(start), Fraction.whole(end))
}

test "a line's root is exact, and so is a parabola's fraction, and any round number" {
  expect root([3, -1], 0, 1).at == Fraction(1, 3)
  expect root([3, -7, 2], 0, 1).at == Fraction(1, 3) and root([3, -7, 2], 1, 5).at == Fraction(2, 1)
  expect root([8, 0, 0, -27], 0, 9).at == Fraction(3, 2)
}

test "a curve is zero at a root just if it shares that very root" {
  // This is (x² - 2)(x - 3).
  var place = root([1, -3, -2, 6], 0, 2)
  expect place.at.to_float() == F64(2).sqrt()
  expect place.measure(whole([1, 0, 0, 0, -4])).high() == zero
  expect place.measure(whole([0, 0])).high() == zero
  expect place.measure(whole([1, -3])).high().sign() < 0
}

test "a value at a root has its sign and digits, however small it is" {
  tiny = Fraction(each(-1, 1), 7).shifted(-each(0, 17, 18, 40, 500))
  var place = root([1, 0, 0, -2], 0, 2)
  value = place.measure(Polynomial([Fraction(1, 3), zero, zero, tiny.minus(Fraction(2, 3))]))
  expect not tiny.is_below(value.low()) and not value.high().is_below(tiny)
  expect value.high().minus(value.low()).is_below(tiny.abs().shifted(-14))
}

test "a root keeps its digits, however near it is to an end" {
  power = each(1, 20, 400)
  curve = Polynomial([Fraction.whole(1), zero, Fraction.whole(-2).shifted(-2 * power)])
  found = Place.root(curve, zero, Fraction.whole(1))
  expect (found.at.shifted(power).to_float() - F64(2).sqrt()).abs() < 1e-9
}
