type Denominator = i16 where it != 0

test "equal numbers are equal however they're written" {
  expect Fraction(2, -4) == Fraction(-1, 2) and Fraction(0, -7) == zero
  expect exact(0.1).plus(exact(0.2)) == Fraction(3, 10)
  expect Fraction(1, 8).shifted(3) == Fraction.whole(125)
  expect Fraction.whole(125).shifted(-3) == Fraction(1, 8)
}

test "arithmetic follows the school rules" (
  top: i16,
  bottom: Denominator,
  other_top: i16,
  other_bottom: Denominator,
) {
  (a, b, c, d) = (Int(top), Int(bottom), Int(other_top), Int(other_bottom))
  (left, right) = (Fraction(a, b), Fraction(c, d))
  expect left.plus(right) == Fraction(a * d + c * b, b * d)
  expect left.minus(right) == Fraction(a * d - c * b, b * d)
  expect left.times(right) == Fraction(a * c, b * d) and left.scaled(c, d) == left.times(right)
  expect c == 0 or left.over(right) == Fraction(a * d, b * c)
  expect left.is_below(right) == (F64(a) / F64(b) < F64(c) / F64(d))
  expect left.to_float() == F64(a) / F64(b)
}

// The claims give each result's value. That it's in lowest terms, as == needs, rests on this test.
test "large numbers come back to the same fields" (factors: [(u64, u64); 4], other: Int) {
  var large = Fraction(other, 7)
  for (top, bottom) in factors { large = large.scaled(Int(top / 2), Int(bottom / 4) + 1) }
  long = Fraction(other, 3).shifted(-40).plus(Fraction(1, 11))
  expect large.plus(long).minus(long) == large and large.times(long).over(long) == large
  expect large.shifted(30).shifted(-30) == large and large.minus(large) == zero
}

test "a half rounds away from zero" {
  expect Fraction(5, 2).rounded().to_int() == 3 and Fraction(-5, 2).rounded().to_int() == -3
  expect Fraction(7, 3).rounded().to_int() == 2
}

test "only a square has a square root" {
  expect Fraction(4, 9).square_root() == Fraction(2, 3) and zero.square_root() == zero
  expect each(Fraction(2, 9), Fraction(4, 7), Fraction(-4, 9)).square_root() is none
}
