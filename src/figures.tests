import ./reader { is_written }

type Power = Int where -12 <= it <= 12

test "any number is written by the rules" (top: i32, bottom: u16, power: Power) {
  value = Fraction(Int(top), Int(bottom) + 1).shifted(power)
  expect is_written(rounded(value), value)
}

test "so is a number that's close to a power of ten" {
  gap = Fraction(each(-6, -5, -4, 0, 4, 5, 6), 1).shifted(each(-10, -5, -4))
  value = Fraction.whole(1).plus(gap).shifted(each(-5..8))
  expect is_written(rounded(value), value) and is_written(rounded(value.negated()), value.negated())
}

test "a number that rounds up to the next power of ten gains no digit" {
  expect rounded(Fraction.whole(9_999_600)) == "1.000e7"
  expect rounded(Fraction(99_996, 100_000_000)) == "0.001000"
  expect rounded(Fraction(9_999_999_996, 10_000)) == "1.000e6"
}
