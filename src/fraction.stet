// Exact fractions of any size. The analysis uses these and not floats, so that a zero is zero, a
// half rounds as it would by hand, and supports that nearly touch cost no accuracy.
import big { Integer }
import ./beam { Amount }

// It's kept in lowest terms with a positive denominator, so equal numbers have equal fields.
pub type Fraction { numerator: Integer, denominator: Integer }
Fraction is Equal

pub const zero = Fraction.whole(0)

fn exact_quotient(dividend: Integer, divisor: Integer) -> Integer {
  (dividend.div_rem_truncated(divisor) else panic("a divisor is never zero")).quotient
}

fn reduced(numerator: Integer, denominator: Integer) -> Fraction {
  require not denominator.is_zero()

  common = numerator.magnitude.gcd(denominator.magnitude)
  divisor = Integer.from_sign_and_magnitude(denominator.negative, common)
  Fraction {
    numerator: exact_quotient(numerator, divisor),
    denominator: exact_quotient(denominator, divisor),
  }
}

pub fn Fraction.whole(number: Int) -> Fraction {
  Fraction { numerator: Integer.from_int(number), denominator: Integer.from_int(1) }
}

pub fn Fraction.new(numerator: Int, denominator: Int) -> Fraction {
  require denominator != 0

  reduced(Integer.from_int(numerator), Integer.from_int(denominator))
}

pub fn exact(amount: Amount) -> Fraction { Fraction(amount.units, 1000) }

pub fn Fraction.plus(self, other: Fraction) -> Fraction {
  reduced(
    @numerator.mul(other.denominator).add(other.numerator.mul(@denominator)),
    @denominator.mul(other.denominator),
  )
}

pub fn Fraction.minus(self, other: Fraction) -> Fraction { @plus(other.negated()) }

pub fn Fraction.times(self, other: Fraction) -> Fraction {
  reduced(@numerator.mul(other.numerator), @denominator.mul(other.denominator))
}

pub fn Fraction.over(self, other: Fraction) -> Fraction {
  require other.sign() != 0

  reduced(@numerator.mul(other.denominator), @denominator.mul(other.numerator))
}

pub fn Fraction.scaled(self, multiplier: Int, divisor: Int = 1) -> Fraction {
  require divisor != 0

  reduced(@numerator.mul_int(multiplier), @denominator.mul_int(divisor))
}

pub fn Fraction.negated(self) -> Fraction { Fraction { ..self, numerator: @numerator.neg() } }

pub fn Fraction.abs(self) -> Fraction { Fraction { ..self, numerator: @numerator.abs() } }

pub fn Fraction.sign(self) -> Int { @numerator.sign() }

pub fn Fraction.is_below(self, other: Fraction) -> Bool {
  @numerator.mul(other.denominator).compare(other.numerator.mul(@denominator)) < 0
}

pub fn Fraction.is_whole(self) -> Bool { @denominator == Integer.from_int(1) }

// The nearest whole number. A half rounds away from zero.
pub fn Fraction.rounded(self) -> Integer {
  @numerator.div_rounded(@denominator, :half_up) else panic("a denominator is never zero")
}

// Multiplies by ten to this power.
pub fn Fraction.shifted(self, power: Int) -> Fraction {
  factor = Integer.from_int(10).pow(power.abs())
  if power >= 0 {
    reduced(@numerator.mul(factor), @denominator)
  } else {
    reduced(@numerator, @denominator.mul(factor))
  }
}

pub fn Fraction.to_float(self) -> F64 {
  @numerator.divide_to_float(@denominator) else panic("a beam's numbers all fit in a float")
}
