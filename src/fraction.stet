// Exact fractions of any size. The analysis uses these and not floats, so that a zero is zero, a
// half rounds as it would by hand, and supports that nearly touch cost no accuracy.
import big { Integer }
import ./beam { Amount }

// It's kept in lowest terms with a positive denominator, so equal numbers have equal fields.
pub type Fraction { pub readonly numerator: Integer, pub readonly denominator: Integer }
  claim @denominator.value() > 0

Fraction is Equal

spec fn Fraction.top(self) -> Int { @numerator.value() }

spec fn Fraction.bottom(self) -> Int { @denominator.value() }

// Whether it's the number top / bottom.
spec fn Fraction.is_ratio(self, top: Int, bottom: Int) -> Bool {
  bottom != 0 and @top() * bottom == top * @bottom()
}

pub spec fn Fraction.is_in_thousandths(self) -> Bool {
  any units: Int { @is_ratio(units, 1000) }
}

pub const zero = Fraction.whole(0)

// The library's gcd isn't proved, so this checks that it really divides.
fn exact_quotient(dividend: Integer, divisor: Integer) -> Integer {
  claim divisor.value() != 0 and result.value() * divisor.value() == dividend.value()

  division = dividend.div_rem_truncated(divisor) else panic("a divisor is never zero")
  if not division.remainder.is_zero() { panic("a common divisor leaves no remainder") }
  division.quotient
}

pub fn reduced(numerator: Integer, denominator: Integer) -> Fraction {
  require not denominator.is_zero()
  claim result.is_ratio(numerator.value(), denominator.value())

  common = numerator.magnitude.gcd(denominator.magnitude)
  divisor = Integer.from_sign_and_magnitude(denominator.negative, common)
  Fraction {
    numerator: exact_quotient(numerator, divisor),
    denominator: exact_quotient(denominator, divisor),
  }
}

pub fn Fraction.whole(number: Int) -> Fraction {
  claim result.is_ratio(number, 1)

  Fraction { numerator: Integer.from_int(number), denominator: Integer.from_int(1) }
}

pub fn Fraction.new(numerator: Int, denominator: Int) -> Fraction {
  require denominator != 0
  claim result.is_ratio(numerator, denominator)

  reduced(Integer.from_int(numerator), Integer.from_int(denominator))
}

pub fn exact(amount: Amount) -> Fraction {
  claim result.is_ratio(amount.units, 1000) and result.is_in_thousandths()

  Fraction(amount.units, 1000)
}

pub fn Fraction.plus(self, other: Fraction) -> Fraction {
  claim result.is_ratio(
    @top() * other.bottom() + other.top() * @bottom(),
    @bottom() * other.bottom(),
  )

  reduced(
    @numerator.mul(other.denominator).add(other.numerator.mul(@denominator)),
    @denominator.mul(other.denominator),
  )
}

pub fn Fraction.minus(self, other: Fraction) -> Fraction {
  claim result.is_ratio(
    @top() * other.bottom() - other.top() * @bottom(),
    @bottom() * other.bottom(),
  )

  @plus(other.negated())
}

pub fn Fraction.times(self, other: Fraction) -> Fraction {
  claim result.is_ratio(@top() * other.top(), @bottom() * other.bottom())

  reduced(@numerator.mul(other.numerator), @denominator.mul(other.denominator))
}

pub fn Fraction.over(self, other: Fraction) -> Fraction {
  require other.sign() != 0
  claim result.is_ratio(@top() * other.bottom(), @bottom() * other.top())

  reduced(@numerator.mul(other.denominator), @denominator.mul(other.numerator))
}

pub fn Fraction.scaled(self, multiplier: Int, divisor: Int = 1) -> Fraction {
  require divisor != 0
  claim result.is_ratio(@top() * multiplier, @bottom() * divisor)

  reduced(@numerator.mul_int(multiplier), @denominator.mul_int(divisor))
}

pub fn Fraction.negated(self) -> Fraction {
  claim result.top() == -@top() and result.bottom() == @bottom()

  Fraction { ..self, numerator: @numerator.neg() }
}

pub fn Fraction.abs(self) -> Fraction {
  claim result.top() == max(@top(), -@top()) and result.bottom() == @bottom()

  Fraction { ..self, numerator: @numerator.abs() }
}

pub fn Fraction.sign(self) -> Int {
  claim result == if @top() < 0 { -1 } else if @top() == 0 { 0 } else { 1 }

  @numerator.sign()
}

pub fn Fraction.is_below(self, other: Fraction) -> Bool {
  claim result == (@top() * other.bottom() < other.top() * @bottom())

  @numerator.mul(other.denominator).compare(other.numerator.mul(@denominator)) < 0
}

// Returns none unless it's the square of a fraction.
pub fn Fraction.square_root(self) -> Fraction? {
  root =
    reduced(@numerator.magnitude.sqrt().to_integer(), @denominator.magnitude.sqrt().to_integer())
  if root.times(root) == self { root } else { none }
}

pub fn Fraction.is_whole(self) -> Bool { @denominator == Integer.from_int(1) }

// The nearest whole number. A half rounds away from zero.
pub fn Fraction.rounded(self) -> Integer {
  spec twice_the_error = 2 * (result.value() * @bottom() - @top())
  claim -@bottom() <= twice_the_error <= @bottom()
  claim twice_the_error != if @top() < 0 { @bottom() } else { -@bottom() }

  @numerator.div_rounded(@denominator, :half_up) else panic("a denominator is never zero")
}

// Multiplies by ten to this power.
pub fn Fraction.shifted(self, power: Int) -> Fraction {
  claim if power >= 0 {
    result.is_ratio(@top() * big.power(10, power), @bottom())
  } else {
    result.is_ratio(@top(), @bottom() * big.power(10, -power))
  }

  factor = Integer.from_int(10).pow(power.abs())
  if power >= 0 {
    reduced(@numerator.mul(factor), @denominator)
  } else {
    reduced(@numerator, @denominator.mul(factor))
  }
}

// Hinged pieces can act as a chain of levers, which multiplies a load past the range of a float.
// This is how often to halve these numbers to be well within it. For any ordinary beam it's 0.
pub fn halvings_to_fit(values: [Fraction]) -> Size {
  var most = 0
  for value in values {
    bits = value.numerator.magnitude.bit_length() - value.denominator.magnitude.bit_length()
    most = max(most, bits - max_float_bits)
  }

  most
}

// A float's exponent goes up to 1023, which leaves room for the sums that are made of these.
const max_float_bits = 600

pub fn Fraction.to_float(self, halvings: Size = 0) -> F64 {
  quotient = if halvings == 0 {
    @numerator.divide_to_float(@denominator)
  } else {
    @numerator.divide_to_float(@denominator.shl(halvings))
  }

  quotient else panic("it has been halved enough to fit in a float")
}
