// Exact polynomials. Their coefficients share a denominator, since reducing a fraction at each step
// would cost far more than the arithmetic does.
import big { Integer }
import ./fraction { Fraction, reduced }

// The highest power comes first, and its numerator isn't zero. The denominator is positive.
pub type Polynomial { numerators: List<Integer>, denominator: Integer }

// A number that's within `error` of `numerator`, where both are over `denominator`.
pub data Estimate { numerator: Integer, error: Integer, denominator: Integer }

pub fn Estimate.low(self) -> Fraction { reduced(@numerator.sub(@error), @denominator) }

pub fn Estimate.high(self) -> Fraction { reduced(@numerator.add(@error), @denominator) }

// The highest power comes first.
pub fn Polynomial.new(coefficients: [Fraction]) -> Polynomial {
  var numerators = List<Integer>(), denominator = Integer.from_int(1)
  for coefficient in coefficients {
    ratio = reduced(denominator, coefficient.denominator)
    for edit earlier in numerators { earlier = earlier.mul(ratio.denominator) }
    numerators.push(coefficient.numerator.mul(ratio.numerator))
    denominator = denominator.mul(ratio.denominator)
  }

  Polynomial { numerators: without_leading_zeros(numerators), denominator }
}

fn without_leading_zeros(numerators: [Integer]) -> List<Integer> {
  first = numerators.find_where(each => not each.is_zero()) else return []
  copy numerators[first..]
}

// It's -1 for the polynomial that's zero everywhere.
pub fn Polynomial.degree(self) -> Int { @numerators.size - 1 }

pub fn Polynomial.derivative(self) -> Polynomial {
  require @degree() >= 0

  numerators = List.filled_by(@degree(), index => @numerators[index].mul_int(@degree() - index))
  Polynomial { numerators, denominator: @denominator }
}

// The same curve, with x counted in steps that are this many times smaller.
pub fn Polynomial.in_steps(self, steps: Integer) -> Polynomial {
  var numerators = copy @numerators, power = Integer.from_int(1)
  for index in 1..numerators.size {
    power = power.mul(steps)
    numerators[index] = numerators[index].mul(power)
  }

  Polynomial { numerators, denominator: @denominator.mul(power) }
}

// Its value at x, times its denominator.
pub fn Polynomial.numerator_at(self, x: Integer) -> Integer {
  var sum = Integer.from_int(0)
  for numerator in @numerators { sum = sum.mul(x).add(numerator) }
  sum
}

pub fn Polynomial.value_at(self, x: Integer) -> Estimate {
  Estimate { numerator: @numerator_at(x), error: Integer.from_int(0), denominator: @denominator }
}

// It covers every value from x to x + 1, where no term of the Taylor series at x can add more than
// its coefficient.
pub fn Polynomial.value_just_past(self, x: Integer) -> Estimate {
  var series = copy @numerators, error = Integer.from_int(0)
  for last in reverse 0..series.size {
    for index in 0..last {
      series[index + 1] = series[index + 1].add(series[index].mul(x))
    }

    if last < @degree() { error = error.add(series[last].abs()) }
  }

  Estimate { ..@value_at(x), error }
}

// Where a line or a parabola crosses zero in this direction, if that's a fraction.
pub fn Polynomial.root_by_formula(self, is_rising: Bool) -> Fraction? {
  if @numerators is [slope, value] { return reduced(value.neg(), slope) }
  [a, b, c] = @numerators else return none
  discriminant = b.mul(b).sub(a.mul(c).mul_int(4))
  steepness = (try reduced(discriminant, Integer.from_int(1)).square_root()).numerator
  reduced((if is_rising { steepness } else { steepness.neg() }).sub(b), a.mul_int(2))
}

// Its roots are the ones that the two share. This is Euclid's algorithm, a term at a time.
pub fn Polynomial.common_factor(self, other: Polynomial) -> Polynomial {
  var rest = copy @numerators, divisor = copy other.numerators
  while not divisor.is_empty() {
    while rest.size >= divisor.size {
      rest = without_leading_zeros(List.filled_by(rest.size, index => {
        scaled = rest[index].mul(divisor[0])
        if divisor.get(index) is some(term) { scaled.sub(term.mul(rest[0])) } else { scaled }
      }))
    }

    swap(edit rest, edit divisor)
  }

  Polynomial { numerators: rest, denominator: Integer.from_int(1) }
}
