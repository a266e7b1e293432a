// A place on a beam. A peak's is usually irrational, and rounding it would turn a zero there into a
// tiny number. So it's kept as the root of a polynomial, and narrowed down as far as a value needs.
import big { Integer }
import ./fraction { Fraction, reduced }
import ./polynomial { Estimate, Polynomial }

// It's on a grid with `steps` to the meter. If it has `root_of`, it's that polynomial's only root
// between the points `index` and `index + 1`. Otherwise it's exactly at `index`.
pub type Place {
  // For a root this is the middle of a step, so it can't be mistaken for a whole millimeter.
  pub readonly at: Fraction,
  index: Integer,
  steps: Integer,
  root_of: Polynomial? = none,
}

const first_steps = 1_000_000_000_000_000_000

// A root's distance from either end of its search is known to one part in this many.
const place_precision = 1_000_000_000

// A value at a root is known to one part in this many.
const value_precision = 1_000_000_000_000_000

pub fn Place.new(at: Fraction) -> Place { Place { at, index: at.numerator, steps: at.denominator } }

pub fn Place.is_exact(self) -> Bool { @root_of is none }

pub fn Place.is_left_of(self, other: Place) -> Bool { @at.is_below(other.at) }

pub fn Place.low(self) -> Fraction { reduced(@index, @steps) }

pub fn Place.high(self) -> Fraction {
  if @is_exact() { @low() } else { reduced(@index.add_int(1), @steps) }
}

// The curve has to cross zero just once between `start` and `end`, and not be level there.
pub fn Place.root(curve: Polynomial, start: Fraction, end: Fraction) -> Place {
  is_rising = curve.in_steps(end.denominator).numerator_at(end.numerator).sign() > 0
  if curve.root_by_formula(is_rising) is some(at) { return Place(at) }

  var steps = Integer.from_int(first_steps)
  loop {
    (first, last) = (grid_point(start, steps, :floor), grid_point(end, steps, :ceiling))
    found = search(curve, steps, first, last, is_rising)
    gaps = [found.index.sub(first), last.sub(found.index)]
    if gaps.all(gap => gap.sub_int(place_precision).sign() > 0) { return found }
    steps = steps.mul(steps)
  }
}

fn grid_point(at: Fraction, steps: Integer, rounding: Round) -> Integer {
  at.numerator.mul(steps).div_rounded(at.denominator, rounding)
    else panic("a denominator is never zero")
}

// Finds the root between two points of a grid. It takes turns at following the chord, which is
// usually quick, and halving, which is sure.
fn search(
  take curve: Polynomial,
  steps: Integer,
  first: Integer,
  last: Integer,
  is_rising: Bool,
) -> Place {
  on_grid = curve.in_steps(steps)
  var low = copy first, low_size = on_grid.numerator_at(first).abs()
  var high = copy last, high_size = on_grid.numerator_at(last).abs()
  var is_halving = false
  while low.add_int(1) != high {
    middle = if is_halving {
      low.add(high).shr(1)
    } else {
      low.add_int(1).add(share(high.sub(low).sub_int(2), low_size, high_size))
    }

    value = on_grid.numerator_at(middle)
    if value.is_zero() {
      return Place { at: reduced(middle, steps), index: middle, steps }
    }

    if value.negative == is_rising {
      (low, low_size) = (middle, value.abs())
    } else {
      (high, high_size) = (middle, value.abs())
    }

    is_halving = not is_halving
  }

  Place { at: reduced(low.add(high), steps.mul_int(2)), index: low, steps, root_of: curve }
}

// The first part of `whole`, if it's split in about this ratio. Both weights may be zero.
fn share(whole: Integer, weight: Integer, other_weight: Integer) -> Integer {
  total = weight.add(other_weight).add_int(1)
  whole.mul(weight).div_rounded(total, :half_up) else panic("the total is positive")
}

// The curve's value here, which has the true sign, and is zero just if the true value is. This
// narrows the place until the curve has that sign from `low` to `high`, unless it's zero. It leaves
// `at` alone.
pub fn Place.measure(edit self, curve: Polynomial) -> Estimate {
  claim result.error.value() * value_precision
    <= max(result.numerator.value(), -result.numerator.value())

  loop {
    on_grid = curve.in_steps(@steps)
    own = @root_of else return on_grid.value_at(@index)
    value = on_grid.value_just_past(@index)
    size = value.numerator.abs()
    if value.error.mul_int(value_precision).compare(size) <= 0 { return value }

    // No amount of narrowing would settle a zero.
    if size.compare(value.error) <= 0 and @has_crossing(own.common_factor(curve)) {
      return Estimate { ..value, numerator: Integer.from_int(0), error: Integer.from_int(0) }
    }

    (first, last) = (@index.mul(@steps), @index.add_int(1).mul(@steps))
    is_rising = own.in_steps(@steps).numerator_at(@index).negative
    self = Place { ..search(own, @steps.mul(@steps), first, last, is_rising), at: @at }
  }
}

fn Place.has_crossing(self, curve: Polynomial) -> Bool {
  on_grid = curve.in_steps(@steps)
  on_grid.numerator_at(@index).sign() != on_grid.numerator_at(@index.add_int(1)).sign()
}
