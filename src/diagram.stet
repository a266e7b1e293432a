// Shear, moment and deflection as functions of position, with their peaks. Nothing here knows the
// size of the screen.
import ./beam { Stiffness }
import ./bending { integrated }
import ./fraction { Fraction, exact, zero }
import ./place { Place }
import ./polynomial { Polynomial }
import ./solver { BentPiece }

pub table Quantity | title: Str   | symbol: Str | unit: Str | convention: Str {
  shear            | "Shear"      | "V"         | "kN"      | "left side up +"
  moment           | "Moment"     | "M"         | "kN·m"    | "sagging +"
  deflection       | "Deflection" | "δ"         | "mm"      | "up +"
}

pub data Point { at: Fraction, value: Fraction }

// A stretch of a diagram that's one polynomial.
type Arc {
  from: Fraction,
  to: Fraction,
  // In the distance from the beam's left end. Every number that's shown comes from this.
  curve: Polynomial,
  // The same curve as its derivatives at `from`, for the plots alone. Floats need this form to keep
  // their digits far along a beam, and working it out from `curve` would slow every frame.
  rates: List<Fraction>,
  // Each place inside it where it changes between rising and falling.
  turns: List<Place>,
}

data Cut { place: Place, is_turn: Bool = false }

// If a peak is reached in several places, it's the leftmost.
pub type Diagram { arcs: List<Arc>, pub readonly highest: Point, pub readonly lowest: Point }

// A diagram's value at one place, or its values on the left and the right if it jumps there.
pub type Reading = smooth(Fraction) | jump(Fraction, Fraction)

pub fn Diagram.new(quantity: Quantity, pieces: [BentPiece], stiffness: Stiffness) -> Diagram {
  arcs = pieces.map(bent => Arc.new(bent, rates_of(quantity, bent, stiffness)))
  left_end = Point { at: zero, value: arcs[0].value(Place(zero)) }
  var highest = left_end, lowest = left_end
  for arc in arcs {
    var knots = arc.knots()
    for edit knot in knots {
      value = knot.measure(arc.curve)

      // The two differ by far too little to show. A peak gets the outer one, so that a later peak
      // has to be truly beyond it, and one that ends in exactly a half rounds the right way.
      (low, high) = (value.low(), value.high())
      if highest.value.is_below(low) { highest = Point { at: knot.at, value: high } }
      if high.is_below(lowest.value) { lowest = Point { at: knot.at, value: low } }
    }
  }

  Diagram { arcs, highest, lowest }
}

fn rates_of(quantity: Quantity, bent: BentPiece, stiffness: Stiffness) -> List<Fraction> {
  rates = bent.piece.rates(bent.start)
  match quantity {
    :shear => copy rates.shear()
    :moment => copy rates.moment()
    :deflection => {
      to_mm = Fraction.whole(1000).over(exact(stiffness))
      rates.deflection.map(rate => rate.times(to_mm))
    }
  }
}

fn Arc.new(bent: BentPiece, take rates: List<Fraction>) -> Arc {
  from = exact(bent.piece.from)
  to = from.plus(bent.piece.length)
  curve = curve_of(rates, from)
  turns = monotone_cuts(curve, from, to).filter(cut => cut.is_turn).map(cut => cut.place)
  Arc { from, to, curve, rates, turns }
}

// Each coefficient is a derivative at the beam's left end, over its order's factorial.
fn curve_of(rates: [Fraction], from: Fraction) -> Polynomial {
  var coefficients = List<Fraction>(), factorial = 1
  for order in 0..rates.size {
    coefficients.insert(
      0,
      integrated(rates[..rates.size - order], from.negated()).scaled(1, factorial),
    )
    factorial *= order + 1
  }

  Polynomial(coefficients)
}

// It only rises or only falls from each of these to the next.
fn Arc.knots(self) -> List<Place> { [Place(@from)] + @turns + [Place(@to)] }

// Cuts the piece into stretches on which the polynomial only rises or only falls. On each such
// stretch of its derivative, the derivative crosses zero at most once, so no turn can be missed.
fn monotone_cuts(curve: Polynomial, from: Fraction, to: Fraction) -> List<Cut> {
  if curve.degree() <= 1 {
    return [Cut { place: Place(from) }, Cut { place: Place(to) }]
  }

  derivative = curve.derivative()
  var outer = monotone_cuts(derivative, from, to).map(cut => cut.place), signs = List<Int>()
  for edit each in outer { signs.push(each.measure(derivative).numerator.sign()) }

  var cuts: List<Cut> = [Cut { place: outer[0] }]
  for index in 1..outer.size {
    if signs[index - 1] * signs[index] < 0 {
      root = Place.root(derivative, outer[index - 1].high(), outer[index].low())
      cuts.push(Cut { place: root, is_turn: true })
    }

    is_turn = signs[index] == 0 and signs.get(index + 1) == -signs[index - 1]
    cuts.push(Cut { place: outer[index], is_turn })
  }

  cuts
}

// If it isn't exact it's the outer bound, so that exactly a half rounds away from zero.
fn Arc.value(self, take target: Place) -> Fraction {
  value = target.measure(@curve)
  if value.numerator.negative { value.low() } else { value.high() }
}

// Returns none off the beam. At an end, it gives the value just inside. The place may be a peak of
// this beam or of another.
pub fn Diagram.read(self, target: Place) -> Reading? {
  if target.at.sign() < 0 { return none }
  index = @arcs.partition_point(arc => arc.to.is_below(target.at))
  left = (try @arcs.get(index)).value(target)
  right = if @arcs.get(index + 1) is some(next) and next.from == target.at {
    next.value(target)
  } else {
    left
  }

  if left == right { :smooth(left) } else { :jump(left, right) }
}

// Where it changes between rising and falling, apart from the ends of its pieces.
pub fn Diagram.turns(self) -> List<Place> { @arcs.flat_map(arc => arc.turns) }

// A copy of a diagram in floats, which is quick enough to sample for every dot on the screen.
pub type Outline { arcs: List<RoughArc> }
type RoughArc { from: F64, to: F64, rates: List<F64>, knots: List<F64> }

// Its values are halved this many times.
pub fn Diagram.outline(self, halvings: Size) -> Outline {
  Outline {
    arcs: @arcs.map(arc => RoughArc {
      from: arc.from.to_float(),
      to: arc.to.to_float(),
      rates: arc.rates.map(rate => rate.to_float(halvings)),
      knots: arc.knots().map(knot => knot.at.to_float()),
    }),
  }
}

// The lowest and highest values between two places, however narrow the spike that has them. Returns
// none if that's all off the beam.
pub fn Outline.extent(self, from: F64, to: F64) -> (F64, F64)? {
  var values = List<F64>()
  for arc in @arcs[@arcs.partition_point(each => each.to < from)..] {
    if arc.from > to { break }
    for knot in arc.knots {
      values.push(roughly_integrated(arc.rates, knot.clamp(from, to) - arc.from))
    }
  }

  (try values.min_by(value => value), try values.max_by(value => value))
}

fn roughly_integrated(rates: [F64], distance: F64) -> F64 {
  var value = 0.0
  for index, rate in rates { value = value * distance / F64(rates.size - index) + rate }
  value
}
