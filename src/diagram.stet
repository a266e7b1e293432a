// Shear, moment and deflection as functions of position, with their peaks. Nothing here knows the
// size of the screen.
import ./beam { Stiffness }
import ./bending { Piece, integrated }
import ./fraction { Fraction, exact, zero }
import ./solver { BentPiece }

pub table Quantity | title: Str   | symbol: Str | unit: Str | convention: Str {
  shear            | "Shear"      | "V"         | "kN"      | "left side up +"
  moment           | "Moment"     | "M"         | "kN·m"    | "sagging +"
  deflection       | "Deflection" | "δ"         | "mm"      | "up +"
}

pub data Point { at: Fraction, value: Fraction }

// One polynomial, given by its derivatives at `from`. `knots` has its two ends, and enough points
// between them that it only rises or only falls from each to the next.
type Arc { from: Fraction, to: Fraction, rates: List<Fraction>, knots: List<Knot> }

// A turn is a knot at which the polynomial changes between rising and falling.
data Knot { at: Fraction, value: Fraction, is_turn: Bool }
data Cut { distance: Fraction, is_turn: Bool = false }

// If a peak is reached in several places, it's the leftmost.
pub type Diagram { arcs: List<Arc>, pub readonly highest: Point, pub readonly lowest: Point }

// A diagram's value at one place, or its values on the left and the right if it jumps there.
pub type Reading = smooth(Fraction) | jump(Fraction, Fraction)

pub fn Diagram.new(quantity: Quantity, pieces: [BentPiece], stiffness: Stiffness) -> Diagram {
  arcs = pieces.map(bent => Arc.new(bent, rates_of(quantity, bent, stiffness)))
  left_end = Point { at: zero, value: arcs[0].knots[0].value }
  var highest = left_end, lowest = left_end
  for arc in arcs {
    for knot in arc.knots {
      if highest.value.is_below(knot.value) {
        highest = Point { at: knot.at, value: knot.value.plus(arc.shortfall(knot)) }
      }

      if knot.value.is_below(lowest.value) {
        lowest = Point { at: knot.at, value: knot.value.minus(arc.shortfall(knot)) }
      }
    }
  }

  Diagram { arcs, highest, lowest }
}

// A turn whose place was rounded falls just short of its peak. This is enough to make that up, and
// far too little to show. Without it, the rounding would decide between two equal peaks, and a peak
// that ends in exactly a half would round the wrong way. It's zero for a turn that's exact.
fn Arc.shortfall(self, knot: Knot) -> Fraction {
  if not knot.is_turn { return zero }
  (before, after) = (knot.at.minus(@from), @to.minus(knot.at))
  doubt = (if before.is_below(after) { before } else { after }).shifted(-6)
  integrated(@rates[..@rates.size - 1], before).abs().times(doubt)
}

fn rates_of(quantity: Quantity, bent: BentPiece, stiffness: Stiffness) -> List<Fraction> {
  rates = bent.piece.rates(bent.start)
  match quantity {
    :shear => copy rates[..rates.size - 3]
    :moment => copy rates[..rates.size - 2]
    :deflection => {
      to_mm = Fraction.whole(1000).over(exact(stiffness))
      rates.map(rate => rate.times(to_mm))
    }
  }
}

fn Arc.new(bent: BentPiece, take rates: List<Fraction>) -> Arc {
  from = exact(bent.piece.from)
  knots = monotone_cuts(rates, bent.piece).map(cut => Knot {
    at: from.plus(cut.distance),
    value: integrated(rates, cut.distance),
    is_turn: cut.is_turn,
  })

  Arc { from, to: from.plus(bent.piece.length), rates, knots }
}

// Cuts the piece into stretches on which the polynomial only rises or only falls. On each such
// stretch of its derivative, the derivative crosses zero at most once, so no turn can be missed.
fn monotone_cuts(rates: [Fraction], piece: Piece) -> List<Cut> {
  if rates.size <= 2 {
    return [Cut { distance: zero }, Cut { distance: copy piece.length }]
  }

  derivative = rates[..rates.size - 1]
  outer = monotone_cuts(derivative, piece)
  signs = outer.map(cut => integrated(derivative, cut.distance).sign())
  var cuts: List<Cut> = [Cut { distance: zero }]
  for index in 1..outer.size {
    (low, high) = (outer[index - 1].distance, outer[index].distance)
    if signs[index - 1] * signs[index] < 0 {
      root = root_between(derivative, piece, low, high, is_rising: signs[index] > 0)
      if low.is_below(root) and root.is_below(high) {
        cuts.push(Cut { distance: root, is_turn: true })
      }
    }

    cuts.push(Cut { distance: high })
  }

  cuts
}

// A line's root is exact, and so is every peak of the shear, and of the moment under a uniform
// load. A curve's root is usually irrational, so it's rounded, which also makes it exact when it's
// a round number.
fn root_between(
  rates: [Fraction],
  piece: Piece,
  start: Fraction,
  end: Fraction,
  is_rising: Bool,
) -> Fraction {
  if rates is [slope, value] { return value.over(slope).negated() }

  // Under a sloping load this is the shear. If its root is a fraction, the moment there could be
  // exactly zero or end in a half, and rounding the place would change what's shown.
  if piece.gradient != zero and rates is [curvature, slope, value] {
    discriminant = slope.times(slope).minus(curvature.times(value).scaled(2))
    if discriminant.square_root() is some(steepness) {
      return (if is_rising { steepness } else { steepness.negated() }).minus(slope).over(curvature)
    }
  }

  length = piece.length
  root = bisect(rates, start, end, is_rising)
  if root < 0.99 * length.to_float() { return rounded_distance(root) }

  // Floats can't tell a root from the far end that it's very near, so search back from that end.
  backward = List.filled_by(rates.size, index => {
    rate = integrated(rates[..index + 1], length)
    if (rates.size - index) % 2 == 0 { rate.negated() } else { rate }
  })

  short_by = bisect(backward, length.minus(end), length.minus(start), not is_rising)
  length.minus(rounded_distance(short_by))
}

// In m. A root that's nearer than this to an end is taken to be at that end.
const least_distance = 1e-100

fn bisect(rates: [Fraction], start: Fraction, end: Fraction, is_rising: Bool) -> F64 {
  halvings = fraction.halvings_to_fit(rates)
  rough = rates.map(rate => rate.to_float(halvings))
  var low = start.to_float(), high = end.to_float()
  loop {
    middle = (low + high) / 2
    if middle <= low or middle >= high or middle < least_distance { return low }
    if (roughly_integrated(rough, middle) < 0) == is_rising { low = middle } else { high = middle }
  }
}

// To a nanometer, but with 9 to 13 significant digits.
fn rounded_distance(distance: F64) -> Fraction {
  if distance < least_distance { return zero }
  power = distance.log10().floor().to_int() else panic("it's on the beam")
  places = Int(9).clamp(8 - power, 12 - power)
  digits = (distance * F64(10).powi(places)).round().to_int() else panic("it has 13 digits at most")
  Fraction.whole(digits).shifted(-places)
}

fn roughly_integrated(rates: [F64], distance: F64) -> F64 {
  var value = 0.0
  for index, rate in rates { value = value * distance / F64(rates.size - index) + rate }
  value
}

fn Arc.value(self, at: Fraction) -> Fraction { integrated(@rates, at.minus(@from)) }

// Returns none off the beam. At an end, it gives the value just inside.
pub fn Diagram.read(self, at: Fraction) -> Reading? {
  if at.sign() < 0 { return none }
  index = @arcs.partition_point(arc => arc.to.is_below(at))
  arc = try @arcs.get(index)
  left = arc.value(at)
  right = if @arcs.get(index + 1) is some(next) and next.from == at { next.value(at) } else { left }
  if left == right { :smooth(left) } else { :jump(left, right) }
}

pub fn Diagram.turns_at(self, at: Fraction) -> Bool {
  arc = @arcs.get(@arcs.partition_point(each => each.to.is_below(at))) else return false
  arc.knots.any(knot => knot.is_turn and knot.at == at)
}

// The ends of its pieces and the places where it turns, from left to right.
pub fn Diagram.landmarks(self) -> List<Fraction> {
  @arcs.flat_map(arc => arc.knots.map(knot => knot.at))
}

// A copy of a diagram in floats, which is quick enough to sample for every dot on the screen.
pub type Outline { arcs: List<RoughArc> }
type RoughArc { from: F64, to: F64, rates: List<F64>, knots: List<F64> }

// Its values are halved this many times.
pub fn Diagram.outline(self, halvings: Size) -> Outline {
  Outline {
    arcs: @arcs.map(arc => RoughArc {
      from: arc.from.to_float(),
      to: arc.to.to_float(),
      rates: arc.rates.map(rate => rate.to_float(halvings)),
      knots: arc.knots.map(knot => knot.at.to_float()),
    }),
  }
}

// The lowest and highest values between two places, however narrow the spike that has them. Returns
// none if that's all off the beam.
pub fn Outline.extent(self, from: F64, to: F64) -> (F64, F64)? {
  var values = List<F64>()
  for arc in @arcs[@arcs.partition_point(each => each.to < from)..] {
    if arc.from > to { break }
    for knot in arc.knots {
      values.push(roughly_integrated(arc.rates, knot.clamp(from, to) - arc.from))
    }
  }

  (try values.min_by(value => value), try values.max_by(value => value))
}
