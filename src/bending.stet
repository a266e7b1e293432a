// How a beam responds along its length, given its state at one place and the loads after that.
//
// Everything is in kN and m. Shear is positive when the forces on the left add up to an upward one,
// moment is positive when the beam sags, and deflection is positive upward.
import ./beam { Beam, Position }
import ./fraction { Fraction, exact, zero }

// The state at one cut. Slope and deflection are multiplied by EI.
pub data Section {
  shear: Fraction = zero,
  moment: Fraction = zero,
  slope: Fraction = zero,
  deflection: Fraction = zero,
}

// A piece of beam that has no support, hinge or change of load inside it. It has a point load of
// `force` and a clockwise `couple` at its start, and a spread load that starts at `intensity` and
// grows by `gradient` per meter.
pub data Piece {
  from: Position,
  length: Fraction,
  force: Fraction,
  couple: Fraction,
  intensity: Fraction,
  gradient: Fraction,
  starts_at_hinge: Bool,
}

// Cuts the beam wherever a part starts or ends. The last piece is at the right end and has no
// length, so that a load or a support there has a piece to stand on.
pub fn pieces(beam: Beam) -> List<Piece> {
  cuts = beam.cuts()
  var all = List<Piece>()
  for index, from in cuts {
    to = cuts.get(index + 1) else from
    var force = zero, couple = zero, intensity = zero, gradient = zero, starts_at_hinge = false
    for part in beam.parts {
      match part {
        :point(load) => if load.at == from { force = force.plus(exact(load.force)) }
        :couple(load) => if load.at == from { couple = couple.plus(exact(load.moment)) }
        :spread(load) => if load.from <= from < load.to {
          intensity = intensity.plus(exact(load.intensity))
          if not load.is_uniform() {
            rise = exact(load.end_intensity - load.intensity).over(exact(part.width()))
            intensity = intensity.plus(rise.times(exact(from - load.from)))
            gradient = gradient.plus(rise)
          }
        }
        :hinge(joint) => if joint.at == from { starts_at_hinge = true }
        :support(_) => {}
      }
    }

    all.push(Piece {
      from,
      length: exact(to - from),
      force,
      couple,
      intensity,
      gradient,
      starts_at_hinge,
    })
  }

  all
}

// The section just past the point load and the couple at a piece's start.
pub fn Section.past_loads(take self, piece: Piece) -> Section {
  @shear = @shear.minus(piece.force)
  if piece.couple != zero { @moment = @moment.plus(piece.couple) }
  self
}

// How a piece bends, as the derivatives of its deflection at its start, with the highest first.
// Each is the derivative of the next, so the shear, the moment and the slope have the same list of
// derivatives, cut short.
pub type Rates { pub readonly deflection: List<Fraction> }

pub fn Rates.slope(self) -> [Fraction] { @deflection[..@deflection.size - 1] }

pub fn Rates.moment(self) -> [Fraction] { @deflection[..@deflection.size - 2] }

pub fn Rates.shear(self) -> [Fraction] { @deflection[..@deflection.size - 3] }

pub fn Piece.rates(self, start: Section) -> Rates {
  var deflection: List<Fraction> = [
    @intensity.negated(),
    start.shear,
    start.moment,
    start.slope,
    start.deflection,
  ]
  if @gradient != zero { deflection.insert(0, @gradient.negated()) }
  Rates { deflection }
}

// The section at the end of a piece.
pub fn Section.past(take self, piece: Piece) -> Section {
  rates = piece.rates(@past_loads(piece))
  Section {
    shear: integrated(rates.shear(), piece.length),
    moment: integrated(rates.moment(), piece.length),
    slope: integrated(rates.slope(), piece.length),
    deflection: integrated(rates.deflection, piece.length),
  }
}

pub fn Section.past_all(self, run: [Piece]) -> Section {
  var section = self
  for piece in run { section = section.past(piece) }
  section
}

// A polynomial's value at `distance`, from its derivatives at 0. The highest comes first, and the
// value itself comes last.
pub fn integrated(rates: [Fraction], distance: Fraction) -> Fraction {
  var value = zero
  for index, rate in rates {
    value = value.times(distance.scaled(1, rates.size - index)).plus(rate)
  }

  value
}
