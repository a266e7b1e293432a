// Finds the reactions by the slope-deflection method. The unknowns are the slopes at the supports,
// and each pin gives one equation: the bending moment is the same on both sides of it.
import ./beam { Beam, Support }
import ./bending { Piece, Section }
import ./fraction { Fraction, exact, zero }
import ./stability

// What a support does to the beam. Up and counterclockwise are positive.
pub data Reaction { support: Support, force: Fraction, moment: Fraction }

// `start` is the section just right of the piece's point load and couple, and of any support there.
pub data BentPiece { piece: Piece, start: Section }

// The pieces run from the left end to the right end, and each has some length.
pub data Solution { reactions: List<Reaction>, pieces: List<BentPiece> }

// The beam between two neighboring supports. `loaded` is the section that its loads alone would
// leave at its right end, starting from nothing at its left.
data Span { length: Fraction, loaded: Section }

// The sections just right of the span's left support and just left of its right one, when its ends
// have these slopes.
fn Span.ends(self, left_slope: Fraction, right_slope: Fraction) -> (Section, Section) {
  // The left end's shear V and moment M have to supply the turn and the rise that the loads don't:
  //   M + V L / 2 = turn    and    M / 2 + V L / 6 = rise
  turn = right_slope.minus(left_slope).minus(@loaded.slope).over(@length)
  rise = left_slope.plus(@loaded.deflection.over(@length)).over(@length).negated()
  shear = turn.scaled(6).minus(rise.scaled(12)).over(@length)
  moment = rise.scaled(6).minus(turn.scaled(2))
  (
    Section { shear, moment, slope: left_slope },
    Section {
      shear: shear.plus(@loaded.shear),
      moment: moment.plus(shear.times(@length)).plus(@loaded.moment),
      slope: right_slope,
    },
  )
}

// One support's equation. The first three fields multiply the slopes at its neighbors and itself.
data Equation {
  left: Fraction = zero,
  own: Fraction = zero,
  right: Fraction = zero,
  total: Fraction = zero,
}

fn slope_equations(
  supports: [Support],
  spans: [Span],
  first_moment: Fraction,
  last_moment: Fraction,
) -> List<Equation> {
  var equations = List.filled(supports.size, Equation {})
  equations[0].total = first_moment.negated()
  equations[spans.size].total = equations[spans.size].total.plus(last_moment)
  for index, span in spans {
    (clamped_left, clamped_right) = span.ends(zero, zero)
    carry_over = Fraction.whole(2).over(span.length)

    edit before = equations[index]
    before.own = before.own.plus(carry_over.scaled(2))
    before.right = carry_over
    before.total = before.total.plus(clamped_left.moment)

    edit after = equations[index + 1]
    after.own = after.own.plus(carry_over.scaled(2))
    after.left = carry_over
    after.total = after.total.minus(clamped_right.moment)
  }

  for index, support in supports {
    if support.hold is :fixed { equations[index] = Equation { own: Fraction.whole(1) } }
  }

  equations
}

// Eliminates forward and substitutes backward. No pivot is zero, since each equation's own term
// outweighs the other two.
fn solve_equations(take equations: List<Equation>) -> List<Fraction> {
  for index in 1..equations.size {
    previous = copy equations[index - 1]
    edit equation = equations[index]
    factor = equation.left.over(previous.own)
    equation.own = equation.own.minus(factor.times(previous.right))
    equation.total = equation.total.minus(factor.times(previous.total))
  }

  var slopes = List.filled(equations.size, zero), next = zero
  for index, equation in reverse equations {
    next = equation.total.minus(equation.right.times(next)).over(equation.own)
    slopes[index] = next
  }

  slopes
}

// Returns the reactions, and the section at the beam's left end.
fn find_reactions(beam: Beam, supports: [Support], pieces: [Piece]) -> (List<Reaction>, Section) {
  starts = supports.map(support => pieces.partition_point(piece => piece.from < support.at))
  last = supports.size - 1
  spans = List.filled_by(last, index => Span {
    length: exact(supports[index + 1].at - supports[index].at),
    loaded: Section {}.past_all(pieces[starts[index]..starts[index + 1]]),
  })

  // Statics alone settles the overhangs, since a free end has no shear or moment.
  left_overhang = Section {}.past_all(pieces[..starts[0]])
  right_loads = Section {}.past_all(pieces[starts[last]..])
  right_overhang = Section {
    shear: right_loads.shear.negated(),
    moment: right_loads.shear.times(exact(beam.length - supports[last].at))
      .minus(right_loads.moment),
  }

  slopes =
    solve_equations(slope_equations(supports, spans, left_overhang.moment, right_overhang.moment))

  // A reaction is the jump in shear and moment across its support.
  var reactions = List<Reaction>(), before = left_overhang
  for index, span in spans {
    (left_end, right_end) = span.ends(slopes[index], slopes[index + 1])
    reactions.push(reaction_between(supports[index], before, left_end))
    before = right_end
  }

  reactions.push(reaction_between(supports[last], before, right_overhang))

  slope = slopes[0].minus(left_overhang.slope)
  deflection = left_overhang.deflection.plus(slope.times(exact(supports[0].at))).negated()
  (reactions, Section { slope, deflection })
}

fn reaction_between(support: Support, before: Section, after: Section) -> Reaction {
  Reaction {
    support,
    force: after.shear.minus(before.shear),
    moment: before.moment.minus(after.moment),
  }
}

// Walks the whole beam from its left end. Returns none unless the beam is exactly in equilibrium
// and exactly meets every support, which only the true reactions can achieve.
fn trace_beam(pieces: [Piece], reactions: [Reaction], left_end: Section) -> List<BentPiece>? {
  var bent = List<BentPiece>(), section = left_end, passed = 0
  for piece in pieces {
    if reactions.get(passed) is some(reaction) and reaction.support.at == piece.from {
      restraint = match reaction.support.hold {
        :pinned => reaction.moment
        :fixed => section.slope
      }

      if section.deflection != zero or restraint != zero { return none }
      section.shear = section.shear.plus(reaction.force)
      section.moment = section.moment.minus(reaction.moment)
      passed += 1
    }

    if piece.length != zero {
      bent.push(BentPiece { piece, start: section.past_loads(piece) })
    }

    section = section.past(piece)
  }

  if passed == reactions.size and section.shear == zero and section.moment == zero {
    bent
  } else {
    none
  }
}

// Fails with the Mechanism if the supports can't hold the beam.
pub fn solve(beam: Beam) -> Solution {
  claim succeeds == (stability.mechanism(beam) is none)
  claim if fails stability.Mechanism(found) { stability.mechanism(beam) == found }

  if stability.mechanism(beam) is some(mechanism) { fail mechanism }

  pieces = bending.pieces(beam)
  (reactions, left_end) = find_reactions(beam, beam.supports(), pieces)
  bent = trace_beam(pieces, reactions, left_end) else panic("the reactions don't fit the beam")
  Solution { reactions, pieces: bent }
}
