// Finds the reactions by the slope-deflection method. The unknowns are the slopes at the supports,
// and each pin gives one equation: the bending moment is the same on both sides of it. A hinge
// changes only how its own span responds to those slopes. One that's over a pin belongs to the span
// on its right.
import ./beam { Beam, Support }
import ./bending { Piece, Section }
import ./fraction { Fraction, exact, zero }
import ./stability

// What a support does to the beam. Up and counterclockwise are positive.
pub data Reaction { support: Support, force: Fraction, moment: Fraction }

// `start` is the section just right of the piece's point load and couple, and of any support there.
pub data BentPiece { piece: Piece, start: Section }

// The pieces run from the left end to the right end, and each has some length.
pub data Solution { reactions: List<Reaction>, pieces: List<BentPiece> }

// The beam between two neighboring supports. `loaded` is the section that its loads alone would
// leave at its right end, starting from nothing at its left.
data Span { length: Fraction, loaded: Section, hinges: List<SpanHinge> }

// `loaded` is the moment that the span's loads alone would leave at the hinge.
data SpanHinge { distance: Fraction, loaded: Fraction }

fn Span.new(length: Fraction, run: [Piece]) -> Span {
  var loaded = Section {}, hinges = List<SpanHinge>()
  for piece in run {
    if piece.starts_at_hinge {
      hinges.push(SpanHinge { distance: exact(piece.from - run[0].from), loaded: loaded.moment })
    }

    loaded = loaded.past(piece)
  }

  Span { length, loaded, hinges }
}

// The left end's shear V and moment M, and each hinge's kink k at b from the right end, have to
// supply the turn and the rise that the loads don't:
//   M + V L / 2 + Σ k / L = turn    and    M / 2 + V L / 6 + Σ k b / L² = rise
fn Span.turn_and_rise(self, left_slope: Fraction, right_slope: Fraction) -> (Fraction, Fraction) {
  (
    right_slope.minus(left_slope).minus(@loaded.slope).over(@length),
    left_slope.plus(@loaded.deflection.over(@length)).over(@length).negated(),
  )
}

// That's b / L.
fn Span.share_beyond(self, hinge: SpanHinge) -> Fraction {
  @length.minus(hinge.distance).over(@length)
}

// The sections just right of the span's left support and just left of its right one, when its ends
// have these slopes.
fn Span.ends(self, left_slope: Fraction, right_slope: Fraction) -> (Section, Section) {
  (turn, rise) = @turn_and_rise(left_slope, right_slope)

  // Each hinge at a from the left end adds an equation: M + V a + loaded = 0.
  shear = match @hinges {
    [] => turn.scaled(6).minus(rise.scaled(12)).over(@length)
    [only] => {
      beyond = @share_beyond(only)
      total = rise.minus(turn.times(beyond)).plus(only.loaded.times(Fraction(1, 2).minus(beyond)))
      total.over(only.distance.times(beyond).minus(@length.scaled(1, 3)))
    }
    [first, second] => first.loaded.minus(second.loaded).over(second.distance.minus(first.distance))
    else => panic("a span with three hinges isn't held")
  }

  moment = if @hinges.first() is some(first) {
    first.loaded.plus(shear.times(first.distance)).negated()
  } else {
    rise.scaled(6).minus(turn.scaled(2))
  }

  (
    Section { shear, moment, slope: left_slope },
    Section {
      shear: shear.plus(@loaded.shear),
      moment: moment.plus(shear.times(@length)).plus(@loaded.moment),
      slope: right_slope,
    },
  )
}

// How much the slope grows across each hinge, given the span's ends.
fn Span.kinks(self, left: Section, right: Section) -> List<Fraction> {
  first = @hinges.first() else return []
  (turn, rise) = @turn_and_rise(left.slope, right.slope)
  lever = left.shear.times(@length)
  total = turn.minus(left.moment).minus(lever.scaled(1, 2)).times(@length)
  second = @hinges.get(1) else return [total]

  weighted = rise.minus(left.moment.scaled(1, 2)).minus(lever.scaled(1, 6)).times(@length)
  (more, less) = (@share_beyond(first), @share_beyond(second))
  kink = weighted.minus(total.times(less)).over(more.minus(less))
  [kink, total.minus(kink)]
}

// One support's equation. The first three fields multiply the slopes at its neighbors and itself.
data Equation {
  left: Fraction = zero,
  own: Fraction = zero,
  right: Fraction = zero,
  total: Fraction = zero,
}

fn slope_equations(
  supports: [Support],
  spans: [Span],
  first_moment: Fraction,
  last_moment: Fraction,
) -> List<Equation> {
  var equations = List.filled(supports.size, Equation {})
  equations[0].total = first_moment.negated()
  equations[spans.size].total = equations[spans.size].total.plus(last_moment)
  for index, span in spans {
    (clamped_left, clamped_right) = span.ends(zero, zero)

    // The end moments for a unit slope at each end. With no hinge they change by 4 / L and 2 / L.
    (near_left, far_right) = span.ends(Fraction.whole(1), zero)
    (_, near_right) = span.ends(zero, Fraction.whole(1))
    carry_over = far_right.moment.minus(clamped_right.moment)

    edit before = equations[index]
    before.own = before.own.plus(clamped_left.moment.minus(near_left.moment))
    before.right = carry_over
    before.total = before.total.plus(clamped_left.moment)

    edit after = equations[index + 1]
    after.own = after.own.plus(near_right.moment.minus(clamped_right.moment))
    after.left = carry_over
    after.total = after.total.minus(clamped_right.moment)
  }

  for index, support in supports {
    if support.hold is :fixed { equations[index] = Equation { own: Fraction.whole(1) } }
  }

  equations
}

// Eliminates forward and substitutes backward. No pivot is zero, since a beam that's held can't
// turn at a support without bending.
fn solve_equations(take equations: List<Equation>) -> List<Fraction> {
  for index in 1..equations.size {
    previous = copy equations[index - 1]
    edit equation = equations[index]
    factor = equation.left.over(previous.own)
    equation.own = equation.own.minus(factor.times(previous.right))
    equation.total = equation.total.minus(factor.times(previous.total))
  }

  var slopes = List.filled(equations.size, zero), next = zero
  for index, equation in reverse equations {
    next = equation.total.minus(equation.right.times(next)).over(equation.own)
    slopes[index] = next
  }

  slopes
}

// What it takes to walk the beam from its left end. `kinks` has one for each hinge, in order.
data Unknowns { left_end: Section, reactions: List<Reaction>, kinks: List<Fraction> }

fn find_unknowns(beam: Beam, supports: [Support], pieces: [Piece]) -> Unknowns {
  starts = supports.map(support => pieces.partition_point(piece => piece.from < support.at))
  last = supports.size - 1
  spans = List.filled_by(
    last,
    index => Span(
      exact(supports[index + 1].at - supports[index].at),
      pieces[starts[index]..starts[index + 1]],
    ),
  )

  // Statics alone settles the overhangs, since a free end has no shear or moment. A beam that's
  // held has no hinge in one.
  left_overhang = Section {}.past_all(pieces[..starts[0]])
  right_loads = Section {}.past_all(pieces[starts[last]..])
  right_overhang = Section {
    shear: right_loads.shear.negated(),
    moment: right_loads.shear.times(exact(beam.length - supports[last].at))
      .minus(right_loads.moment),
  }

  slopes =
    solve_equations(slope_equations(supports, spans, left_overhang.moment, right_overhang.moment))

  // A reaction is the jump in shear and moment across its support.
  var reactions = List<Reaction>(), kinks = List<Fraction>(), before = left_overhang
  for index, span in spans {
    (left_end, right_end) = span.ends(slopes[index], slopes[index + 1])
    reactions.push(reaction_between(supports[index], before, left_end))
    kinks.append(span.kinks(left_end, right_end))
    before = right_end
  }

  reactions.push(reaction_between(supports[last], before, right_overhang))

  slope = slopes[0].minus(left_overhang.slope)
  deflection = left_overhang.deflection.plus(slope.times(exact(supports[0].at))).negated()
  Unknowns { left_end: Section { slope, deflection }, reactions, kinks }
}

fn reaction_between(support: Support, before: Section, after: Section) -> Reaction {
  Reaction {
    support,
    force: after.shear.minus(before.shear),
    moment: before.moment.minus(after.moment),
  }
}

// Walks the whole beam from its left end. Returns none unless the beam is exactly in equilibrium,
// exactly meets every support and has no moment at any hinge, which only the true reactions can
// achieve.
fn trace_beam(pieces: [Piece], found: Unknowns) -> List<BentPiece>? {
  reactions = found.reactions
  var bent = List<BentPiece>(), section = found.left_end, passed = 0, hinges_passed = 0
  for piece in pieces {
    if reactions.get(passed) is some(reaction) and reaction.support.at == piece.from {
      restraint = match reaction.support.hold {
        :pinned => reaction.moment
        :fixed => section.slope
      }

      if section.deflection != zero or restraint != zero { return none }
      section.shear = section.shear.plus(reaction.force)
      section.moment = section.moment.minus(reaction.moment)
      passed += 1
    }

    if piece.starts_at_hinge {
      if section.moment != zero { return none }
      section.slope = section.slope.plus(try found.kinks.get(hinges_passed))
      hinges_passed += 1
    }

    if piece.length != zero {
      bent.push(BentPiece { piece, start: section.past_loads(piece) })
    }

    section = section.past(piece)
  }

  if passed == reactions.size and section.shear == zero and section.moment == zero {
    bent
  } else {
    none
  }
}

// Fails with the Mechanism if the supports can't hold the beam.
pub fn solve(beam: Beam) -> Solution {
  claim succeeds == (stability.mechanism(beam) is none)
  claim if fails stability.Mechanism(found) { stability.mechanism(beam) == found }

  if stability.mechanism(beam) is some(mechanism) { fail mechanism }

  pieces = bending.pieces(beam)
  found = find_unknowns(beam, beam.supports(), pieces)
  bent = trace_beam(pieces, found) else panic("the reactions don't fit the beam")
  Solution { reactions: found.reactions, pieces: bent }
}
