// Whether the supports can hold a beam. That doesn't depend on the loads.
part proofs/stability

import ./beam { Beam, Part, Position, Support }
import ./fraction { Fraction, exact }

// How a beam that isn't held can move. If it has hinges, that's `loose`, over the leftmost run of
// pieces that can move.
pub type Mechanism = no_supports | lone_pin(Position) | loose(from: Position, to: Position)

// Moving as a rigid bar, a piece of the beam rises by `lift + tilt * x` at x mm.
pub spec data Line { lift: Int, tilt: Int }

pub spec fn Line.height(self, at: Position) -> Int { @lift + @tilt * at.units }

pub spec fn Line.is_at_rest(self) -> Bool { @lift == 0 and @tilt == 0 }

// Whether every support of the piece between these places would let it move so.
pub spec fn lets(supports: [Support], from: Position, to: Position, line: Line) -> Bool {
  every support in supports {
    if from <= support.at <= to {
      line.height(support.at) == 0 and (support.hold is :pinned or line.tilt == 0)
    }
  }
}

// It has a line for the piece between each joint and the next.
pub spec data Motion { lines: List<Line> }

// Whether the supports would let each piece move so, and the pieces would still meet at the hinges.
pub spec fn allows(supports: [Support], joints: [Position], motion: Motion) -> Bool {
  lines = motion.lines
  lines.size == joints.size - 1
    and (every i in 0..lines.size { lets(supports, joints[i], joints[i + 1], lines[i]) })
    and every i in 1..lines.size { lines[i - 1].height(joints[i]) == lines[i].height(joints[i]) }
}

// Whether this piece can move while nothing bends.
pub spec fn can_move(supports: [Support], joints: [Position], piece: Int) -> Bool {
  any motion: Motion {
    allows(supports, joints, motion)
      and 0 <= piece < motion.lines.size
      and not motion.lines[piece].is_at_rest()
  }
}

// How a piece of the beam can still move without bending.
type Play = free | turns(about: Position) | still

spec fn Play.permits(self, line: Line) -> Bool {
  match self {
    :free => true
    :turns(about) => line.height(about) == 0
    :still => line.is_at_rest()
  }
}

fn Play.holds(self, at: Position) -> Bool { self is :still or self == :turns(at) }

// What's left of it once this place can't rise or sink.
fn Play.pinned(self, at: Position) -> Play {
  claim every line: Line {
    result.permits(line) == (@permits(line) and line.height(at) == 0)
  }

  if self is :free or self == :turns(at) { :turns(at) } else { :still }
}

// What a piece's own supports leave it, counting any at its ends.
fn own_play(supports: [Support], from: Position, to: Position) -> Play {
  claim every line: Line { result.permits(line) == lets(supports, from, to, line) }

  var play = Play.free
  for support in supports {
    if from <= support.at <= to {
      play = if support.hold is :fixed { :still } else { play.pinned(support.at) }
    }
  }

  play
}

// Whether these plays rule out all that each piece's supports do, and no motion that's possible.
spec fn are_fair(all: [Play], supports: [Support], joints: [Position]) -> Bool {
  all.size == joints.size - 1
    and (every i in 0..all.size {
      every line: Line {
        if all[i].permits(line) { lets(supports, joints[i], joints[i + 1], line) }
      }
    })
    and every motion: Motion {
      if allows(supports, joints, motion) {
        every i in 0..all.size { all[i].permits(motion.lines[i]) }
      }
    }
}

// The play of the piece between each joint and the next. A joint that one piece holds is a pin for
// its neighbor, and one pass each way carries that as far as it goes.
fn plays(supports: [Support], joints: [Position]) -> List<Play> {
  require joints.size >= 2
  claim are_fair(result, supports, joints)
  claim every i in 1..result.size { result[i - 1].holds(joints[i]) == result[i].holds(joints[i]) }

  var all = List.filled_by(joints.size - 1, i => own_play(supports, joints[i], joints[i + 1]))
  for i in 1..all.size {
    if all[i - 1].holds(joints[i]) { all[i] = all[i].pinned(joints[i]) }
  }

  for i in reverse 1..all.size {
    invariant every j in 1..i {
      if all[j - 1].holds(joints[j]) { all[j].holds(joints[j]) }
    }

    if all[i].holds(joints[i]) { all[i - 1] = all[i - 1].pinned(joints[i]) }
  }

  all
}

// Says how the beam could move without bending, or returns none if it's held.
pub fn mechanism(beam: Beam) -> Mechanism? {
  spec supports = beam.supports()
  spec ends = beam.joints()

  // It's called held exactly when no piece can move.
  claim (result is none) == every i in 0..ends.size - 1 { not can_move(supports, ends, i) }

  // Any other beam really can move in the way that's named.
  claim if result is some(:no_supports) {
    ends.size == 2 and lets(supports, 0, beam.length, Line { lift: -1, tilt: 0 })
  }

  claim if result is some(:lone_pin(at)) {
    ends.size == 2 and lets(supports, 0, beam.length, Line { lift: -at.units, tilt: 1 })
  }

  // Every piece of the stretch can move. None before it can, and nor can the next.
  claim if result is some(:loose(from, to)) {
    ends.size > 2
      and from < to
      and ends.has(from)
      and ends.has(to)
      and every i in 0..ends.size - 1 {
        if ends[i] <= to { can_move(supports, ends, i) == (from <= ends[i] < to) }
      }
  }

  joints = beam.joints()
  all = plays(beam.supports(), joints)
  proof only_still_pieces_are_held(all, supports, joints)
  match all {
    [:free] => :no_supports
    [:turns(at)] => :lone_pin(at)
    else => {
      first = try all.find_where(play => play is not :still)
      count = all[first..].find(:still) else (all.size - first)
      :loose(joints[first], joints[first + count])
    }
  }
}

// A support has a force to be found, and a fixed one has a moment too.
spec fn unknown_reactions(part: Part) -> Int {
  if part is :support(support) {
    if support.hold is :fixed { 2 } else { 1 }
  } else {
    0
  }
}

fn unknowns(beam: Beam) -> Int {
  claim result == beam.parts.sum(part => unknown_reactions(part))
  claim (result >= 2)
    == (beam.supports().size >= 2 or beam.supports().any(support => support.hold is :fixed))

  beam.supports().sum(support => match support.hold {
    :pinned => 1
    :fixed => 2
  })
}

// How many more reactions there are than statics' two equations can find, for the vertical forces
// and the moments, and one more equation for each hinge. It's negative if there are too few, but a
// beam with hinges can be loose even if it has some to spare.
pub fn redundants(beam: Beam) -> Int {
  claim result
    == beam.parts.sum(part => unknown_reactions(part))
      - 2
      - beam.parts.count(part => part is :hinge(_))
  claim if not beam.parts.any(part => part is :hinge(_)) {
    (result < 0) == (mechanism(beam) is not none)
  }

  prove if not beam.parts.any(part => part is :hinge(_)) {
    (mechanism(beam) is none)
      == (beam.supports().size >= 2 or beam.supports().any(support => support.hold is :fixed))
  } by {
    one_piece_is_held(beam)
  }

  unknowns(beam) - 2 - beam.parts.count(part => part is :hinge(_))
}

// The loads' moment about a point, in kN·m.
pub fn clockwise_moment(beam: Beam, pivot: Position) -> Fraction {
  var total = fraction.zero
  for part in beam.parts {
    arm = exact(part.start() - pivot)
    match part {
      :point(load) => total = total.plus(exact(load.force).times(arm))
      // It's two triangles, each of which acts a third of the way from its tall side.
      :spread(load) => for (height, thirds) in [(load.intensity, 1), (load.end_intensity, 2)] {
        width = exact(part.width())
        force = exact(height).times(width).scaled(1, 2)
        total = total.plus(force.times(arm.plus(width.scaled(thirds, 3))))
      }
      :couple(load) => total = total.plus(exact(load.moment))
      :support(_) | :hinge(_) => {}
    }
  }

  total
}

test "it takes two pins or one fixed support to hold a beam" {
  expect mechanism(Beam(6, 1)) == :no_supports
  expect mechanism(Beam.of(6, 1, [beam.pin(3)])) == :lone_pin(3)
  expect mechanism(Beam.of(6, 1, [beam.fixed(3)])) is none
  expect mechanism(Beam.of(6, 1, [beam.pin(3), beam.pin(3.001)])) is none
}

test "a piece that's held is a pin for its neighbor, on either side" {
  pins = [1, 5, 9].map(at => Support { at: beam.Amount(at), hold: :pinned })
  expect plays(pins, [0, each(3, 5, 7), 10]) == [:still, :still]
  expect plays(pins, [0, 4, 6, 10]) == [:turns(1), :turns(5), :turns(9)]
  expect plays(pins, [0, 6, 8, 10]) == [:still, :turns(6), :turns(9)]
  expect plays(pins, [0, 2, 3, 4, 10]) == [:turns(1), :free, :turns(4), :still]
}
