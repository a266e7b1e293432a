// Whether the supports can hold a beam. That doesn't depend on the loads.
import ./beam { Beam, Part, Position, Support }
import ./fraction { Fraction, exact }

// A beam with hinges is always `loose`, over the leftmost run of pieces that can move.
pub type Mechanism = no_supports | lone_pin(Position) | loose(from: Position, to: Position)

// How a piece of the beam can still move without bending.
type Play = free | turns(about: Position) | still

fn Play.holds(self, at: Position) -> Bool { self is :still or self == :turns(at) }

// What's left of it once this place can't rise or sink.
fn Play.pinned(self, at: Position) -> Play {
  if self is :free or self == :turns(at) { :turns(at) } else { :still }
}

// What a piece's own supports leave it, counting any at its ends.
fn own_play(supports: [Support], from: Position, to: Position) -> Play {
  var play = Play.free
  for support in supports {
    if from <= support.at <= to {
      play = if support.hold is :fixed { :still } else { play.pinned(support.at) }
    }
  }

  play
}

// The play of the piece between each joint and the next. A joint that one piece holds is a pin for
// its neighbor, and one pass each way carries that as far as it goes.
fn plays(supports: [Support], joints: [Position]) -> List<Play> {
  require joints.size >= 2

  var all = List.filled_by(joints.size - 1, i => own_play(supports, joints[i], joints[i + 1]))
  for i in 1..all.size {
    if all[i - 1].holds(joints[i]) { all[i] = all[i].pinned(joints[i]) }
  }

  for i in reverse 1..all.size {
    if all[i].holds(joints[i]) { all[i - 1] = all[i - 1].pinned(joints[i]) }
  }

  all
}

// Moving as a rigid bar, the beam rises by `lift + tilt * x` at x mm. This says whether every
// support would let it.
pub spec fn allows(supports: [Support], lift: Int, tilt: Int) -> Bool {
  every support in supports {
    lift + tilt * support.at.units == 0 and (support.hold is :pinned or tilt == 0)
  }
}

// Says how the beam could move without bending, or returns none if it's held.
pub fn mechanism(beam: Beam) -> Mechanism? {
  spec supports = beam.supports()

  // A beam that's called held can't drop or tip, as long as its supports stand apart.
  claim if result is none {
    every lift: Int {
      every tilt: Int {
        if allows(supports, lift, tilt) { lift == 0 and tilt == 0 }
      }
    }
  }

  // Any other beam really can move in the way that's named.
  claim if result is some(:no_supports) { allows(supports, -1, 0) }
  claim if result is some(:lone_pin(at)) { allows(supports, -at.units, 1) }

  joints = beam.joints()
  all = plays(beam.supports(), joints)
  match all {
    [:free] => :no_supports
    [:turns(at)] => :lone_pin(at)
    else => {
      first = try all.find_where(play => play is not :still)
      count = all[first..].find(:still) else (all.size - first)
      :loose(joints[first], joints[first + count])
    }
  }
}

// A support has a force to be found, and a fixed one has a moment too.
spec fn unknown_reactions(part: Part) -> Int {
  if part is :support(support) {
    if support.hold is :fixed { 2 } else { 1 }
  } else {
    0
  }
}

// How many more reactions there are than statics' two equations can find, for the vertical forces
// and the moments, and one more equation for each hinge. It's negative if there are too few, but a
// beam with hinges can be loose even if it has some to spare.
pub fn redundants(beam: Beam) -> Int {
  claim result
    == beam.parts.sum(part => unknown_reactions(part))
      - 2
      - beam.parts.count(part => part is :hinge(_))
  claim (result < 0) == (mechanism(beam) is not none)

  unknowns = beam.supports().sum(support => match support.hold {
    :pinned => 1
    :fixed => 2
  })

  unknowns - 2 - beam.parts.count(part => part is :hinge(_))
}

// The loads' moment about a point, in kN·m.
pub fn clockwise_moment(beam: Beam, pivot: Position) -> Fraction {
  var total = fraction.zero
  for part in beam.parts {
    arm = exact(part.start() - pivot)
    match part {
      :point(load) => total = total.plus(exact(load.force).times(arm))
      // It's two triangles, each of which acts a third of the way from its tall side.
      :spread(load) => for (height, thirds) in [(load.intensity, 1), (load.end_intensity, 2)] {
        width = exact(part.width())
        force = exact(height).times(width).scaled(1, 2)
        total = total.plus(force.times(arm.plus(width.scaled(thirds, 3))))
      }
      :couple(load) => total = total.plus(exact(load.moment))
      :support(_) | :hinge(_) => {}
    }
  }

  total
}

test "it takes two pins or one fixed support to hold a beam" {
  expect mechanism(Beam(6, 1)) == :no_supports
  expect mechanism(Beam.of(6, 1, [beam.pin(3)])) == :lone_pin(3)
  expect mechanism(Beam.of(6, 1, [beam.fixed(3)])) is none
  expect mechanism(Beam.of(6, 1, [beam.pin(3), beam.pin(3.001)])) is none
}

test "a piece that's held is a pin for its neighbor, on either side" {
  pins = [1, 5, 9].map(at => Support { at: beam.Amount(at), hold: :pinned })
  expect plays(pins, [0, each(3, 5, 7), 10]) == [:still, :still]
  expect plays(pins, [0, 4, 6, 10]) == [:turns(1), :turns(5), :turns(9)]
  expect plays(pins, [0, 6, 8, 10]) == [:still, :turns(6), :turns(9)]
  expect plays(pins, [0, 2, 3, 4, 10]) == [:turns(1), :free, :turns(4), :still]
}
