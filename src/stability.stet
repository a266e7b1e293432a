// Whether the supports can hold a beam. That doesn't depend on the loads.
import ./beam { Beam, Part, Position, Support }
import ./fraction { Fraction, exact }

pub type Mechanism = no_supports | lone_pin(Position)

// Moving as a rigid bar, the beam rises by `lift + tilt * x` at x mm. This says whether every
// support would let it.
pub spec fn allows(supports: [Support], lift: Int, tilt: Int) -> Bool {
  every support in supports {
    lift + tilt * support.at.units == 0 and (support.hold is :pinned or tilt == 0)
  }
}

// Says how the beam could move without bending, or returns none if it's held.
pub fn mechanism(supports: [Support]) -> Mechanism? {
  // A beam that's called held can't drop or tip, as long as its supports stand apart.
  claim if result is none and (supports.size < 2 or supports[0].at != supports[1].at) {
    every lift: Int {
      every tilt: Int {
        if allows(supports, lift, tilt) { lift == 0 and tilt == 0 }
      }
    }
  }

  // Any other beam really can move in the way that's named.
  claim if result is some(:no_supports) { allows(supports, -1, 0) }
  claim if result is some(:lone_pin(at)) { allows(supports, -at.units, 1) }

  match supports {
    [] => :no_supports
    [only] if only.hold is :pinned => :lone_pin(only.at)
    else => none
  }
}

// A support has a force to be found, and a fixed one has a moment too.
spec fn unknown_reactions(part: Part) -> Int {
  if part is :support(support) {
    if support.hold is :fixed { 2 } else { 1 }
  } else {
    0
  }
}

// How many more reactions there are than statics' two equations can find, for the vertical forces
// and the moments. It's negative if there are too few.
pub fn redundants(beam: Beam) -> Int {
  claim result == beam.parts.sum(part => unknown_reactions(part)) - 2
  claim (result < 0) == (mechanism(beam.supports()) is not none)

  unknowns = beam.supports().sum(support => match support.hold {
    :pinned => 1
    :fixed => 2
  })

  unknowns - 2
}

// The loads' moment about a point, in kN·m.
pub fn clockwise_moment(beam: Beam, pivot: Position) -> Fraction {
  var total = fraction.zero
  for part in beam.parts {
    arm = exact(part.start() - pivot)
    match part {
      :point(load) => total = total.plus(exact(load.force).times(arm))
      // It's two triangles, each of which acts a third of the way from its tall side.
      :spread(load) => for (height, thirds) in [(load.intensity, 1), (load.end_intensity, 2)] {
        width = exact(part.width())
        force = exact(height).times(width).scaled(1, 2)
        total = total.plus(force.times(arm.plus(width.scaled(thirds, 3))))
      }
      :couple(load) => total = total.plus(exact(load.moment))
      :support(_) => {}
    }
  }

  total
}

test "it takes two pins or one fixed support to hold a beam" {
  pin = Support { at: 3, hold: :pinned }
  expect mechanism([]) == :no_supports
  expect mechanism([pin]) == :lone_pin(3)
  expect mechanism([Support { at: 3, hold: :fixed }]) is none
  expect mechanism([pin, Support { at: 3.001, hold: :pinned }]) is none
}
