// A beam together with its results, which are worked out once and can't fall out of step with it.
import ./beam { Beam }
import ./diagram { Diagram, Quantity, Reading }
import ./fraction { exact }
import ./place { Place }
import ./solver { Reaction }
import ./stability { Mechanism }

pub data Results { reactions: List<Reaction>, shear: Diagram, moment: Diagram, deflection: Diagram }
pub type Outcome = held(Results) | falls(Mechanism)

pub type Study { pub readonly beam: Beam, pub readonly outcome: Outcome }
  // The outcome is the stability verdict on this very beam.
  claim match @outcome {
    :held(_) => stability.mechanism(@beam) is none
    :falls(mechanism) => stability.mechanism(@beam) == mechanism
  }

// A beam has results exactly when no piece of it can move without bending.
pub proof fn is_held_unless_it_can_move(study: Study) {
  spec supports = study.beam.supports()
  spec joints = study.beam.joints()
  claim (study.outcome is :held(_))
    == every i in 0..joints.size - 1 { not stability.can_move(supports, joints, i) }
}

pub fn Study.new(take beam: Beam) -> Study {
  claim result.beam == old beam

  solution = solver.solve(beam) catch mechanism {
    return Study { beam, outcome: :falls(mechanism) }
  }

  results = Results {
    reactions: solution.reactions,
    shear: Diagram(:shear, solution.pieces, beam.stiffness),
    moment: Diagram(:moment, solution.pieces, beam.stiffness),
    deflection: Diagram(:deflection, solution.pieces, beam.stiffness),
  }

  Study { beam, outcome: :held(results) }
}

pub fn Study.diagram(self, quantity: Quantity) -> read Diagram? {
  claim (result is none) == (@outcome is :falls(_))

  :held(results) = @outcome else return none
  match quantity {
    :shear => results.shear
    :moment => results.moment
    :deflection => results.deflection
  }
}

// Returns none if the beam isn't held, or doesn't reach that far.
pub fn Study.read(self, quantity: Quantity, target: Place) -> Reading? {
  @diagram(quantity)?.read(target)
}

// From left to right, and once each: the ends of the beam and of its parts, and if it's held, the
// turns of the shear, the moment and the deflection.
pub fn Study.landmarks(self) -> List<Place> {
  var places = @beam.cuts().map(at => Place(exact(at)))
  if @outcome is :held(results) {
    places.append(results.shear.turns())
    places.append(results.moment.turns())
    places.append(results.deflection.turns())
  }

  places.sort_with((left, right) => left.is_left_of(right))
  places.dedup_by(each => each.at)
  places
}
