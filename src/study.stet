// A beam together with its results, which are worked out once and can't fall out of step with it.
import ./beam { Beam }
import ./diagram { Diagram, Quantity }
import ./solver { Reaction }
import ./stability { Mechanism }

pub data Results { reactions: List<Reaction>, shear: Diagram, moment: Diagram, deflection: Diagram }
pub type Outcome = held(Results) | falls(Mechanism)

pub type Study { pub readonly beam: Beam, pub readonly outcome: Outcome }

pub fn Study.new(take beam: Beam) -> Study {
  claim result.beam == old beam
  claim (result.outcome is :held(_)) == (stability.mechanism(result.beam.supports()) is none)

  solution = solver.solve(beam) catch mechanism {
    return Study { beam, outcome: :falls(mechanism) }
  }

  results = Results {
    reactions: solution.reactions,
    shear: Diagram(:shear, solution.pieces, beam.stiffness),
    moment: Diagram(:moment, solution.pieces, beam.stiffness),
    deflection: Diagram(:deflection, solution.pieces, beam.stiffness),
  }

  Study { beam, outcome: :held(results) }
}

pub fn Study.diagram(self, quantity: Quantity) -> read Diagram? {
  :held(results) = @outcome else return none
  match quantity {
    :shear => results.shear
    :moment => results.moment
    :deflection => results.deflection
  }
}
