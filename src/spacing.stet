// Making a beam's spans equal, as nearly as whole millimeters allow.
import ./beam { Amount, Beam, Part, Support }

// The length of `count` out of `spans` equal spans, to the nearest millimeter. A half rounds up.
pub fn share(distance: Amount, count: Int, spans: Int) -> Amount {
  require distance >= 0 and 0 <= count <= spans and spans > 0

  distance.mul_div(count, spans, :half_up) else panic("a share is no more than the whole")
}

// From the first support to the last.
pub fn reach(supports: [Support]) -> Amount {
  require supports.size >= 2

  supports[supports.size - 1].at - supports[0].at
}

// Where these supports go. Both lists are from left to right.
fn spaced(supports: [Support]) -> List<Support> {
  require supports.size >= 2

  List.filled_by(supports.size, index => Support {
    at: supports[0].at + share(reach(supports), index, supports.size - 1),
    hold: supports[index].hold,
  })
}

// It's refused if a fixed support would land on a hinge. The parts keep their order in the list.
pub fn with_equal_spans(original: Beam) -> Beam {
  require original.supports().size >= 2

  supports = original.supports()
  moved = spaced(supports)

  // It starts from a bare beam, since a support may be going where another still stands.
  var built = Beam(original.length, original.stiffness)
  for part in original.parts { built.add(counterpart(part, supports, moved)) }
  built
}

// What becomes of a part when each of `supports` gives way to the same one of `moved`.
fn counterpart(part: Part, supports: [Support], moved: [Support]) -> Part {
  :support(support) = part else return part
  :support(moved[supports.find(support) else panic("every support is listed")])
}
