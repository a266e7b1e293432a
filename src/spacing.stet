// Making a beam's spans equal, as nearly as whole millimeters allow.
part proofs/spacing

import ./beam { Amount, Beam, Part, Support, hinge }

// Whether `whole` is the nearest whole number to `top / bottom`, or the greater of two that are.
pub spec fn is_nearest(whole: Int, top: Int, bottom: Int) -> Bool {
  -bottom < 2 * (whole * bottom - top) <= bottom
}

// The length of `count` out of `spans` equal spans, to the nearest millimeter. A half rounds up.
pub fn share(distance: Amount, count: Int, spans: Int) -> Amount {
  require distance >= 0 and 0 <= count <= spans and spans > 0
  claim is_nearest(result.units, distance.units * count, spans)

  distance.mul_div(count, spans, :half_up) else panic("a share is no more than the whole")
}

// From the first support to the last.
pub fn reach(supports: [Support]) -> Amount {
  require supports.size >= 2

  supports[supports.size - 1].at - supports[0].at
}

// In mm, from a support to the next.
pub spec fn span(supports: [Support], index: Int) -> Int {
  if 0 <= index < supports.size - 1 {
    supports[index + 1].at.units - supports[index].at.units
  } else {
    0
  }
}

// Whether `now` has the same kinds of support in the same order, each nearest to its exact place.
pub spec fn is_spacing_of(now: [Support], was: [Support]) -> Bool {
  now.size == was.size and every i in 0..was.size {
    now[i].hold == was[i].hold
      and is_nearest(
        now[i].at.units - was[0].at.units,
        (was[was.size - 1].at.units - was[0].at.units) * i,
        was.size - 1,
      )
  }
}

// Whether no two spans differ by more than a millimeter.
pub spec fn is_even(supports: [Support]) -> Bool {
  every i in 0..supports.size - 1 {
    every j in 0..supports.size - 1 { span(supports, i) - span(supports, j) <= 1 }
  }
}

spec fn is_in_order(supports: [Support]) -> Bool {
  every i in 1..supports.size { supports[i - 1].at < supports[i].at }
}

// Whether the places of the inner supports are all that can have changed.
pub spec fn moves_only_inner_supports(now: Beam, was: Beam, supports: [Support]) -> Bool {
  now.length == was.length
    and now.stiffness == was.stiffness
    and now.parts.size == was.parts.size
    and every i, part in was.parts {
      if part is :support(support) and supports.first() != support and supports.last() != support {
        now.parts[i].is_like(part)
      } else {
        now.parts[i] == part
      }
    }
}

// Whether one of these is fixed, and stands where the beam has a hinge.
pub spec fn fixes_a_hinge(supports: [Support], hinged: Beam) -> Bool {
  any support in supports {
    support.hold is :fixed and hinged.parts.has(hinge(support.at))
  }
}

// Where these supports go. Both lists are from left to right.
pub fn spaced(supports: [Support]) -> List<Support> {
  require supports.size >= 2
  claim is_spacing_of(result, supports)

  List.filled_by(supports.size, index => Support {
    at: supports[0].at + share(reach(supports), index, supports.size - 1),
    hold: supports[index].hold,
  })
}

// It's refused if a fixed support would land on a hinge. The parts keep their order in the list.
pub fn with_equal_spans(original: Beam) -> Beam {
  require original.supports().size >= 2
  claim fails == fixes_a_hinge(spaced(original.supports()), original)

  claim if succeeds { is_spacing_of(result.supports(), original.supports()) }
  claim if succeeds { is_even(result.supports()) }
  claim if succeeds {
    moves_only_inner_supports(result, original, original.supports())
  }

  supports = original.supports()
  moved = spaced(supports)
  proof spacing_is_even(moved, supports)
  proof order_holds_for_all(supports)
  proof order_holds_for_all(moved)

  // It starts from a bare beam, since a support may be going where another still stands.
  var built = Beam(original.length, original.stiffness)
  for index, part in original.parts {
    invariant built.parts.size == index
    invariant every i in 0..index {
      is_counterpart(built.parts[i], original.parts[i], supports, moved)
    }

    next = counterpart(part, supports, moved)
    prove next.fits(original.length)
    prove every i in 0..index {
      not next.clashes_with(built.parts[i]) or fixes_a_hinge(moved, original)
    } by {
      only_hinges_clash(original, moved, index, next, i, built.parts[i])
    }

    built.add(next)
  }

  proof supports_are_replaced(built, original, moved)
  proof hinges_are_clear(built, original)
  built
}

// What becomes of a part when each of `supports` gives way to the same one of `moved`.
fn counterpart(part: Part, supports: [Support], moved: [Support]) -> Part {
  claim is_counterpart(result, part, supports, moved)

  :support(support) = part else return part
  :support(moved[supports.find(support) else panic("every support is listed")])
}
