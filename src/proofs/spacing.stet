// Why rounding each support's place keeps the supports apart, and their spans within a millimeter.
part of spacing

// Supports are on different millimeters, so there's at least one for each span.
proof fn has_room(supports: [Support], index: Int) {
  require is_in_order(supports), 0 <= index < supports.size
  claim supports[index].at.units - supports[0].at.units >= index

  if index > 0 { has_room(supports, index - 1) }
}

proof fn order_holds_for_all(supports: [Support]) {
  require is_in_order(supports)
  claim every i in 0..supports.size {
    every j in 0..i { supports[j].at < supports[i].at }
  }
}

proof fn spacing_is_even(now: [Support], was: [Support]) {
  require was.size >= 2, is_in_order(was), is_spacing_of(now, was)
  claim is_in_order(now) and is_even(now)
  claim now[0] == was[0] and now[was.size - 1] == was[was.size - 1]

  spans = was.size - 1
  first = was[0].at.units
  distance = was[spans].at.units - first
  has_room(was, spans)

  // Each end of a span is within half a millimeter, so the span is the exact one rounded down or
  // up.
  prove every i in 0..spans {
    1 <= distance / spans <= span(now, i) <= distance / spans + 1
  }
}

spec fn is_counterpart(now: Part, was: Part, supports: [Support], moved: [Support]) -> Bool {
  :support(support) = was else return now == was
  supports.find(support) is some(index) and index < moved.size and now == :support(moved[index])
}

// Two parts that didn't clash before can do so only as a hinge and a fixed support.
proof fn only_hinges_clash(
  was: Beam,
  moved: [Support],
  i: Int,
  later: Part,
  j: Int,
  earlier: Part,
) {
  spec supports = was.supports()

  require is_in_order(moved), 0 <= j < i < was.parts.size
  require is_counterpart(later, was.parts[i], supports, moved)
  require is_counterpart(earlier, was.parts[j], supports, moved)

  claim if later.clashes_with(earlier) { fixes_a_hinge(moved, was) }

  order_holds_for_all(moved)
}

// Two lists that are in order and have the same members are equal.
proof fn supports_are_replaced(now: Beam, was: Beam, moved: [Support]) {
  spec supports = was.supports()

  require is_in_order(moved), moved.size == supports.size, now.parts.size == was.parts.size
  require every i in 0..was.parts.size {
    is_counterpart(now.parts[i], was.parts[i], supports, moved)
  }

  claim now.supports() == moved

  prove every k in 0..moved.size { now.parts.has(:support(moved[k])) }

  same_members_sorted(now.supports(), moved, (left, right) => left.at < right.at)
}

// A beam that has all of another's hinges has no fixed support on any of them.
proof fn hinges_are_clear(now: Beam, was: Beam) {
  require now.parts.size == was.parts.size
  require every i, part in was.parts { part is not :hinge(_) or now.parts[i] == part }
  claim not fixes_a_hinge(now.supports(), was)
}
