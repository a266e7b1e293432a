// Why a piece that isn't still can really move: a motion that shows it.
part of stability

// One way for a piece to move, which is zero only where it's held.
spec fn Play.line(self) -> Line {
  match self {
    :free => Line { lift: 1, tilt: 0 }
    :turns(about) => Line { lift: -about.units, tilt: 1 }
    :still => Line { lift: 0, tilt: 0 }
  }
}

spec fn Line.times(self, factor: Int) -> Line {
  Line { lift: @lift * factor, tilt: @tilt * factor }
}

// The height of that line at a place, or 1 if it's held there.
spec fn Play.lever(self, at: Position) -> Int {
  claim result != 0

  if @holds(at) { 1 } else { @line().height(at) }
}

// To meet at a hinge, each side is scaled by the other's lever. These are the products of the
// levers that scale a piece, from the hinges on its left and on its right.
spec fn from_left(all: [Play], joints: [Position], piece: Int) -> Int {
  claim result != 0

  if not (0 < piece < all.size < joints.size) { return 1 }
  from_left(all, joints, piece - 1) * all[piece - 1].lever(joints[piece])
}

spec fn from_right(all: [Play], joints: [Position], piece: Int) -> Int {
  decreases all.size - piece
  claim result != 0

  if not (0 < piece + 1 < all.size < joints.size) { return 1 }
  from_right(all, joints, piece + 1) * all[piece + 1].lever(joints[piece + 1])
}

spec fn scaled_line(all: [Play], joints: [Position], piece: Int) -> Line {
  (all.get(piece) else Play.still).line()
    .times(from_left(all, joints, piece) * from_right(all, joints, piece))
}

proof fn scaled_lines_meet(all: [Play], joints: [Position], i: Int) {
  require 0 < i < all.size < joints.size, all[i - 1].holds(joints[i]) == all[i].holds(joints[i])
  claim scaled_line(all, joints, i - 1).height(joints[i])
    == scaled_line(all, joints, i).height(joints[i])

  prove from_left(all, joints, i) == from_left(all, joints, i - 1) * all[i - 1].lever(joints[i])
  prove from_right(all, joints, i - 1) == from_right(all, joints, i) * all[i].lever(joints[i])
}

// Once neighbors agree on which hinges are held, one motion moves every piece that isn't still.
proof fn only_still_pieces_are_held(all: [Play], supports: [Support], joints: [Position]) {
  require are_fair(all, supports, joints)
  require every i in 1..all.size { all[i - 1].holds(joints[i]) == all[i].holds(joints[i]) }
  claim every i in 0..all.size { can_move(supports, joints, i) == (all[i] is not :still) }

  spec motion = Motion { lines: range_list(0, all.size).map(i => scaled_line(all, joints, i)) }
  prove every i in 0..all.size {
    all[i].permits(motion.lines[i]) and motion.lines[i].is_at_rest() == (all[i] is :still)
  }

  prove every i in 1..all.size {
    motion.lines[i - 1].height(joints[i]) == motion.lines[i].height(joints[i])
  } by {
    scaled_lines_meet(all, joints, i)
  }

  // So this is the motion that `can_move` asks for.
  prove allows(supports, joints, motion)
}

// A beam that's all one piece is held by two supports or a fixed one.
proof fn one_piece_is_held(beam: Beam) {
  spec supports = beam.supports()
  spec joints = beam.joints()

  require not beam.parts.any(part => part is :hinge(_))

  claim (mechanism(beam) is none)
    == (supports.size >= 2 or supports.any(support => support.hold is :fixed))

  if supports.size >= 2 or supports.any(support => support.hold is :fixed) {
    prove if supports.size >= 2 { supports[0].at < supports[1].at }
  } else {
    spec line = Line { lift: if supports.size == 0 { 0 } else { -supports[0].at.units }, tilt: 1 }
    prove allows(supports, joints, Motion { lines: [line] })
  }
}
