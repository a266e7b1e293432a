// The expected values are from the standard beam formulas.
import ./beam { Amount, Length, Part, couple, fixed, hinge, pin, point, spread }

// Each support's force and moment, from left to right.
fn reactions(length: Length, parts: [Part]) -> List<(Fraction, Fraction)> {
  solve(Beam.of(length, 1000, parts)).reactions.map(reaction => (reaction.force, reaction.moment))
}

fn exactly(pairs: [(Amount, Amount)]) -> List<(Fraction, Fraction)> {
  pairs.map(((force, moment)) => (exact(force), exact(moment)))
}

test "a simple span shares a load by the lever rule" {
  expect reactions(10, [pin(0), pin(10), point(3, 20)]) == exactly([(14, 0), (6, 0)])
}

test "an overhang can pull a support up" {
  expect reactions(6, [pin(0), pin(4), point(6, 10)]) == exactly([(-5, 0), (15, 0)])
  expect reactions(6, [pin(2), pin(6), point(0, 10)]) == exactly([(15, 0), (-5, 0)])
}

test "one fixed support holds a cantilever either way round" {
  expect reactions(4, [fixed(0), point(4, 10)]) == exactly([(10, 40)])
  expect reactions(4, [fixed(4), spread(0, 4, 3)]) == exactly([(12, -24)])
  expect reactions(4, [fixed(1), point(0, 2), point(4, 10)]) == exactly([(12, 28)])
}

test "a propped cantilever has 5wL/8, 3wL/8 and wL²/8" {
  expect reactions(8, [fixed(0), pin(8), spread(0, 8, 5)]) == exactly([(25, 40), (15, 0)])
}

test "fixed ends have Pab²/L² and Pa²b/L²" {
  expect reactions(10, [fixed(0), fixed(10), point(4, 100)]) == exactly([(64.8, 144), (35.2, -96)])
}

test "three equal spans have 0.4wL and 1.1wL" {
  expect reactions(15, [pin(0), pin(5), pin(10), pin(15), spread(0, 15, 2)])
    == exactly([(4, 0), (11, 0), (11, 0), (4, 0)])
}

test "a load on a support goes straight into it" {
  expect reactions(10, [pin(0), pin(5), fixed(10), point(0, 1), point(5, 2), point(10, 3)])
    == exactly([(1, 0), (2, 0), (3, 0)])
}

test "a couple on a fixed support goes straight into it, and one on a pin carries half over" {
  expect reactions(8, [fixed(0), fixed(4), pin(8), couple(4, 10)])
    == exactly([(0, 0), (0, 10), (0, 0)])
  expect reactions(5, [fixed(0), pin(5), couple(5, 10)]) == exactly([(-3, -5), (3, 0)])
}

test "two pins 1 mm apart hold a very long cantilever exactly" {
  expect reactions(1_000_000, [pin(0), pin(0.001), point(1_000_000, 1)])
    == exactly([(-999_999_999, 0), (1_000_000_000, 0)])
}

test "a beam that isn't held has no solution, even if its loads balance" {
  expect reactions(10, [point(5, 1)]) fails :no_supports
  expect reactions(10, [pin(5), spread(0, 10, 1)]) fails :lone_pin(5)
}

test "the check rejects reactions that balance but don't fit the supports" {
  two_spans = Beam.of(10, 1000, [pin(0), pin(5), pin(10), spread(0, 10, 8)])
  pieces = bending.pieces(two_spans)
  right = find_unknowns(two_spans, two_spans.supports(), pieces)
  expect trace_beam(pieces, right) is not none

  var wrong = copy right
  for index, force in [20, 40, 20] { wrong.reactions[index].force = Fraction.whole(force) }
  expect trace_beam(pieces, wrong) is none

  var unbalanced = copy right
  unbalanced.reactions[2].force = zero
  expect trace_beam(pieces, unbalanced) is none

  hinged = bending.pieces(Beam.of(10, 1000, two_spans.parts + [hinge(6)]))
  expect trace_beam(hinged, Unknowns { ..right, kinks: [zero] }) is none
}

test "a span that's hung between two hinges loads the cantilevers' tips" {
  expect reactions(10, [fixed(0), fixed(10), hinge(2), hinge(7), point(3, 10)])
    == exactly([(8, 16), (2, -6)])
}

test "two cantilevers share a load on their hinge by their stiffnesses" {
  expect reactions(3, [fixed(0), fixed(3), hinge(1), point(1, 9)]) == exactly([(8, 8), (1, -2)])
}

test "a hinge over a pin makes two simple spans" {
  expect reactions(10, [pin(0), pin(4), pin(10), hinge(4), spread(0, 10, 2)])
    == exactly([(4, 0), (10, 0), (6, 0)])
}
