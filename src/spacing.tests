import random
import ./beam { couple, fixed, hinge, pin, point }
import ./samples

fn spaced_parts(length: beam.Length, parts: [Part]) -> List<Part> {
  with_equal_spans(Beam.of(length, 1000, parts)).parts
}

test "each support goes to its nearest millimeter, and a half goes to the right" {
  expect spaced_parts(1, [pin(0), pin(0.001), pin(0.002), pin(0.003), pin(0.006)])
    == [pin(0), pin(0.002), pin(0.003), pin(0.005), pin(0.006)]
  expect spaced_parts(beam.largest, [pin(0.001), pin(1), pin(beam.largest)])
    == [pin(0.001), pin(500_000_000.001), pin(beam.largest)]
}

test "a support can go where another stood, or past it, in whatever order they were added" {
  expect spaced_parts(12, [fixed(1), pin(12), pin(each(2, 4)), pin(0)])
    == [fixed(4), pin(12), pin(8), pin(0)]
  expect spaced_parts(12, [fixed(11), pin(12), pin(each(8, 10)), pin(0)])
    == [fixed(8), pin(12), pin(4), pin(0)]
}

test "a pin can land under a hinge or leave one, but a fixed support can't land on one" {
  expect spaced_parts(10, [pin(0), pin(3), pin(10), hinge(3), hinge(5)])
    == [pin(0), pin(5), pin(10), hinge(3), hinge(5)]
  expect spaced_parts(10, [pin(0), fixed(3), pin(10), couple(5, 1), point(5, 1)])
    == [pin(0), fixed(5), pin(10), couple(5, 1), point(5, 1)]
  (first, second) = each((hinge(5), fixed(3)), (fixed(3), hinge(5)))
  expect spaced_parts(10, [pin(0), pin(10), first, second]) fails :hinge_on_fixed_support
}

// The ticket's rule for one part, worked out in millimeters and with no sorting.
fn expected_part(part: Part, parts: [Part]) -> Part {
  if part is not :support(_) { return part }
  places = parts.filter(other => other is :support(_)).map(other => other.start().units)
  (some(first), some(last)) = (places.min(), places.max()) else panic("it has supports")
  spans = places.size - 1
  scaled = (last - first) * places.count(place => place < part.start().units)
  part.moved_to(Amount.units(first + scaled / spans + Int(2 * (scaled % spans) >= spans)))
}

test "any beam is spaced by the plain rule, or refused for a fixed support on a hinge" (seed: u64) {
  var rng = random.new(seed)
  for drawn in [samples.any_beam(edit rng, max_parts: 40), samples.hinged_beam(edit rng)] {
    if drawn.supports().size < 2 { continue }
    expected = drawn.parts.map(part => expected_part(part, drawn.parts))
    if expected.any(part => part is :hinge(joint) and expected.has(fixed(joint.at))) {
      expect with_equal_spans(drawn) fails :hinge_on_fixed_support
    } else {
      expect with_equal_spans(drawn) == Beam.of(drawn.length, drawn.stiffness, expected)
    }
  }
}
