test "a part has to be on the beam" {
  var beam = Beam(10, 1000)
  beam.add(point(10, 5))
  expect beam.add(each(point(10.001, 5), pin(11), spread(9, 11, 1))) fails :off_the_beam
  expect beam.replace(0, point(10.001, 5)) fails :off_the_beam
  expect beam.parts == [point(10, 5)]
}

test "loads can share a place, but supports can't" {
  var beam = Beam.of(10, 1000, [pin(2), pin(5), point(2, 1), point(2, 1)])
  expect beam.add(fixed(2)) fails :support_in_the_way
  expect beam.replace(1, pin(2)) fails :support_in_the_way
  beam.replace(0, fixed(2))
  beam.remove(2)
  expect beam.parts == [fixed(2), pin(5), point(2, 1)]
}

test "supports are listed from left to right" {
  beam = Beam.of(10, 1000, [pin(7), point(1, 1), fixed(0), pin(3)])
  expect beam.supports().map(support => Part.support(support)) == [fixed(0), pin(3), pin(7)]
}

test "what's at the right end follows it, and nothing else moves or is dropped" {
  beam = Beam.of(10, 1000, [pin(4), pin(10), spread(2, 10, 1), point(5, 1)])
  expect beam.resized(12, 1).parts == [pin(4), pin(12), spread(2, 12, 1), point(5, 1)]
  expect beam.resized(5, 1).parts == [pin(4), pin(5), spread(2, 5, 1), point(5, 1)]
  expect beam.resized(each(4.999, 1), 1) fails :off_the_beam
  expect beam.resized(4, 1) fails :support_in_the_way
  expect Beam.of(10, 1000, [spread(2, 10, 1)]).resized(each(2, 1), 1) fails :off_the_beam
}

test "a hinge can stand over a pin or under a load, but not at an end" {
  var beam = Beam.of(10, 1000, [hinge(5), pin(5), point(5, 1), spread(5, 6, 1), hinge(0.001)])
  expect beam.add(hinge(each(0, 10))) fails :hinge_at_an_end
  expect beam.replace(0, hinge(each(0, 10))) fails :hinge_at_an_end
  expect Beam.of(10, 1000, [hinge(5), fixed(10)]).resized(5, 1) fails :hinge_at_an_end
  expect beam.joints() == [0, 0.001, 5, 10]
}

test "a hinge can't share a place with a hinge, a fixed support or a couple, whichever came first" {
  (other, reason) = each<(Part, Refusal)>(
    (hinge(5), :hinge_in_the_way),
    (fixed(5), :hinge_on_fixed_support),
    (couple(5, 0), :hinge_on_couple),
  )
  (first, second) = each((hinge(5), other), (other, hinge(5)))
  var beam = Beam.of(10, 1000, [first, point(1, 1)])
  expect beam.add(second) fails refusal and refusal == reason
  expect beam.replace(1, second) fails refusal and refusal == reason
  expect beam.parts == [first, point(1, 1)]
}
