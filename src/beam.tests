test "a part has to be on the beam" {
  var beam = Beam(10, 1000)
  beam.add(point(10, 5))
  expect beam.add(each(point(10.001, 5), pin(11), spread(9, 11, 1))) fails :off_the_beam
  expect beam.replace(0, point(10.001, 5)) fails :off_the_beam
  expect beam.parts == [point(10, 5)]
}

test "loads can share a place, but supports can't" {
  var beam = Beam.of(10, 1000, [pin(2), pin(5), point(2, 1), point(2, 1)])
  expect beam.add(fixed(2)) fails :support_in_the_way
  expect beam.replace(1, pin(2)) fails :support_in_the_way
  beam.replace(0, fixed(2))
  beam.remove(2)
  expect beam.parts == [fixed(2), pin(5), point(2, 1)]
}

test "supports are listed from left to right" {
  beam = Beam.of(10, 1000, [pin(7), point(1, 1), fixed(0), pin(3)])
  expect beam.supports().map(support => Part.support(support)) == [fixed(0), pin(3), pin(7)]
}

test "what's at the right end follows it, and nothing else moves or is dropped" {
  beam = Beam.of(10, 1000, [pin(4), pin(10), spread(2, 10, 1), point(5, 1)])
  expect beam.resized(12, 1).parts == [pin(4), pin(12), spread(2, 12, 1), point(5, 1)]
  expect beam.resized(5, 1).parts == [pin(4), pin(5), spread(2, 5, 1), point(5, 1)]
  expect beam.resized(each(4.999, 1), 1) fails :off_the_beam
  expect beam.resized(4, 1) fails :support_in_the_way
  expect Beam.of(10, 1000, [spread(2, 10, 1)]).resized(each(2, 1), 1) fails :off_the_beam
}
